import icons { Icon }
import widgets/dialog
import widgets/shortcuts
import widgets/tooltips
import ./desk
import ./views/export_menu { ExportMenu }
import ./views/proofs { Proofs }
import ./views/sidebar { Sidebar }
import ./views/table_menu { TableMenu }

type Command = undo | redo

const commands = [
  shortcuts.Command { id: Command.undo, label: "Undo", keys: "mod+z" },
  shortcuts.Command { id: Command.redo, label: "Redo", keys: "mod+shift+z" },
]

fn run(command: Command) {
  match command {
    :undo => desk.step_back()
    :redo => desk.step_forward()
  }
}

view Page() {
  var listener = shortcuts.Listener()

  <div
    class="app"
    on.keydown={if @listener.press(event, commands) is some(command) { run(command) }}
  >
    <Masthead/>
    <main>
      <Sidebar/>
      <Proofs/>
    </main>
    <dialog.ConfirmDialog/>
    <tooltips.Tooltips/>
  </div>
}

view Masthead() {
  <header class="masthead">
    <h1>"Table Heads That Span"</h1>
    <button
      class="ghost icon"
      aria-label="Undo"
      data-tip="Undo"
      disabled={not desk.history.can_undo()}
      on.click={run(:undo)}
    >
      <Icon name={icons.undo_2}/>
    </button>
    <button
      class="ghost icon"
      aria-label="Redo"
      data-tip="Redo"
      disabled={not desk.history.can_redo()}
      on.click={run(:redo)}
    >
      <Icon name={icons.redo_2}/>
    </button>
    <TableMenu/>
    <ExportMenu/>
  </header>
}
