// The ways to put a table on the desk. Undo brings back the one that was there.
import icons { Icon }
import widgets/menus
import ../desk
import ../files/samples { Sample }
import ../files/source { Source }
import ../job { Job }
import ../setting/layout { Caption }
import ./data_dialog { DataDialog }

type Errand = new_table | correction

fn Errand.job_for(self, source: Source) -> Job {
  match self {
    :new_table => Job(source, Caption { number: "Table 1" }, desk.book)
    :correction => desk.job.corrected(source)
  }
}

pub view TableMenu() {
  var errand: Errand? = none

  fn accept(source: Source) {
    finished = @errand.take() else return
    job = finished.job_for(source) catch _ {
      panic("the dialog accepts only a text that it has read")
    }

    desk.change(job)
  }

  <menus.Menu aria-label="Table">
    view label() {
      <Icon name={icons.table}/> <span class="wide-only">"Table"</span> <Icon
        name={icons.chevron_down}
        class="wide-only"
      />
    }
    <menus.MenuItem on.click={@errand = :new_table}>"Paste or open a table…"</menus.MenuItem>
    <menus.MenuItem on.click={@errand = :correction}>"Edit this table's data…"</menus.MenuItem>
    <hr/>
    for sample in Sample.all {
      <menus.MenuItem on.click={desk.change(Job.of_sample(sample, desk.book))}>
        "Sample: {sample.label}"
      </menus.MenuItem>
    }
  </menus.Menu>
  if @errand is some(errand) {
    <DataDialog
      start={if errand == :correction { desk.job.source } else { none }}
      on.accept={accept(value)}
      on.close={@errand = none}
    />
  }
}
