// The two outlines, and the levels that are dragged between them.
import icons { Icon }
import extra/sortable
import ../desk
import ../table/arrangement { Side }

pub view Outlines() {
  <section class="outlines" aria-label="Outlines">
    <p class="hint">
      "Drag a level from one outline to the other, or up and down to change what spans what."
    </p>
    for at, side in Side.all key side { <Outline side={side} index={at}/> }
  </section>
}

view Outline(side: Side, index: Size) {
  grid = desk.layout.stack.grid
  (title, count) = match side {
    :rows => ("Rows", grid.rows.size().with_noun("row", "rows"))
    :columns => ("Columns", grid.columns.size().with_noun("column", "columns"))
  }

  <div class="outline of-{side.name}">
    <header>
      <h2>
        <Icon name={if side == :rows { icons.rows_3 } else { icons.columns_3 }}/>{title}
      </h2>
      <span class="count">{count}</span>
      if side == :columns {
        <button
          class="ghost small"
          data-tip="Turn rows into columns, and columns into rows"
          on.click={desk.arrange(desk.job.arrangement.transposed())}
        >
          <Icon name={icons.arrow_up_down}/>"Swap"
        </button>
      }
    </header>
    <sortable.Column board={desk.board} index={index} label={title} class="levels">
      view row(level) { <LevelRow level={level}/> }
    </sortable.Column>
  </div>
}

view LevelRow(level: Int) {
  details = desk.dataset.levels.get(level) else return
  name = desk.dataset.name_in_controls(level)
  side = desk.job.arrangement.side_of(level)
  other: Side = if side == :rows { :columns } else { :rows }
  depth = desk.arrangement.outline(desk.arrangement.side_of(level)).find(level) else 0
  id: HtmlName = "send-{level}"

  <div class="level depth-{depth}">
    <strong>{name}</strong>
    <small>"{details.labels.size} · {details.labels.first_items(8).join(", ")}"</small>
  </div>
  <button
    id={id}
    class="ghost icon small"
    aria-label="Move {name} to the {other.name}"
    data-tip="Move to the {other.name}"
    on.click={
      desk.arrange(desk.job.arrangement.moved(level, other, desk.dataset.levels.size))
      // The row is drawn afresh in the other outline, so the focus has to follow it.
      Window.focus(id)
    }
  >
    <Icon name={if side == :rows { icons.arrow_down } else { icons.arrow_up }}/>
  </button>
}
