// Says in words what's being pointed at or followed.
import ../desk
import ../table/arrangement { Side }
import ../table/spans { Span }
import ../tracing

pub view Readout() {
  task keep_in_sight {
    restart on tracing.followed, desk.job.arrangement, desk.book.may_divide

    if tracing.followed is none { return }
    await next_draw()
    Window.scroll_into_view("followed")
  }

  <footer class="readout">
    <p role="status">
      match tracing.subject {
        none => <span class="hint">
          "Point at a value or a heading to see what belongs to it. Click a value, or press Enter, to follow it as the table is rearranged."
        </span>
        some(:value(fact)) => <AboutValue fact={fact}/>
        some(:heading(side, depth, span)) => <AboutHeading side={side} depth={depth} span={span}/>
      }
    </p>
    if tracing.followed is not none {
      <span class="hint keys wide-only">
        "Enter and the arrows move on, and H shows its headings."
      </span>
      <button class="ghost small" on.click={tracing.follow(none)}>"Stop following"</button>
    }
  </footer>
}

view AboutValue(fact: Int) {
  row = desk.layout.stack.cells[fact].row
  page = desk.layout.pages.count(it => it.first <= row)

  <strong>{desk.dataset.facts[fact].figure.text()}</strong>
  for level, label in desk.dataset.labels_of(fact) key level {
    " "
    <span class="label of-{desk.arrangement.side_of(level).name}">{label}</span>
  }
  " "
  <span class="hint">"on page {page}"</span>
}

view AboutHeading(side: Side, depth: Size?, span: Span) {
  grid = desk.layout.stack.grid
  (axis, size) = match side {
    :rows => (grid.rows, span.size().with_noun("row", "rows"))
    :columns => (grid.columns, span.size().with_noun("column", "columns"))
  }

  values = grid.cells.count(cell => span.has(if side == :rows { cell.row } else { cell.column }))
  labels = match depth {
    some(inner) => List.filled_by(inner + 1, outer => axis.label(desk.dataset, span.first, outer))
    none => if desk.dataset.heading is some(heading) { [heading] } else { [] }
  }

  for at, label in labels key at {
    <span class="label of-{side.name}">{label}</span>
    " "
  }
  <span class="hint">"spans {size}, with {values.with_noun("value", "values")}"</span>
}
