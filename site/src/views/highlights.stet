// Marks a value and its headings, or a heading and all that it spans, on one page.
import ../setting/sheet { Area, Heading, Sheet }
import ../desk
import ../tracing

pub view Highlights(sheet: Sheet) {
  <g class="highlights" aria-hidden="true">
    match tracing.subject {
      none => {}
      some(:value(fact)) => <ValueMarks sheet={sheet} fact={fact}/>
      some(:heading(side, depth, span)) => {
        if sheet.headings.first_where(it => (it.side, it.depth, it.span) == (side, depth, span))
            is some(heading) {
          <Mark area={heading.reach} class="faint in-{side.name}"/>
          <Mark area={heading.area} class="in-{side.name}"/>
        }
      }
    }
    if sheet.values.first_where(it => it.fact == tracing.followed) is some(value) {
      <Mark area={value.cell} class="followed" id="followed"/>
    }
  </g>
}

view ValueMarks(sheet: Sheet, fact: Int) {
  value = sheet.values.first_where(it => it.fact == fact) else return
  cell = desk.layout.stack.grid.cells.get(fact) else return

  for at, heading in sheet.headings key at {
    if heading.span.has(if heading.side == :rows { cell.row } else { cell.column }) {
      <Mark area={heading.area} class="in-{heading.side.name}"/>
    }
  }
  <Mark area={value.cell} class="cell"/>
}

view Mark(area: Area, ...rect) {
  bleed = 250
  <rect
    x={area.left - bleed}
    y={area.top}
    width={area.right - area.left + 2 * bleed}
    height={area.bottom - area.top}
    rx={bleed}
    ...
  />
}
