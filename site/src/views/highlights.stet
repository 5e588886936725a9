// Marks a value and its headings, or a heading and all that it spans, on one page.
import ../setting/sheet { Area, Heading, Sheet }
import ../desk
import ../tracing

pub view Highlights(sheet: Sheet) {
  <g class="highlights" aria-hidden="true">
    match tracing.subject {
      none => {}
      some(:value(fact)) => <ValueMarks sheet={sheet} fact={fact}/>
      some(:heading(side, depth, span)) => {
        // It's printed once in each of its parts that's on this page.
        printings = sheet.headings.filter(it => (it.side, it.depth, it.span) == (side, depth, span))
        for at, heading in printings key at {
          <Mark area={heading.reach} class="faint in-{side.name}"/>
          <Mark area={heading.area} class="in-{side.name}"/>
        }
      }
    }
    if sheet.values.first_where(it => it.fact == tracing.followed) is some(value) {
      <Mark area={value.cell} class="followed" id="followed"/>
    }
  </g>
}

view ValueMarks(sheet: Sheet, fact: Int) {
  value = sheet.values.first_where(it => it.fact == fact) else return
  cell = desk.layout.stack.grid.cells.get(fact) else return

  for at, heading in sheet.headings key at {
    is_in_its_part = heading.reach.top < value.y < heading.reach.bottom
    if is_in_its_part
        and heading.span.has(if heading.side == :rows { cell.row } else { cell.column }) {
      <Mark area={heading.area} class="in-{heading.side.name}"/>
    }
  }
  <Mark area={value.cell} class="cell"/>
}

view Mark(area: Area, ...rect) {
  bleed = 250
  <rect
    x={area.left - bleed}
    y={area.top}
    width={area.right - area.left + 2 * bleed}
    height={area.bottom - area.top}
    rx={bleed}
    ...
  />
}
