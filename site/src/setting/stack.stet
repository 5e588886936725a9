// A table's parts, one below another, before they're broken into pages. A table that isn't divided
// is a stack of one part.
import ../table/arrangement { Arrangement, Side }
import ../table/axis { Axis, Labels }
import ../table/dataset { Dataset, Fact }
import ../table/grid { Cell, Grid }
import ../table/spans { Span, carried_headings, group_around, tile, whole_span }
import ./columns { holds }
import ./division { divide }
import ./frame { Frame }
import ./gauge { Gauge }

// `columns` is where its own are in the whole table, and `rows` is where its own are in the stack.
pub data Part { columns: Span, rows: Span, frame: Frame }

// As much of a part as is on one page. `rows` counts from the part's first.
pub data Portion { part: Size, rows: Span }

pub type Stack {
  // The whole table, as it would be undivided.
  pub readonly grid: Grid,
  pub readonly parts: List<Part>,
  // The rows of each part in turn. If there are several, a part is its rows' outermost group.
  pub readonly rows: Axis,
  // For each value, its row in the stack and its column in its own part.
  pub readonly cells: List<Cell>,
}

pub fn Stack.new(
  dataset: Dataset,
  arrangement: Arrangement,
  measure: Size,
  may_divide: Bool,
) -> Stack {
  require arrangement.level_count() == dataset.levels.size
  claim result.shows(dataset, arrangement)

  frame = Frame(dataset, arrangement, measure)
  grid = frame.grid
  if may_divide
      and frame.least_width > measure
      and divide(grid.columns, Gauge(dataset, grid), measure) is some(runs) {
    return in_parts(dataset, arrangement, grid, runs, measure)
  }

  parts: List<Part> = [
    Part { columns: whole_span(grid.columns), rows: whole_span(grid.rows), frame },
  ]
  Stack { grid, parts, rows: grid.rows, cells: grid.cells }
}

// Each value is in the part that has its column, whole and under its own labels, and hides no
// other.
pub spec fn Stack.shows(self, dataset: Dataset, arrangement: Arrangement) -> Bool {
  @grid.shows(dataset, arrangement)
    and @cells.size == dataset.facts.size
    and (every part in @parts { part.is_labeled_from(dataset, arrangement, @grid.columns) })
    and (every at, fact in dataset.facts {
      part = @parts[@part_at(@cells[at].row)]
      part.columns.has(@grid.cells[at].column) and part.holds(@cells[at], fact)
    })
    and every later in 0..@cells.size {
      every earlier in 0..later { @cells[earlier] != @cells[later] }
    }
}

spec fn Part.is_labeled_from(
  self,
  dataset: Dataset,
  arrangement: Arrangement,
  whole: Axis,
) -> Bool {
  @columns.end <= whole.size()
    and @frame.grid.rows.levels == arrangement.rows
    and @frame.is_headed_as(dataset, arrangement, carried_headings(whole, @columns.first))
    and @frame.has_stub_of(dataset)
}

spec fn Part.holds(self, cell: Cell, fact: Fact) -> Bool {
  @frame.grid.rows.carries(cell.row - @rows.first, fact)
    and @frame.grid.columns.carries(cell.column, fact)
    and @frame.columns.get(cell.column) is some(column)
    and holds(column, fact.figure)
}

fn in_parts(
  dataset: Dataset,
  arrangement: Arrangement,
  grid: Grid,
  runs: [Span],
  measure: Size,
) -> Stack {
  var parts = List<Part>(), cells = grid.cells, first: Size = 0
  for columns in runs {
    facts = facts_in(grid, columns)
    carried = carried_headings(grid.columns, columns.first)
    frame = Frame(dataset.only(facts), arrangement, measure, carried)
    for at, cell in frame.grid.cells { cells[facts[at]] = Cell { ..cell, row: first + cell.row } }

    rows = Span { first, end: first + frame.grid.rows.size() }
    parts.push(Part { columns, rows, frame })
    first = rows.end
  }

  Stack { grid, rows: stacked_rows(parts), parts, cells }
}

fn facts_in(grid: Grid, columns: Span) -> List<Int> {
  var facts = List<Int>()
  for fact, cell in grid.cells {
    if columns.has(cell.column) { facts.push(fact) }
  }

  facts
}

// A row with no labels gets a blank one, or else its part would be taken for a row and not a group.
fn stacked_rows(parts: [Part]) -> Axis {
  var paths = List<Labels>()
  for number, part in parts {
    for path in part.frame.grid.rows.paths {
      paths.push(if path.is_empty() { [number, 0] } else { [number] + path })
    }
  }

  Axis.of_paths(paths)
}

// The position of the part that a row of the stack is in.
pub fn Stack.part_at(self, row: Int) -> Size {
  @parts.partition_point(part => part.rows.end <= row)
}

pub fn Stack.portions(self, page: Span) -> List<Portion> {
  (top, bottom) = (@part_at(page.first), @part_at(page.end - 1))
  List.filled_by(bottom + 1 - top, at => {
    rows = @parts[top + at].rows
    Portion {
      part: top + at,
      rows: Span {
        first: max(page.first, rows.first) - rows.first,
        end: min(page.end, rows.end) - rows.first,
      },
    }
  })
}

// The most that any part needs.
pub fn Stack.least_width(self) -> Size { @parts.map(part => part.frame.least_width).max() else 0 }

// How wide the widest part is set.
pub fn Stack.width(self) -> Size { @parts.map(part => part.frame.width).max() else 0 }

// The same for the parts on one page.
pub fn Stack.width_on(self, page: Span) -> Size {
  @portions(page).map(portion => @parts[portion.part].frame.width).max() else 0
}

// All that one of a part's headings spans in the whole table, given what it spans in the part.
pub fn Stack.span_in_whole(self, part: Part, side: Side, depth: Size?, span: Span) -> Span {
  if @parts.size == 1 { return span }
  count = if depth is some(it) { it + 1 } else { 0 }
  match side {
    :columns => group_around(@grid.columns, part.columns.first + span.first, count)
    :rows => {
      path = part.frame.grid.rows.paths[span.first]
      group_around(@grid.rows, @grid.rows.paths.partition_point(other => other < path), count)
    }
  }
}
