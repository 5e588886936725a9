// A table's parts, one below another, before they're broken into pages. A table that isn't divided
// is a stack of one part.
import ../table/arrangement { Arrangement, Side }
import ../table/axis { Axis, Labels, is_increasing, path_of }
import ../table/dataset { Dataset, Fact }
import ../table/grid { Cell, Grid, one_cell_has_one_set_of_labels }
import ../table/spans {
  Span, carried_headings, group_around, shared_headings, span_with, spans_are_in_order, tile,
  whole_span,
}
import ./columns { holds }
import ./division { divide, parts_no_fitting_heading }
import ./frame { Frame, headings_name_their_columns }
import ./gauge { Gauge }

part proofs/stack

// `columns` is where its own are in the whole table, and `rows` is where its own are in the stack.
pub data Part { columns: Span, rows: Span, frame: Frame }

// As much of a part as is on one page. `rows` counts from the part's first.
pub data Portion { part: Size, rows: Span }

pub type Stack {
  // The whole table, as it would be undivided.
  pub readonly grid: Grid,
  pub readonly parts: List<Part>,
  // The rows of each part in turn. If there are several, a part is its rows' outermost group.
  pub readonly rows: Axis,
  // For each value, its row in the stack and its column in its own part.
  pub readonly cells: List<Cell>,
}
  // Each column is in just one part, and so is each of the stack's rows.
  claim tile(@parts.map(part => part.columns), @grid.columns.size())
  claim tile(@parts.map(part => part.rows), @rows.size())
  claim every part in @parts { part.rows.size() == part.frame.grid.rows.size() }
  claim every cell in @cells { cell.row < @rows.size() }
  claim (@parts.size == 1 and @rows == @parts[0].frame.grid.rows)
    or are_stacked(@rows.paths, @parts)

spec fn are_stacked(paths: [Labels], parts: [Part]) -> Bool {
  every number, part in parts {
    every at, path in part.frame.grid.rows.paths {
      paths.get(part.rows.first + at) == under_part(number, path)
    }
  }
}

pub fn Stack.new(
  dataset: Dataset,
  arrangement: Arrangement,
  measure: Size,
  may_divide: Bool,
) -> Stack {
  require arrangement.level_count() == dataset.levels.size
  claim result.shows(dataset, arrangement)
  claim every part in result.parts { part.frame.is_set_to(measure) }

  // No part has an empty row, so a heading always has figures below it.
  claim every part in result.parts { part.has_no_empty_row(dataset, result.grid) }

  // It's only divided if that's allowed and it's too wide, and never under a heading that would
  // fit.
  claim if result.parts.size > 1 {
    may_divide
      and Frame(dataset, arrangement, measure).least_width > measure
      and every part in result.parts {
        parts_no_fitting_heading(
          result.grid.columns,
          Gauge(dataset, result.grid),
          measure,
          part.columns.end,
        )
      }
  }

  frame = Frame(dataset, arrangement, measure)
  grid = frame.grid
  if may_divide
      and frame.least_width > measure
      and divide(grid.columns, Gauge(dataset, grid), measure) is some(runs) {
    return in_parts(dataset, arrangement, grid, runs, measure)
  }

  parts: List<Part> = [
    Part { columns: whole_span(grid.columns), rows: whole_span(grid.rows), frame },
  ]
  Stack { grid, parts, rows: grid.rows, cells: grid.cells }
}

// Each value is in the part that has its column, whole and under its own labels, and hides no
// other.
pub spec fn Stack.shows(self, dataset: Dataset, arrangement: Arrangement) -> Bool {
  @grid.shows(dataset, arrangement)
    and @cells.size == dataset.facts.size
    and (every part in @parts { part.is_labeled_from(dataset, arrangement, @grid.columns) })
    and (every at, fact in dataset.facts {
      any part in @parts { part.holds(fact, @grid.cells[at], @cells[at]) }
    })
    and every later in 0..@cells.size {
      every earlier in 0..later { @cells[earlier] != @cells[later] }
    }
}

spec fn Part.is_labeled_from(
  self,
  dataset: Dataset,
  arrangement: Arrangement,
  whole: Axis,
) -> Bool {
  @columns.end <= whole.size()
    and @rows.size() == @frame.grid.rows.size()
    and @frame.grid.rows.levels == arrangement.rows
    and @frame.is_headed_as(dataset, arrangement, carried_headings(whole, @columns.first))
    and @frame.has_stub_of(dataset)
}

spec fn Part.holds(self, fact: Fact, in_whole: Cell, cell: Cell) -> Bool {
  @columns.has(in_whole.column)
    and @rows.has(cell.row)
    and @frame.grid.rows.carries(cell.row - @rows.first, fact)
    and @frame.grid.columns.carries(cell.column, fact)
    and @frame.columns.get(cell.column) is some(column)
    and holds(column, fact.figure)
}

// For each of its rows, there's a value in its columns that has that row's labels.
pub spec fn Part.has_no_empty_row(self, dataset: Dataset, whole: Grid) -> Bool {
  rows = @frame.grid.rows
  whole.cells.size == dataset.facts.size and every path in rows.paths {
    any at, fact in dataset.facts {
      @columns.has(whole.cells[at].column) and path == path_of(fact, rows.levels)
    }
  }
}

// Whatever heading stands over a value's column, in its own part, has the words of that value's own
// label.
pub proof fn a_value_is_under_its_own_labels(
  stack: Stack,
  dataset: Dataset,
  arrangement: Arrangement,
  fact: Size,
) {
  require stack.shows(dataset, arrangement) and fact < dataset.facts.size

  spec cell = stack.cells[fact]
  claim every tier in stack.parts[stack.part_at(cell.row)].frame.tiers {
    every heading in tier {
      if heading.span.has(cell.column) and heading.depth is some(depth) {
        level = arrangement.columns[depth]
        heading.names(dataset, level, dataset.facts[fact].labels[level])
      }
    }
  }

  spec part = stack.parts[stack.part_at(cell.row)]
  headings_name_their_columns(
    part.frame,
    dataset,
    arrangement,
    carried_headings(stack.grid.columns, part.columns.first),
    cell.column,
  )
}

fn in_parts(
  dataset: Dataset,
  arrangement: Arrangement,
  grid: Grid,
  runs: [Span],
  measure: Size,
) -> Stack {
  require arrangement.level_count() == dataset.levels.size
  proved require grid.shows(dataset, arrangement) and tile(runs, grid.columns.size())
  claim result.shows(dataset, arrangement) and identical(result.grid, grid)
  claim result.parts.map(part => part.columns) == runs
  claim every part in result.parts {
    part.frame.is_set_to(measure) and part.has_no_empty_row(dataset, grid)
  }

  proof spans_are_in_order(runs, grid.columns.size())
  var parts = List<Part>(), cells = grid.cells, first: Size = 0
  for at, columns in runs {
    invariant parts.map(part => part.columns) == runs[..at]
      and tile(parts.map(part => part.rows), first)

    invariant every position, fact in dataset.facts {
      if at > 0 and grid.cells[position].column < runs[at - 1].end {
        any part in parts { part.holds(fact, grid.cells[position], cells[position]) }
      }
    }

    part = set_part(dataset, arrangement, grid, columns, first, measure, edit cells)
    first = part.rows.end
    parts.push(part)
  }

  proof cells_are_apart(dataset, arrangement, grid, parts, cells, first)
  Stack { grid, rows: stacked_rows(parts, first), parts, cells }
}

// Sets these columns as a table of their own, whose rows begin at `first` in the stack, and moves
// their values' cells there.
fn set_part(
  dataset: Dataset,
  arrangement: Arrangement,
  grid: Grid,
  columns: Span,
  first: Size,
  measure: Size,
  edit cells: List<Cell>,
) -> Part {
  proved require grid.shows(dataset, arrangement) and columns.end <= grid.columns.size()
  proved require cells.size == dataset.facts.size
  claim result.has_no_empty_row(dataset, grid)
  claim result.columns == columns and result.rows.first == first and cells.size == old cells.size
  claim result.is_labeled_from(dataset, arrangement, grid.columns)
    and result.frame.is_set_to(measure)
  claim every at, fact in dataset.facts {
    if columns.has(grid.cells[at].column) {
      result.holds(fact, grid.cells[at], cells[at])
    } else {
      cells[at] == (old cells)[at]
    }
  }

  facts = facts_in(grid, columns)
  carried = carried_headings(grid.columns, columns.first)
  frame = Frame(dataset.only(facts), arrangement, measure, carried)
  for at, cell in frame.grid.cells {
    invariant every done in 0..at {
      cells[facts[done]].row == first + frame.grid.cells[done].row
        and cells[facts[done]].column == frame.grid.cells[done].column
    }

    invariant every other in 0..cells.size {
      columns.has(grid.cells[other].column) or cells[other] == (old cells)[other]
    }

    cells[facts[at]] = Cell { ..cell, row: first + cell.row }
  }

  Part { columns, rows: Span { first, end: first + frame.grid.rows.size() }, frame }
}

fn facts_in(grid: Grid, columns: Span) -> List<Int> {
  claim every fact in result {
    0 <= fact < grid.cells.size and columns.has(grid.cells[fact].column)
  }

  claim every fact, cell in grid.cells {
    if columns.has(cell.column) { result.has(fact) }
  }

  claim every later in 0..result.size {
    every earlier in 0..later { result[earlier] < result[later] }
  }

  var facts = List<Int>()
  for fact, cell in grid.cells {
    if columns.has(cell.column) { facts.push(fact) }
  }

  facts
}

fn stacked_rows(parts: [Part], count: Size) -> Axis {
  proved require parts.size > 0 and tile(parts.map(part => part.rows), count)
  proved require every part in parts {
    part.rows.size() == part.frame.grid.rows.size()
      and part.frame.grid.rows.levels == parts[0].frame.grid.rows.levels
  }

  claim result.size() == count and are_stacked(result.paths, parts)

  var paths = List<Labels>()
  for number, part in parts {
    invariant paths.size == if number == 0 { 0 } else { parts[number - 1].rows.end }
    invariant is_increasing(paths) and are_stacked(paths, parts[..number])
    invariant every path in paths {
      path.size == max(parts[0].frame.grid.rows.levels.size, 1) + 1 and path[0] < number
    }

    paths.append(part.frame.grid.rows.paths.map(path => under_part(number, path)))
  }

  Axis.of_paths(paths)
}

// A row with no labels gets a blank one, or else its part would be taken for a row and not a group.
fn under_part(number: Int, path: Labels) -> Labels {
  if path.is_empty() { [number, 0] } else { [number] + path }
}

// The position of the part that a row of the stack is in.
pub fn Stack.part_at(self, row: Int) -> Size {
  require 0 <= row < @rows.size()
  claim result < @parts.size and every at, part in @parts { part.rows.has(row) == (at == result) }

  proof spans_are_in_order(@parts.map(part => part.rows), @rows.size())
  @parts.partition_point(part => part.rows.end <= row)
}

pub fn Stack.portions(self, page: Span) -> List<Portion> {
  require page.end <= @rows.size()
  claim every portion in result {
    portion.part < @parts.size and portion.rows.end <= @parts[portion.part].rows.size()
  }

  claim result.size > 0
    and @first_row_of(result[0]) == page.first
    and @end_of(result[result.size - 1]) == page.end
  claim every at in 1..result.size {
    result[at].rows.first == 0 and @first_row_of(result[at]) == @end_of(result[at - 1])
  }

  proof spans_are_in_order(@parts.map(part => part.rows), @rows.size())
  (top, bottom) = (@part_at(page.first), @part_at(page.end - 1))
  List.filled_by(bottom + 1 - top, at => {
    rows = @parts[top + at].rows
    Portion {
      part: top + at,
      rows: Span {
        first: max(page.first, rows.first) - rows.first,
        end: min(page.end, rows.end) - rows.first,
      },
    }
  })
}

// Where a portion's rows begin in the stack, and where they end.
pub fn Stack.first_row_of(self, portion: Portion) -> Int {
  @parts[portion.part].rows.first + portion.rows.first
}

pub fn Stack.end_of(self, portion: Portion) -> Int {
  @parts[portion.part].rows.first + portion.rows.end
}

// The most that any part needs.
pub fn Stack.least_width(self) -> Size { @parts.map(part => part.frame.least_width).max() else 0 }

// How wide the widest part is set.
pub fn Stack.width(self) -> Size { @parts.map(part => part.frame.width).max() else 0 }

// The same for the parts on one page.
pub fn Stack.width_on(self, page: Span) -> Size {
  @portions(page).map(portion => @parts[portion.part].frame.width).max() else 0
}

// All that one of a part's headings spans in the whole table, given what it spans in the part.
pub fn Stack.span_in_whole(self, part: Part, side: Side, depth: Size?, span: Span) -> Span {
  if @parts.size == 1 { return span }
  count = if depth is some(it) { it + 1 } else { 0 }
  match side {
    :columns => group_around(@grid.columns, part.columns.first + span.first, count)
    :rows => {
      path = part.frame.grid.rows.paths[span.first]
      group_around(@grid.rows, @grid.rows.paths.partition_point(other => other < path), count)
    }
  }
}
