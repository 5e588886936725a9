// Sets the columns of figures, with each one's decimal commas on a line.
import ../table/dataset { Dataset }
import ../table/figure { Figure }
import ../table/grid { Grid }
import ../table/spans { Span, heading_spans, whole_span }
import ./frame { heading_text }
import ./metrics { em, least_width, width_of }
import ./widths { Demand, gutter, least_widths, meets, room_across, spread }

const widest_spread = 7 * em

// Positions are from the left edge of the first column. `comma` is where the figures line up.
pub data Column { left: Int, comma: Int, right: Int }

// How far a column's figures reach on each side of their commas.
pub data Reach { left: Size, right: Size }

// What the columns need, before any spare room is shared out.
pub type Needs { reaches: List<Reach>, widths: List<Size> }
  claim @reaches.size == @widths.size and @widths.size > 0

pub fn Needs.new(dataset: Dataset, grid: Grid, carried: Size = 0) -> Needs {
  require grid.cells.size == dataset.facts.size
  claim result.are_those_of(dataset, grid)

  reaches = column_reaches(dataset, grid)
  figures = List.filled_by(reaches.size, at => figure_demand(reaches[at], at))
  demands = figures + heading_demands(dataset, grid, carried)
  widths = least_widths(reaches.size, demands)
  Needs { reaches, widths }
}

pub spec fn Needs.are_those_of(self, dataset: Dataset, grid: Grid) -> Bool {
  @widths.size == grid.columns.size()
    and grid.cells.size == dataset.facts.size
    and (every at, fact in dataset.facts { covers(@reaches[grid.cells[at].column], fact.figure) })
    and every at, reach in @reaches { reach.left + reach.right <= @widths[at] }
}

pub fn Needs.width(self) -> Int { @widths.sum() + gutter * (@widths.size - 1) }

// Places the columns, using up to `spare` more room than they need.
pub fn set_columns(dataset: Dataset, grid: Grid, needs: Needs, spare: Size) -> List<Column> {
  proved require needs.are_those_of(dataset, grid)
  claim result.size == grid.columns.size()
  claim have_room(result, dataset, grid)
  claim needs.width() <= result[result.size - 1].right <= needs.width() + spare

  widths = spread(needs.widths, spare, widest_spread)
  var columns = List<Column>(), left = 0
  for at, width in widths {
    invariant columns.size == at and left == widths[..at].sum() + gutter * at
    invariant at == 0 or (columns[0].left == 0 and columns[at - 1].right + gutter == left)
    invariant every done, column in columns { is_around(column, needs.reaches[done]) }

    reach = needs.reaches[at]
    margin = (width - reach.left - reach.right) / 2
    columns.push(Column { left, comma: left + margin + reach.left, right: left + width })
    left += width + gutter
  }

  columns
}

// Every figure is whole inside its column, and a gutter parts each column from the next.
pub spec fn have_room(columns: [Column], dataset: Dataset, grid: Grid) -> Bool {
  columns.size == grid.columns.size()
    and grid.cells.size == dataset.facts.size
    and (every at, fact in dataset.facts { holds(columns[grid.cells[at].column], fact.figure) })
    and are_side_by_side(columns)
}

pub spec fn are_side_by_side(columns: [Column]) -> Bool {
  columns.size > 0
    and columns[0].left == 0
    and (every column in columns { column.left <= column.right })
    and every at in 1..columns.size { columns[at].left == columns[at - 1].right + gutter }
}

pub spec fn holds(column: Column, figure: Figure) -> Bool {
  column.left <= column.comma - width_of(figure.left)
    and column.comma + width_of(figure.right) <= column.right
}

spec fn is_around(column: Column, reach: Reach) -> Bool {
  column.left <= column.comma - reach.left and column.comma + reach.right <= column.right
}

spec fn covers(reach: Reach, figure: Figure) -> Bool {
  width_of(figure.left) <= reach.left and width_of(figure.right) <= reach.right
}

pub fn column_reaches(dataset: Dataset, grid: Grid) -> List<Reach> {
  require grid.cells.size == dataset.facts.size
  claim result.size == grid.columns.size()
  claim every at, fact in dataset.facts { covers(result[grid.cells[at].column], fact.figure) }

  var reaches = List.filled(grid.columns.size(), Reach { left: 0, right: 0 })
  for at, fact in dataset.facts {
    edit reach = reaches[grid.cells[at].column]
    reach.left = max(reach.left, width_of(fact.figure.left))
    reach.right = max(reach.right, width_of(fact.figure.right))
  }

  reaches
}

fn figure_demand(reach: Reach, column: Size) -> Demand {
  Demand { span: Span { first: column, end: column + 1 }, width: reach.left + reach.right }
}

// The innermost headings come first. A heading may wrap, so it asks only for its longest word.
fn heading_demands(dataset: Dataset, grid: Grid, carried: Size) -> List<Demand> {
  var demands = List<Demand>()
  for depth in reverse 0..grid.columns.levels.size {
    for span in heading_spans(grid.columns, depth) {
      label = grid.columns.label(dataset, span.first, depth)
      text = heading_text(label, is_continued: span.first == 0 and depth < carried)
      demands.push(Demand { span, width: least_width(text) })
    }
  }

  if dataset.heading is some(heading) {
    demands.push(Demand { span: whole_span(grid.columns), width: least_width(heading) })
  }

  demands
}
