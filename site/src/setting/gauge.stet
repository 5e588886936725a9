// Reckons how wide any run of a table's columns would be as a part. Dividing a table asks that of
// thousands of runs, which is too many to set.
import ../table/axis { Axis }
import ../table/dataset { Dataset }
import ../table/grid { Grid }
import ../table/spans { Span, carried_headings }
import ../table/stub { figures_depth }
import ./columns { column_reaches }
import ./frame { continued, label_needs, labels_in, stub_title }
import ./metrics { least_width, width_of }
import ./widths { gutter }

// A row's own label stands beside the columns, but its headings may run on under them.
data RowNeeds { label: Size = 0, headings: Size = 0 }

// `headings` has the least width of each one over the column, and `carried` of those are over the
// column before it too. `rows` is the most that any row needs which has a value in it.
data ColumnNeeds { figures: Size, headings: List<Size>, carried: Size, rows: RowNeeds }

pub type Gauge { columns: List<ColumnNeeds>, stub_head: Size, lone_heading: Size }

const continued_alone = width_of(continued)

pub fn Gauge.new(dataset: Dataset, grid: Grid) -> Gauge {
  require grid.cells.size == dataset.facts.size

  axis = grid.columns
  var columns = List<ColumnNeeds>()
  for at, reach in column_reaches(dataset, grid) {
    carried = carried_headings(axis, at)
    headings = List.filled_by(axis.levels.size, depth => {
      if depth < carried {
        columns[at - 1].headings[depth]
      } else {
        least_width(axis.label(dataset, at, depth))
      }
    })

    columns.push(ColumnNeeds {
      figures: reach.left + reach.right,
      headings,
      carried,
      rows: RowNeeds {},
    })
  }

  rows = row_needs(dataset, grid.rows)
  for cell in grid.cells { columns[cell.column].rows.take_in(rows[cell.row]) }

  Gauge {
    columns,
    stub_head: if grid.rows.levels.is_empty() {
      0
    } else {
      least_width(stub_title(dataset, grid.rows)) + gutter
    },
    lone_heading: least_width(dataset.heading else ""),
  }
}

fn row_needs(dataset: Dataset, rows: Axis) -> List<RowNeeds> {
  widths = Map.of(labels_in(rows).keys(), it => (it, label_needs(dataset, rows, it.0, it.1).least))
  rows.paths.map(path => {
    var needs = RowNeeds {}
    for depth, label in path {
      width = widths[(depth, label)]
      if depth == figures_depth(rows) {
        needs.label = width
      } else {
        needs.headings = max(needs.headings, width)
      }
    }

    needs
  })
}

fn RowNeeds.take_in(edit self, other: RowNeeds) {
  @label = max(@label, other.label)
  @headings = max(@headings, other.headings)
}

// The narrowest that these columns can be set as a part. It never falls as more are added at the
// right, but may as they're added at the left, since a heading may then need no "(continued)".
pub fn Gauge.width(self, run: Span) -> Int {
  var rows = RowNeeds { label: @stub_head }
  for column in @columns[run.first..run.end] { rows.take_in(column.rows) }
  across = max(width_under(@columns[run.first..run.end], 0), @lone_heading)
  max(rows.label + across, rows.headings)
}

// The room for some columns, with their headings from this depth down.
fn width_under(columns: [ColumnNeeds], depth: Size) -> Int {
  if depth == columns[0].headings.size { return columns[0].figures }
  var width = -gutter, first = 0
  for end in 1..=columns.size {
    if end < columns.size and columns[end].carried > depth { continue }
    word = if depth < columns[first].carried { continued_alone } else { 0 }
    heading = max(columns[first].headings[depth], word)
    width += gutter + max(heading, width_under(columns[first..end], depth + 1))
    first = end
  }

  width
}
