import ../table/arrangement { Arrangement, arranged }
import ../table/dataset { Dataset }
import ../table/grid { Grid, dataset_of }
import ./gauge { width_when_set }

// Where README.md says to divide: never among a heading's columns that would fit by themselves,
// then into the fewest parts, with the fewest columns in the fullest, and the most in the earliest.
// This sets every run of columns, and tries every division.
pub fn division_by_trial(dataset: Dataset, arrangement: Arrangement, measure: Size) -> List<Span>? {
  paths = Grid(dataset, arrangement).columns.paths
  var fitting = Set<Span>()
  for end in 1..=paths.size {
    for first in 0..end {
      run = Span { first, end }
      if width_when_set(dataset, arrangement, run) <= measure { fitting.add(run) }
    }

    if not fitting.has(Span { first: end - 1, end }) { return none }
  }

  var kept_whole = List<Span>()
  for path in paths {
    for count in 1..=path.size {
      first = paths.find_where(it => it[..count] == path[..count]) else panic("it's there")
      heading = Span { first, end: first + paths.count(it => it[..count] == path[..count]) }
      if fitting.has(heading) { kept_whole.push(heading) }
    }
  }

  every_division(paths.size, fitting)
    .filter(
      runs => kept_whole.all(it => runs.any(run => run.has(it.first) and run.has(it.end - 1)))
    )
    .min_by(runs => (runs.size, runs.map(it => it.size()).max() else 0, runs.map(it => -it.size())))
}

fn every_division(count: Size, fitting: Set<Span>) -> List<List<Span>> {
  if count == 0 { return [[]] }
  fitting.keys().filter(last => last.end == count).flat_map(last => {
    every_division(last.first, fitting).map(earlier => earlier + [last])
  })
}

fn divided(dataset: Dataset, arrangement: Arrangement, measure: Size) -> List<Span>? {
  grid = Grid(dataset, arrangement)
  divide(grid.columns, Gauge(dataset, grid), measure)
}

type Digits = Int where 1 <= it <= 6
type Slack = Int where 0 <= it <= 150

// Which headings a column begins.
type Opening = nothing | still_nothing | inner | outer

// Its figures may be far narrower than a "(continued)", and one of the rows has a long label.
data Drawn { opens: Opening, digits: Digits, is_in_long_row: Bool }
type Columns = List<Drawn> where 1 <= it.size <= 11

test "a table is divided just where trying every division would have it" (
  columns: Columns,
  slack: Slack,
) {
  var lines = List<Text>(), outer = 0, inner = 0
  for at, column in columns {
    if column.opens == :outer { outer += 1 }
    if column.opens == :inner { inner += 1 }
    row = if column.is_in_long_row { "Wells" } else { "E" }
    lines.push("{row} {outer} {inner} {Char(u8(0x61 + at))} {"1".repeat(column.digits)}")
  }

  dataset = dataset_of(lines.map(line => line[..]))
  measure = 5000 + 100 * slack
  for arrangement in [
    arranged([0], [1, 2, 3]),
    arranged([0, 1], [2, 3]),
    arranged([0, 1, 2], [3]),
    arranged([], [0, 1, 2, 3]),
  ] {
    expect divided(dataset, arrangement, measure)
      == division_by_trial(dataset, arrangement, measure)
  }
}

// The sizes of the parts, for headings over columns of figures that have this many digits.
fn part_sizes(headings: [List<Int>], measure: Size) -> List<Size>? {
  var lines = List<Text>()
  for heading, columns in headings {
    for at, digits in columns { lines.push("{heading} {at} {"1".repeat(digits)}") }
  }

  divided(dataset_of(lines.map(line => line[..])), arranged([], [0, 1]), measure)
    .map(runs => runs.map(run => run.size()))
}

// A column of one digit is 500 wide, and each gutter is 800. "(continued)" is 4610.
test "the fullest part is as small as it can be, and the earlier parts are then filled" {
  expect part_sizes([List.filled(10, 1)], 4 * 1300 + 500) == [5, 5]
  expect part_sizes([List.filled(10, 1)], 4610) == [4, 4, 2]
  expect part_sizes([List.filled(9, 1)], 4610) == [3, 3, 3]
}

test "a heading that's too wide anyway is divided wherever suits, and one that fits is left whole" {
  expect part_sizes([[3, 3], [1, 1, 1, 1, 1, 1], [1]], 5700) == [3, 5, 1]
  expect part_sizes([[1, 1, 1], [1, 1, 1], [1, 1, 1]], 6000) == [3, 3, 3]
}

test "a column that won't fit alone under its \"(continued)\" stops the division" {
  expect part_sizes([[1, 1], [1, 1], [1, 1], [1, 1], [1, 1]], 4610) == [4, 4, 2]
  expect part_sizes([[1, 1], [1, 1], [1, 1], [1, 1], [1, 1]], 4609) is none
}
