import ../table/arrangement { Arrangement, arranged }
import ../table/grid { dataset_of }
import ./compose { Case }
import ./frame { Frame }

// Sets a table of just these columns as tightly as it will go.
pub fn width_when_set(dataset: Dataset, arrangement: Arrangement, run: Span) -> Int {
  grid = Grid(dataset, arrangement)
  all = List.filled_by(dataset.facts.size, fact => fact)
  paths = grid.columns.paths
  carried = if run.first == 0 {
    0
  } else {
    paths[run.first].common_prefix(paths[run.first - 1]).size
  }

  part = dataset.only(all.filter(fact => run.has(grid.cells[fact].column)))
  Frame(part, arrangement, 0, carried).width
}

test "every run of columns is reckoned at just the width that it's set in" (case: Case) {
  (dataset, arrangement) = (case.dataset(), case.arrangement())
  grid = Grid(dataset, arrangement)
  gauge = Gauge(dataset, grid)
  for end in 1..=grid.columns.size() {
    for first in 0..end {
      run = Span { first, end }
      expect gauge.width(run) == width_when_set(dataset, arrangement, run)
    }
  }
}

test "a run is as wide as its own rows' labels, and a heading that goes on needs its extra word" {
  dataset = dataset_of(["11 1 1 1", "1111 1 2 1", "11 2 1 1"])
  gauge = Gauge(dataset, Grid(dataset, arranged([0], [1, 2])))
  expect gauge.width(Span { first: 0, end: 1 }) == 1000 + gutter + 500
  expect gauge.width(Span { first: 0, end: 2 }) == 2000 + 2 * (gutter + 500)
  expect gauge.width(Span { first: 1, end: 2 }) == 2000 + gutter + 4610
}
