import ./arrangement { Arrangement, has_each_once }
import ./axis { Axis, path_of }
import ./dataset { Dataset, Fact }

pub data Cell { row: Size, column: Size }

// A dataset in one arrangement. `cells` has the cell of each fact, by the fact's position, so a
// value can't be left out or be in two places.
pub type Grid {
  pub readonly rows: Axis,
  pub readonly columns: Axis,
  pub readonly cells: List<Cell>,
}
  claim every cell in @cells { cell.row < @rows.size() and cell.column < @columns.size() }

pub fn Grid.new(dataset: Dataset, arrangement: Arrangement) -> Grid {
  require arrangement.level_count() == dataset.levels.size
  claim result.shows(dataset, arrangement)
  claim every path in result.rows.paths {
    any fact in dataset.facts { path == path_of(fact, arrangement.rows) }
  }

  rows = Axis(dataset, arrangement.rows)
  columns = Axis(dataset, arrangement.columns)
  cells = dataset.facts.map(fact => Cell { row: rows.find(fact), column: columns.find(fact) })
  grid = Grid { rows, columns, cells }
  prove every later in 0..grid.cells.size {
    every earlier in 0..later { grid.cells[earlier] != grid.cells[later] }
  } by {
    one_cell_has_one_set_of_labels(
      grid,
      grid.cells[later],
      dataset.facts[earlier],
      dataset.facts[later],
    )
  }

  grid
}

pub spec fn Grid.shows(self, dataset: Dataset, arrangement: Arrangement) -> Bool {
  @rows.levels == arrangement.rows
    and @columns.levels == arrangement.columns
    and @cells.size == dataset.facts.size
    // The headings of a value's row and column are its own labels.
    and (every at, fact in dataset.facts { @holds(@cells[at], fact) })
    // No value hides another.
    and every later in 0..@cells.size {
      every earlier in 0..later { @cells[earlier] != @cells[later] }
    }
}

spec fn Grid.holds(self, cell: Cell, fact: Fact) -> Bool {
  @rows.carries(cell.row, fact) and @columns.carries(cell.column, fact)
}

// Between them, a cell's headings name a label from every level.
pub proof fn one_cell_has_one_set_of_labels(grid: Grid, cell: Cell, a: Fact, b: Fact) {
  require has_each_once(grid.rows.levels + grid.columns.levels)
  require a.labels.size == grid.rows.levels.size + grid.columns.levels.size
  require b.labels.size == a.labels.size
  claim if grid.holds(cell, a) and grid.holds(cell, b) { a.labels == b.labels }
}
