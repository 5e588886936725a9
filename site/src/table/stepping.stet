// Finds the way from one value to the next, for the keys.
import ./grid { Grid }

pub table Direction | rows: Int | columns: Int {
  up                | -1        | 0
  down              | 1         | 0
  left              | 0         | -1
  right             | 0         | 1
}

// The nearest value that's straight along in this direction, past any empty cells.
pub fn next_value(grid: Grid, fact: Int, direction: Direction) -> Int? {
  from = grid.cells[fact]
  var nearest: Int? = none, least = Int.max_value()
  for other, cell in grid.cells {
    (down, across) = (cell.row - from.row, cell.column - from.column)
    distance = down.abs() + across.abs()
    is_along = (down, across) == (direction.rows * distance, direction.columns * distance)
    if is_along and 0 < distance < least { (nearest, least) = (other, distance) }
  }

  nearest
}

// The value that's read after this one, along each row in turn. The first follows the last.
pub fn value_after(grid: Grid, fact: Int) -> Int {
  order = List
    .filled_by(grid.cells.size, at => at)
    .sorted_by(at => (grid.cells[at].row, grid.cells[at].column))
  place = order.find(fact) else panic("it's one of the grid's values")
  order[(place + 1) % order.size]
}
