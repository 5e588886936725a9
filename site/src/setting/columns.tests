import ../table/arrangement { arranged }
import ../table/grid { dataset_of }

// The first level is down the side, and the rest are across the top.
fn columns_for(lines: [Str], spare: Size) -> List<(Int, Int, Int)> {
  dataset = dataset_of(lines)
  across = List.filled_by(dataset.levels.size - 1, at => at + 1)
  grid = Grid(dataset, arranged([0], across))
  columns = set_columns(dataset, grid, Needs(dataset, grid), spare)
  columns.map(column => (column.left, column.comma, column.right))
}

// A digit is 500 wide, and a comma 250.
test "a column has room for its longest units and its longest decimals, from different rows" {
  expect columns_for(["a x 123,4", "b x 5,678", "a y 9"], 0)
    == [(0, 1500, 3250), (4050, 4550, 4550)]
}

test "figures are centered under a heading that's wider than they are" {
  expect columns_for(["a Women 1,5"], 0) == [(0, 1458, 3166)]
}

test "a spanning heading widens its own columns, and no others" {
  expect columns_for(["a Women x 1", "a Women y 2", "a x x 3"], 0).map(column => column.2)
    == [1183, 3166, 4466]
}

test "spare room evens the columns out" {
  expect columns_for(["a x 1", "a y 123"], 2000) == [(0, 1250, 2000), (2800, 4550, 4800)]
}
