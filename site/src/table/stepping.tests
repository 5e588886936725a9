import ./arrangement { arranged }
import ./grid { dataset_of }

test "a step passes over an empty cell, and stops at the edge" {
  dataset = dataset_of(["a x 0", "a y 1", "a z 2", "b x 3", "b z 4", "c y 5"])
  grid = Grid(dataset, arranged([0], [1]))
  expect Direction.all.map(direction => next_value(grid, 1, direction)) == [none, 5, 0, 2]
  expect Direction.all.map(direction => next_value(grid, 3, direction)) == [0, none, none, 4]
}
