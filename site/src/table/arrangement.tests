pub fn arranged(rows: [Int], columns: [Int]) -> Arrangement {
  Arrangement.of(rows, columns, rows.size + columns.size) else panic("a level is missing")
}

test "a level moves within its outline, or across to the other" {
  start = arranged([0, 1], [2, 3])
  expect start.moved(0, :rows, 1) == arranged([1, 0], [2, 3])
  expect start.moved(3, :rows, 1) == arranged([0, 3, 1], [2])
  expect start.moved(1, :columns, 0) == arranged([0], [1, 2, 3])
  expect start.moved(0, :columns, 99) == arranged([1], [2, 3, 0])
}

test "an outline can be emptied and filled again" {
  emptied = arranged([0], [1]).moved(1, :rows, 0)
  expect emptied == arranged([1, 0], [])
  expect emptied.moved(0, :columns, 0) == arranged([1], [0])
}

test "outlines that lose, repeat or invent a level are refused" {
  expect Arrangement.of([0], [1], 3) is none
  expect Arrangement.of([0, 1], [1], 3) is none
  expect Arrangement.of([0, 1], [3], 3) is none
  expect Arrangement.of([2, 0], [1], 3) is not none
}
