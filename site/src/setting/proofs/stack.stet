// Why a table's parts hold all its values, and keep them apart.
part of stack

proof fn cells_are_apart(
  dataset: Dataset,
  arrangement: Arrangement,
  grid: Grid,
  parts: [Part],
  cells: [Cell],
  count: Size,
) {
  require arrangement.level_count() == dataset.levels.size and grid.shows(dataset, arrangement)
  require tile(parts.map(part => part.rows), count) and cells.size == dataset.facts.size
  require every part in parts { part.is_labeled_from(dataset, arrangement, grid.columns) }
  require every at, fact in dataset.facts {
    any part in parts { part.holds(fact, grid.cells[at], cells[at]) }
  }

  claim every cell in cells { cell.row < count }
  claim every later in 0..cells.size {
    every earlier in 0..later { cells[earlier] != cells[later] }
  } by {
    spec part = parts[span_with(parts.map(it => it.rows), count, cells[later].row)]
    one_cell_has_one_set_of_labels(
      part.frame.grid,
      Cell { ..cells[later], row: Size(cells[later].row - part.rows.first) },
      dataset.facts[earlier],
      dataset.facts[later],
    )
  }

  spans_are_in_order(parts.map(part => part.rows), count)
}

// The smallest group that has two neighboring rows of a part has no rows of any other.
pub proof fn a_part_is_a_group(stack: Stack, number: Size, row: Size) {
  require number < stack.parts.size
  require stack.parts[number].rows.first < row < stack.parts[number].rows.end

  spec rows = stack.parts[number].rows
  claim rows.end <= stack.rows.size()
  claim if group_around(stack.rows, row, shared_headings(stack.rows, row)) returns group {
    rows.first <= group.first and group.end <= rows.end
  }

  if stack.parts.size > 1 {
    spec group = group_around(stack.rows, row, shared_headings(stack.rows, row))
    row_begins_with_its_part(stack, row)
    row_begins_with_its_part(stack, group.first)
    row_begins_with_its_part(stack, group.end - 1)
  }
}

proof fn row_begins_with_its_part(stack: Stack, row: Size) {
  require stack.parts.size > 1 and row < stack.rows.size()
  claim stack.rows.paths[row].first() == Int(stack.part_at(row))

  spec part = stack.parts[stack.part_at(row)]
  prove stack.rows.paths[row]
    == under_part(stack.part_at(row), part.frame.grid.rows.paths[row - part.rows.first])
}
