// Why a table's parts hold all its values, and keep them apart.
part of stack

proof fn cells_are_apart(
  dataset: Dataset,
  arrangement: Arrangement,
  grid: Grid,
  parts: [Part],
  cells: [Cell],
  count: Size,
) {
  require arrangement.level_count() == dataset.levels.size and grid.shows(dataset, arrangement)
  require tile(parts.map(part => part.rows), count) and cells.size == dataset.facts.size
  require every part in parts { part.is_labeled_from(dataset, arrangement, grid.columns) }
  require every at, fact in dataset.facts {
    any part in parts { part.holds(fact, grid.cells[at], cells[at]) }
  }

  claim every cell in cells { cell.row < count }
  claim every later in 0..cells.size {
    every earlier in 0..later { cells[earlier] != cells[later] }
  } by {
    spec part = parts[span_with(parts.map(it => it.rows), count, cells[later].row)]
    one_cell_has_one_set_of_labels(
      part.frame.grid,
      Cell { ..cells[later], row: Size(cells[later].row - part.rows.first) },
      dataset.facts[earlier],
      dataset.facts[later],
    )
  }

  spans_are_in_order(parts.map(part => part.rows), count)
}
