// Why the labels that are filled in are those that the text means, and why no cell is passed over.
part of source

// This is `label_at`, for labels that have been taken out of their rows.
spec fn filled_label(written: [List<Text>], at: Int, depth: Int) -> [u8] {
  decreases (max(at, 0), max(depth, 0))

  if written.get(at) is some(path) and path.get(depth) is some(own) and not own.is_empty() {
    return own.bytes
  }

  repeats = at > 0 and every outer in 0..depth {
    filled_label(written, at, outer) == filled_label(written, at - 1, outer)
  }

  if repeats { filled_label(written, at - 1, depth) } else { no_label.bytes }
}

spec fn is_filled_in(path: [Text], written: [List<Text>], at: Int) -> Bool {
  written.get(at) is some(it)
    and path.size == it.size
    and every depth, label in path { label == filled_label(written, at, depth) }
}

spec fn are_filled_in(paths: [List<Text>], written: [List<Text>]) -> Bool {
  paths.size == written.size and every at, path in paths { is_filled_in(path, written, at) }
}

spec fn are_labels_of(
  paths: [List<Text>],
  size: Int,
  rows: [Row],
  shape: Shape,
  side: Side,
) -> Bool {
  every at, path in paths {
    path.size == size
      and every depth, label in path { label == label_at(rows, shape, side, at, depth) }
  }
}

spec fn are_written_in(
  paths: [List<Text>],
  size: Int,
  rows: [Row],
  shape: Shape,
  side: Side,
) -> Bool {
  every at, path in paths {
    path.size == size
      and every depth, label in path { label == written_label(rows, shape, side, at, depth) }
  }
}

proof fn labels_are_meant(
  rows: [Row],
  shape: Shape,
  width: Int,
  row_labels: [List<Text>],
  column_labels: [List<Text>],
) {
  require rows.size > shape.heading_rows and width > shape.label_columns

  spec head = rows[..shape.heading_rows]
  spec body = rows[shape.heading_rows..]

  require every row in head + body { is_blank_from(row, width) }
  require any row in head + body {
    row.cells.get(width - 1) is some(cell) and not cell.is_empty()
  }

  require are_filled_in(row_labels, written_rows(body, shape.label_columns))
  require if width - shape.label_columns == 1 {
    column_labels.size == 1 and column_labels[0].is_empty()
  } else {
    are_filled_in(column_labels, written_columns(head, shape.label_columns, width))
  }

  spec is_lone = has_lone_column(rows, shape)
  claim is_lone == (width - shape.label_columns == 1)
    and column_labels.size == width - shape.label_columns
  claim are_labels_of(row_labels, shape.label_columns, rows, shape, :rows)
  claim are_labels_of(
    column_labels,
    if is_lone { 0 } else { shape.heading_rows },
    rows,
    shape,
    :columns,
  )

  filled_labels_are_meant(
    row_labels,
    written_rows(body, shape.label_columns),
    shape.label_columns,
    rows,
    shape,
    :rows,
  )
  if width - shape.label_columns > 1 {
    filled_labels_are_meant(
      column_labels,
      written_columns(head, shape.label_columns, width),
      shape.heading_rows,
      rows,
      shape,
      :columns,
    )
  }
}

proof fn filled_labels_are_meant(
  paths: [List<Text>],
  written: [List<Text>],
  size: Int,
  rows: [Row],
  shape: Shape,
  side: Side,
) {
  require are_filled_in(paths, written)
  claim if are_written_in(written, size, rows, shape, side) {
    are_labels_of(paths, size, rows, shape, side)
  } by {
    prove every at in 0..written.size {
      every depth in 0..size {
        filled_label(written, at, depth) == label_at(rows, shape, side, at, depth)
      }
    } by {
      filled_label_is_meant(written, size, rows, shape, side, at, depth)
    }
  }
}

proof fn filled_label_is_meant(
  written: [List<Text>],
  size: Int,
  rows: [Row],
  shape: Shape,
  side: Side,
  at: Int,
  depth: Int,
) {
  require are_written_in(written, size, rows, shape, side)
    and 0 <= at < written.size
    and 0 <= depth < size
  decreases (at, depth)
  claim filled_label(written, at, depth) == label_at(rows, shape, side, at, depth)

  if at > 0 {
    filled_label_is_meant(written, size, rows, shape, side, at - 1, depth)
    prove every outer in 0..depth {
      filled_label(written, at, outer) == label_at(rows, shape, side, at, outer)
        and filled_label(written, at - 1, outer) == label_at(rows, shape, side, at - 1, outer)
    } by {
      filled_label_is_meant(written, size, rows, shape, side, at, outer)
      filled_label_is_meant(written, size, rows, shape, side, at - 1, outer)
    }
  }
}

spec fn is_blank_from(row: Row, first: Int) -> Bool {
  every column, cell in row.cells { column < first or cell.is_empty() }
}

// Looking at a row's first `count` values finds them all, if the rest of it is blank.
proof fn blanks_add_no_places(rows: [Row], shape: Shape, row: Int, count: Int) {
  require 0 <= row < rows.size - shape.heading_rows and count >= 0
  require is_blank_from(rows[shape.heading_rows + row], shape.label_columns + count)
  claim filled_places(rows, shape, row + 1)
    == filled_places(rows, shape, row) + filled_in_row(rows, shape, row, count)

  own = row_size(rows, shape.heading_rows + row) - shape.label_columns
  least = max(min(own, count), 0)
  prove every end in least..=max(own, count) {
    filled_in_row(rows, shape, row, end) == filled_in_row(rows, shape, row, least)
  }
}
