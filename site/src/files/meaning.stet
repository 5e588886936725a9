// What the cells of an author's table say. Nothing here runs: source.stet is proved to agree with
// it.
import ../table/arrangement { Side }
import ../table/dataset { Dataset, Fact, Level }
import ../table/figure { DecimalMark, FourDigits }
import ../table/printing { left_half, right_half }
import ../table/tidying { curled }
import ./cells { Row }
import ./source { Shape }

// A cell of the body, counting from the first that can hold a value.
pub spec data Place { row: Int, column: Int }

// The headings and the labels have their quotes curled, and the values are just as they were typed.
pub spec fn has_curled_words(rows: [Row], typed: [Row], shape: Shape) -> Bool {
  rows.size == typed.size and every at, row in rows {
    row.cells.size == typed[at].cells.size and every column, cell in typed[at].cells {
      if at < shape.heading_rows or column < shape.label_columns {
        row.cells[column] == curled(cell)
      } else {
        row.cells[column] == cell
      }
    }
  }
}

// Each filled cell becomes one value, in the order of the text, and there are no others.
pub spec fn has_values_of(
  dataset: Dataset,
  rows: [Row],
  shape: Shape,
  mark: DecimalMark,
  four_digits: FourDigits,
) -> Bool {
  rows.size > shape.heading_rows
    and are_facts_of(
      dataset.facts,
      dataset.levels,
      filled_places(rows, shape, rows.size - shape.heading_rows),
      rows,
      shape,
      mark,
      four_digits,
    )
}

pub spec fn are_facts_of(
  facts: [Fact],
  levels: [Level],
  places: [Place],
  rows: [Row],
  shape: Shape,
  mark: DecimalMark,
  four_digits: FourDigits,
) -> Bool {
  facts.size == places.size and every at, fact in facts {
    is_fact_of(fact, levels, places[at], rows, shape, mark, four_digits)
  }
}

// A value has its own cell's figure, its own row's labels, and then its own column's headings.
pub spec fn is_fact_of(
  fact: Fact,
  levels: [Level],
  place: Place,
  rows: [Row],
  shape: Shape,
  mark: DecimalMark,
  four_digits: FourDigits,
) -> Bool {
  text = value_at(rows, shape, place.row, place.column)
  fact.figure.left == left_half(text, mark, four_digits)
    and fact.figure.right == right_half(text, mark, four_digits)
    and fact.labels.size
      == shape.label_columns + (if has_lone_column(rows, shape) { 0 } else { shape.heading_rows })
    and every level, position in fact.labels {
      levels.get(level) is some(it)
        and it.labels.get(position) is some(label)
        and label == label_of(rows, shape, place, level)
    }
}

pub spec fn label_of(rows: [Row], shape: Shape, place: Place, level: Int) -> [u8] {
  if level < shape.label_columns { return label_at(rows, shape, :rows, place.row, level) }
  label_at(rows, shape, :columns, place.column, level - shape.label_columns)
}

// A blank repeats the label before it, unless a label further out has changed. Then it's a dash.
pub spec fn label_at(rows: [Row], shape: Shape, side: Side, at: Int, depth: Int) -> [u8] {
  decreases (max(at, 0), max(depth, 0))

  own = written_label(rows, shape, side, at, depth)
  if not own.is_empty() { return own }
  repeats = at > 0 and every outer in 0..depth {
    label_at(rows, shape, side, at, outer) == label_at(rows, shape, side, at - 1, outer)
  }

  if repeats { label_at(rows, shape, side, at - 1, depth) } else { "–".bytes }
}

pub spec fn written_label(rows: [Row], shape: Shape, side: Side, at: Int, depth: Int) -> [u8] {
  match side {
    :rows => cell_at(rows, shape.heading_rows + at, depth)
    :columns => cell_at(rows, depth, shape.label_columns + at)
  }
}

// The headings over a lone column of values tell none apart, so they aren't labels.
pub spec fn has_lone_column(rows: [Row], shape: Shape) -> Bool {
  every row in rows {
    every column, cell in row.cells { column <= shape.label_columns or cell.is_empty() }
  }
}

// They're the heading over all the values, and other tables have none.
pub spec fn has_heading_of(dataset: Dataset, rows: [Row], shape: Shape) -> Bool {
  if not has_lone_column(rows, shape) { return dataset.heading is none }
  rows.size >= shape.heading_rows
    and is_joined_heading(dataset.heading, rows[..shape.heading_rows], shape.label_columns)
}

pub spec fn is_joined_heading(heading: Text?, head: [Row], column: Int) -> Bool {
  cells = head.map(row => row.cell(column)).filter(cell => not cell.is_empty())
  if cells.is_empty() {
    heading is none
  } else {
    heading is some(text) and text == cells.join(", ")
  }
}

pub spec fn has_no_repeats(labels: [Text]) -> Bool {
  every later in 0..labels.size {
    every earlier in 0..later { labels[earlier] != labels[later] }
  }
}

// The filled cells in the first `count` rows of the body.
pub spec fn filled_places(rows: [Row], shape: Shape, count: Int) -> [Place] {
  range_list(0, count).flat_map(
    row => filled_in_row(
      rows,
      shape,
      row,
      row_size(rows, shape.heading_rows + row) - shape.label_columns,
    )
  )
}

pub spec fn filled_in_row(rows: [Row], shape: Shape, row: Int, count: Int) -> [Place] {
  range_list(0, count)
    .filter(column => not value_at(rows, shape, row, column).is_empty())
    .map(column => Place { row, column })
}

pub spec fn value_at(rows: [Row], shape: Shape, row: Int, column: Int) -> [u8] {
  cell_at(rows, shape.heading_rows + row, shape.label_columns + column)
}

pub spec fn row_size(rows: [Row], row: Int) -> Int {
  if rows.get(row) is some(it) { it.cells.size } else { 0 }
}

pub spec fn cell_at(rows: [Row], row: Int, column: Int) -> [u8] {
  if rows.get(row) is some(it) and it.cells.get(column) is some(cell) { cell.bytes } else { [] }
}
