// Guesses how to read a text. The person sees what was guessed, and can correct it.
import csv
import unicode
import ../table/figure { DecimalMark, numbers_in }
import ./cells { Row, Separator, guess_separator, read_rows }
import ./source {
  HeadingRows, LabelColumns, Shape, Source, filled_width, labels_of_columns, labels_of_rows,
  most_levels,
}

// The separator gives the cells, and the shape says which are values. So what the person has chosen
// bears on the later guesses.
pub fn guess_source(
  text: Str,
  chosen_shape: Shape? = none,
  chosen_separator: Separator? = none,
) -> Source {
  separator = chosen_separator else guess_separator(text)

  // A text that can't be split gets the plainest guess, and reading it then says what's wrong.
  rows = read_rows(text, separator) catch csv.ParseError(_) { List<Row>() }

  // Labels are told apart as they'll be printed.
  shape = chosen_shape else guess_shape(rows.map(row => row.curled_up_to(row.cells.size)))
  usual_mark: DecimalMark = if separator == :comma { :point } else { :comma }
  Source { text, separator, shape, mark: evident_mark(values_in(rows, shape)) else usual_mark }
}

// A year looks just like a value. So this takes the fewest heading rows that tell the columns
// apart, and then the fewest label columns that tell the rows apart.
fn guess_shape(rows: [Row]) -> Shape {
  width = rows.map(filled_width).max() else 0
  if rows.size < 2 or width < 2 { return Shape { heading_rows: 1, label_columns: 1 } }
  most_columns = min(width - 1, most_levels)
  worded = count_worded_columns(rows[rows.size / 2..], most_columns)

  heading_rows = fewest(1, min(rows.size - 1, most_levels), count => {
    rows[..count].any(row => filled_width(row) == width)
      and are_distinct(labels_of_columns(rows[..count], worded, width))
  })

  body = rows[heading_rows..]
  label_columns = fewest(worded, most_columns, count => are_distinct(labels_of_rows(body, count)))
  Shape { heading_rows, label_columns }
}

// The least count in the range that's enough, or else the least of all.
fn fewest(least: Int, most: Int, is_enough: fn(Int) -> Bool) -> Int {
  for count in least..=most {
    if is_enough(count) { return count }
  }

  least
}

fn are_distinct(paths: [List<Text>]) -> Bool { Set.of(paths).size == paths.size }

// How many columns there are up to the last one that's mostly words. It's at least 1.
fn count_worded_columns(rows: [Row], most: Int) -> Int {
  for column in reverse 1..most {
    cells = rows.map(row => row.cell(column)).filter(cell => not cell.is_empty())
    if cells.count(is_word) * 2 > cells.size { return column + 1 }
  }

  1
}

fn is_word(cell: Str) -> Bool {
  cell.chars.next() is some(first) and unicode.is_letter(first)
}

// The cells of values, reading along each line.
pub fn values_in(rows: [Row], shape: Shape) -> List<Text> {
  rows[min(shape.heading_rows, rows.size)..].flat_map(
    row => row.cells[min(shape.label_columns, row.cells.size)..].list()
  )
}

pub fn evident_mark(values: [Text]) -> DecimalMark? {
  for value in values {
    if mark_in(value) is some(mark) { return mark }
  }

  none
}

// The mark of the first number that makes sense with just one. That isn't 1,234, which could have
// either, or 12.03.1901, which could have neither.
fn mark_in(value: Str) -> DecimalMark? {
  if is_word(value) { return none }
  for number in numbers_in(value) {
    if DecimalMark.all.filter(mark => mark.suits(number)) is [only] { return only }
  }

  none
}
