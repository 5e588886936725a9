// Splits pasted text or a CSV file into cells.
import csv
import unicode
import ../table/figure { is_gap, starts_with_number }
import ../table/tidying { curled, tidied }

pub table Separator | sign: csv.Separator {
  tab               | '\t'
  semicolon         | ';'
  comma             | ','
  bar               | '|'
}

pub data Row { line: Int, cells: List<Text> }

// A blank cell at the end of a row is often left out of a file.
pub fn Row.cell(self, column: Int) -> Str {
  if column < @cells.size { @cells[column] } else { "" }
}

// The row with the quotes curled in its cells before `end`.
pub fn Row.curled_up_to(self, end: Int) -> Row {
  cells = List.filled_by(@cells.size, at => if at < end { curled(@cells[at]) } else { @cells[at] })
  Row { line: @line, cells }
}

// The rows that have something in them.
pub fn read_rows(text: Str, separator: Separator) -> List<Row> fails csv.ParseError {
  strict = repaired(text, separator)
  var reader = csv.reader(strict, separator.sign), rows = List<Row>()
  while reader.next() {
    cells = reader.row.map(cell => tidied(cell))
    if cells.any(cell => not cell.is_empty()) { rows.push(Row { line: reader.line, cells }) }
  }

  rows
}

// Two ditto marks look just like the quotes round a cell. These are the lines where such a cell may
// begin, or its row if both marks were alone.
pub fn lines_with_dittos(text: Str, separator: Separator) -> List<Int> fails csv.ParseError {
  if not text.has('"') { return [] }
  strict = repaired(text, separator)
  var reader = csv.reader(strict, separator.sign), lines = Set<Int>()
  while reader.next() {
    if reader.row.any(cell => has_cut_edges(cell, separator)) { lines.add(reader.line) }
    var line: Int = reader.line
    for cell in reader.row {
      if may_be_several(cell, separator) { lines.add(line) }
      line += cell.bytes.count(it => it == '\n')
    }
  }

  lines.keys()
}

// A mark that stands for a cell's first word has a space after it.
fn may_be_several(cell: Str, separator: Separator) -> Bool {
  cell.has(separator.sign)
    and (cell.has('\n') or cell.has('\r') or (cell.chars.next() is some(first) and is_gap(first)))
}

// Marks that are alone in their cells have a separator or a line end next to them.
fn has_cut_edges(cell: Str, separator: Separator) -> Bool {
  inside = unicode.trim_where(cell, it => it == ' ').bytes
  not inside.is_empty()
    and [inside[0], inside[inside.size - 1]].all(it => it == separator.sign or it is '\r' | '\n')
}

// The usual guess favors whatever makes most cells, so it can be misled by punctuation in the
// headings, or by a cell of several lines. A tab or a semicolon is less likely to be punctuation
// than a comma is.
pub fn guess_separator(text: Str) -> Separator {
  if [Separator.tab, :semicolon, :comma].first_where(it => is_parted_by(text, it)) is some(found) {
    return found
  }

  sign = csv.guess_separator(text)
  Separator.all.first_where(it => it.sign == sign) else panic("it guesses one of these four")
}

// A row may leave off its last cells, but can't have more than the headings.
fn is_parted_by(text: Str, separator: Separator) -> Bool {
  rows = csv.rows(repaired(text, separator), separator.sign) catch csv.ParseError(_) {
    return false
  }

  head = rows.first() else return false
  if not rows.all(row => 2 <= row.size <= head.size) { return false }
  for at in 1..head.size {
    if not may_be_punctuation(head[at - 1], head[at]) { return true }
  }

  rows.any(row => row.any(cell => cell.has('\n')))
}

// Whether the sign between two texts may be part of a cell, as in "Men, 1900" and "1,5".
fn may_be_punctuation(before: Str, after: Str) -> Bool {
  after.starts_with(" ") or (before.bytes.last() is some('0'..='9') and starts_with_number(after))
}

fn repaired(text: Str, separator: Separator) -> Text {
  csv.repair(text, separator.sign, csv.Leniency { quotes: :allow_stray })
}
