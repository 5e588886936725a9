// Splits pasted text or a CSV file into cells.
import csv
import unicode
import ../table/figure { starts_with_number }

pub data Row { line: Int, cells: List<Text> }

// A blank cell at the end of a row is often left out of a file.
pub fn Row.cell(self, column: Int) -> Str {
  if column < @cells.size { @cells[column] } else { "" }
}

// The rows that have something in them.
pub fn read_rows(text: Str) -> List<Row> fails csv.ParseError {
  separator = separator_of(text)
  repaired = csv.repair(text, separator, csv.Leniency { quotes: :allow_bare })
  var reader = csv.reader(repaired, separator), rows = List<Row>()
  while reader.next() {
    cells = reader.row.map(cell => tidied(cell))
    if cells.any(cell => not cell.is_empty()) { rows.push(Row { line: reader.line, cells }) }
  }

  rows
}

// A word processor has other ways to end a line, which would be printed as boxes.
const rare_line_ends: List<Text> = ["\u{b}", "\u{85}", "\u{2028}", "\u{2029}"]

// Text that's copied from a PDF may have this for a hyphen or a minus, and it would print as
// nothing.
const soft_hyphen = "\u{ad}"

fn tidied(cell: Str) -> Text {
  var text = Text(unicode.trim(cell))
  for line_end in rare_line_ends {
    if text.contains(line_end) { text = text.replace(line_end, " ") }
  }

  with_signs_shown(text.words().list().join(" "))
}

fn with_signs_shown(text: Str) -> Text {
  var shown = "", rest = text
  while rest.cut_text(soft_hyphen) is (before, some(after)) {
    shown.add(before)
    shown.add(if starts_with_number(after) { "-" } else { soft_hyphen })
    rest = after
  }

  shown + rest
}

// The usual guess can be misled by a cell of several lines, which it takes for rows when it tries
// the wrong separator. A spreadsheet that quotes such a cell also gives every row the same length.
pub fn separator_of(text: Str) -> csv.Separator {
  separators: List<csv.Separator> = ['\t', ';', ',']
  separators.first_where(it => has_cell_of_several_lines(text, it)) else csv.guess_separator(text)
}

fn has_cell_of_several_lines(text: Str, separator: csv.Separator) -> Bool {
  if not text.has('"') { return false }
  rows = csv.rows(text, separator) catch csv.ParseError(_) { return false }
  rows.all(row => row.size == rows[0].size and row.size > 1)
    and rows.any(row => row.any(cell => cell.has('\n')))
}
