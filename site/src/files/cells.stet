// Splits pasted text or a CSV file into cells.
import csv
import unicode

pub data Row { line: Int, cells: List<Text> }

// A blank cell at the end of a row is often left out of a file.
pub fn Row.cell(self, column: Int) -> Str {
  if column < @cells.size { @cells[column] } else { "" }
}

// The rows that have something in them.
pub fn read_rows(text: Str) -> List<Row> fails csv.ParseError {
  separator = separator_of(text)
  repaired = csv.repair(text, separator, csv.Leniency { quotes: :allow_bare })
  var reader = csv.reader(repaired, separator), rows = List<Row>()
  while reader.next() {
    cells = reader.row.map(cell => unicode.trim(cell).words().list().join(" "))
    if cells.any(cell => not cell.is_empty()) { rows.push(Row { line: reader.line, cells }) }
  }

  rows
}

// The usual guess can be misled by a cell of several lines, which it takes for rows when it tries
// the wrong separator. A spreadsheet that quotes such a cell also gives every row the same length.
pub fn separator_of(text: Str) -> csv.Separator {
  separators: List<csv.Separator> = ['\t', ';', ',']
  separators.first_where(it => has_cell_of_several_lines(text, it)) else csv.guess_separator(text)
}

fn has_cell_of_several_lines(text: Str, separator: csv.Separator) -> Bool {
  if not text.has('"') { return false }
  rows = csv.rows(text, separator) catch csv.ParseError(_) { return false }
  rows.all(row => row.size == rows[0].size and row.size > 1)
    and rows.any(row => row.any(cell => cell.has('\n')))
}
