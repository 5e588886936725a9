// Splits pasted text or a CSV file into cells.
import csv
import unicode

pub data Row { line: Int, cells: List<Text> }

// A blank cell at the end of a row is often left out of a file.
pub fn Row.cell(self, column: Int) -> Str {
  if column < @cells.size { @cells[column] } else { "" }
}

// The rows that have something in them.
pub fn read_rows(text: Str) -> List<Row> fails csv.ParseError {
  separator = csv.guess_separator(text)
  repaired = csv.repair(text, separator, csv.Leniency { quotes: :allow_bare })
  var reader = csv.reader(repaired, separator), rows = List<Row>()
  while reader.next() {
    cells = reader.row.map(cell => unicode.trim(cell).words().list().join(" "))
    if cells.any(cell => not cell.is_empty()) { rows.push(Row { line: reader.line, cells }) }
  }

  rows
}
