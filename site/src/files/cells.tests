import ../helpers { quoted }
import ../texts { Dialect, SpreadsheetDialect }
import ./source { Shape, Source }
import ./warnings { warnings_for }

fn guessed_rows(text: Str) -> List<Row> { read_rows(text, guess_separator(text)) }

// What a cell may hold, and what it's read as.
table Piece  | written: Str | read: Str {
  word       | "Ely"        | "Ely"
  figure     | "1,5"        | "1,5"
  comma      | ","          | ","
  semicolon  | ";"          | ";"
  bar        | "|"          | "|"
  quote      | "\""         | "\""
  accented   | "é"          | "é"
  space      | " "          | " "
  tab        | "\t"         | " "
  new_line   | "\n"         | " "
  word_break | "\u{b}"      | " "
  next_line  | "\u{85}"     | " "
  line_end   | "\u{2028}"   | " "
  paragraph  | "\u{2029}"   | " "
  windows    | "\r\n"       | " "
}

// A spreadsheet only quotes a cell if it has to.
fn as_written(pieces: [Piece], separator: Dialect) -> Text {
  text = pieces.map(it => it.written).join("")
  needs_quotes = [separator.sign, "\"", "\n"].any(it => text.contains(it))
  if needs_quotes { "\"{text.replace("\"", "\"\"")}\"" } else { text }
}

fn as_read(pieces: [Piece]) -> Text { pieces.map(it => it.read).join("").words().list().join(" ") }

test "the cells that a spreadsheet writes are read back, with any run of spaces as one" (
  body: List<(List<Piece>, List<Piece>, List<Piece>)>,
  separator: SpreadsheetDialect,
  is_from_windows: Bool,
) {
  var lines: List<Text> = [["Region", "Men", "Women"].join(separator.sign)]
  var expected: List<List<Text>> = [["Region", "Men", "Women"]]
  for (label, men, women) in body {
    lines.push([label, men, women].map(it => as_written(it, separator)).join(separator.sign))
    cells = [label, men, women].map(as_read)
    if cells.any(it => not it.is_empty()) { expected.push(cells) }
  }

  text = if is_from_windows { "\u{feff}{lines.join("\r\n")}\r\n" } else { lines.join("\n") }
  expect guessed_rows(text).map(row => row.cells) == expected
}

test "commas in a cell of several lines don't pass for the separator" {
  rows = guessed_rows("Region\tMen\tWomen\nEly\t1,5\t\"2,5\n(0,1)\n(0,2)\"")
  expect rows.map(row => row.cells)
    == [["Region", "Men", "Women"], ["Ely", "1,5", "2,5 (0,1) (0,2)"]]
  expect guessed_rows("Region\tMen\tWomen\n1,5\t\t\"\r\n,\n,|\"")[1].cells == ["1,5", "", ", ,|"]
}

test "a soft hyphen before a number is a hyphen, since a browser and TeX would both hide it" {
  rows = guessed_rows("1900\u{ad}1910;\u{ad}12,5;(\u{ad},5);Land\u{ad}wirtschaft")
  expect rows[0].cells == ["1900-1910", "-12,5", "(-,5)", "Land\u{ad}wirtschaft"]
}

test "commas in the headings and labels don't cut the values at their decimal commas" {
  rows = guessed_rows("Town, county\tMen, 1900\tWomen, 1900\nEly, Cambs\t1,5\t2,5")
  expect rows[1].cells == ["Ely, Cambs", "1,5", "2,5"]
}

// What an author writes in a heading, a label or a value.
table Phrase | text: Str {
  word       | "Men"
  year       | "1900"
  place      | "Ely, Cambs"
  aged       | "Men, 15, single"
  decimal    | "1,5"
  decimals   | "1,5 (0,25)"
  interval   | "CI [low; high]"
  bounds     | "[0,1; 0,9]"
  chance     | "P(a|b)"
}

type Phrases = List<Phrase> where 1 <= it.size <= 4

test "a spreadsheet is split at its own separator, whatever punctuation its headings have" (
  corner: Phrase,
  headings: Phrases,
  body: List<Phrases>,
  separator: SpreadsheetDialect,
) {
  var rows: List<List<Text>> = [[Text(corner.text), "Total"] + headings.map(it => Text(it.text))]
  for row in body + [headings] {
    rows.push(List.filled_by(rows[0].size, at => Text(row[at % row.size].text)))
  }

  lines = rows.map(row => row.map(it => if it.contains(separator.sign) { quoted(it) } else { it }))
  text = lines.map(line => line.join(separator.sign)).join("\n")
  expect guessed_rows(text).map(row => row.cells) == rows
}

test "a label may begin with a quoted word" {
  expect guessed_rows("Trade\tMen\n\"Other\" trades\t1,5")[1].cells == ["\"Other\" trades", "1,5"]
}

test "wherever a paste has ditto marks, its cells are read as they were, or a warning is given" (
  body: List<(Bool, Bool, Bool)>,
) {
  var rows: List<List<Text>> = [["Town", "Men", "Women"], ["Ely", "1", "2"]]
  for at, (town, men, women) in body {
    rows.push(
      [(town, "Town {at}"), (men, "3"), (women, "4")].map(((is_ditto, cell)) => if is_ditto {
        Text("\"")
      } else {
        cell
      })
    )
  }

  text = rows.map(row => row.join("\t")).join("\n")
  source = Source { text, shape: Shape { heading_rows: 1, label_columns: 1 }, mark: :comma }
  received = source.read() catch _ { return }
  is_whole = guessed_rows(text).map(row => row.cells) == rows
  expect warnings_for(source, received.dataset).any(it => it.contains("ditto")) == not is_whole
}

// A quotation mark in a paste may be a ditto for all of a cell or for one word, or stand for
// inches.
table Dittoed | text: Str {
  plain       | "Rope"
  whole       | "\""
  leading     | "\" foreign"
  trailing    | "Barley \""
  inches      | "Pipe 5\""
}

test "whatever is beside its quotation marks, no line runs into the next unless it's named" (
  body: List<(Dittoed, Dittoed)>,
  separator: Separator,
) {
  sign = "{Char(separator.sign)}"
  lines = List.filled_by(body.size, at => [body[at].0.text, body[at].1.text, "1"].join(sign))
  text = (lines + ["Oats{sign}Kent{sign}2"]).join("\n")
  rows = read_rows(text, separator) catch csv.ParseError(_) { return }
  named = lines_with_dittos(text, separator)
  for at in 1..rows.size {
    (line, next) = (rows[at - 1].line, rows[at].line)
    expect next == line + 1 or named.has(line)
  }
}

type Quoted = List<Piece> where it.size <= 5

test "a quoted cell's own first line is named if it has the separator, and a line end or a space first" (
  body: List<(Quoted, Quoted)>,
  separator: SpreadsheetDialect,
) {
  var text = "", expected = Set<Int>()
  for (first, second) in body {
    row_line = text.bytes.count(it => it == '\n') + 1
    for at, pieces in [first, second] {
      written = pieces.map(it => it.written)
      has_line_end = pieces.any(it => it is :new_line | :windows)
      if written.join("").contains(separator.sign) and (has_line_end or pieces.first() == :space) {
        expected.add(text.bytes.count(it => it == '\n') + 1)
      }

      // Marks that are alone in their cells are named by their row.
      inner = written.filter(it => it != " ")
      edges = [inner.first(), inner.last()]
      if edges.all(it => it == separator.sign or it is some("\n" | "\r\n")) {
        expected.add(row_line)
      }

      text.add(quoted(written.join("")) + if at == 0 { separator.sign } else { "\n" })
    }
  }

  chosen = Separator.from_name(separator.name) else panic("each dialect has one")
  expect lines_with_dittos(text, chosen) == expected.keys().sorted()
}

test "a row may leave off its last cells, even if every row has as many commas" {
  sign = each("\t", ";")
  rows = guessed_rows("Town|f(x,y)|Men\nEly|1,5|2\nRye|2,5".replace("|", sign))
  expect rows[1..].map(row => row.cells) == [["Ely", "1,5", "2"], ["Rye", "2,5"]]
}

test "a chosen separator splits just at itself, whatever the cells hold and however short a row is" (
  body: List<List<List<Piece>>>,
  separator: Separator,
) {
  lines = body.map(row => row.map(pieces => {
    cell = pieces.map(it => it.written).join("")
    if cell.has(separator.sign) or cell.has('"') or cell.has('\n') { quoted(cell) } else { cell }
  }))

  text = lines.map(line => line.join("{Char(separator.sign)}")).join("\n")
  expect read_rows(text, separator).map(row => row.cells)
    == body.map(row => row.map(as_read)).filter(row => row.any(cell => not cell.is_empty()))
}
