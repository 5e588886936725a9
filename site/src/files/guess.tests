import ../helpers { in_lines }
import ../texts { SpreadsheetDialect }
import ./warnings { warnings_for }

fn shape_of(lines: [Text]) -> (Int, Int) {
  shape = guess_source(lines.join("\n")).shape
  (shape.heading_rows, shape.label_columns)
}

test "a list's labels are found, even where the last of them is a year" {
  expect shape_of(["Region,Sex,Value", "North,Men,1", "South,Men,2"]) == (1, 2)
  expect shape_of(["Region,Year,Value", "North,1900,1", "North,1910,2"]) == (1, 2)
}

test "spanning headings are found, even where the last of them are years" {
  expect shape_of([";Men;;Women;", "Region;1900;1910;1900;1910", "North;1;2;3;4"]) == (2, 1)
  expect shape_of([";;Men;", "Region;Year;Farm;Mill", "North;1900;1;2", ";1910;3;4"]) == (2, 2)
  expect shape_of(["Year;Men;Women", "1900;1;2", "1910;3;n.a.", "1920;3;4", "1930;5;6"]) == (1, 1)
}

test "a title above a list is passed over" {
  expect shape_of(["Workers in 1900", "Region;Workers", "North;1", "South;2"]) == (2, 1)
}

test "a value shows its decimal mark, unless it could be a thousand" {
  expect ["12,5", "0,125", "1234,567", "1.234,567", "1.234.567"].all(it => mark_in(it) == :comma)
  expect ["12.50*", "1,234.5", "-.125"].all(it => mark_in(it) == :point)
  expect ["1,234", "12", "..", "n.a.", "c.1900"].all(it => mark_in(it) is none)
}

test "a sign that only stands beside a number isn't part of it" {
  expect ["(c.5)", "10...20", "1.234.", "1,234, 5"].all(it => mark_in(it) is none)
}

test "the values decide the decimal mark, and otherwise the separator does" {
  expect guess_source("Region;Workers\nNorth;1.234\nSouth;2.5").mark == :point
  expect guess_source("Region;Workers\nNorth;1.234").mark == :comma
  expect guess_source("Region,Workers\nNorth,1.234").mark == :point
}

test "where no number settles the mark, it goes by the separator that was chosen" {
  text = in_lines("Town, county;Men, 1900 / Ely, Cambs;12")
  expect Separator.all.map(it => guess_source(text, chosen_separator: it).mark)
    == [:comma, :comma, :point, :comma]
}

fn mark_of(text: Str) -> DecimalMark { guess_source(in_lines(text)).mark }

test "each number in a cell is judged by itself" {
  expect mark_of("Term;OLS / Schooling;1.234 (0.021)") == :point
  expect mark_of("Term;OLS / Schooling;1,234 (0,021)") == :comma
  expect mark_of("Crop;Low;High / Rye;1.5-2.5;3.125 / Oats;0.5 [-1.2, -0.3];-") == :point
  expect mark_of("Crop;Yield / Rye;1.5–2.5") == :point
  expect mark_of("Region;Men / North;1.234 (5.678)") == :comma
  expect mark_of("Region;Counted;Men / North;12.03.1901;2.5") == :point
}

// Numbers as an author who uses points writes them, and whether they'd be nonsense with commas.
table Form | with_points: Str | does_settle: Bool {
  whole    | "1900"           | false
  tenths   | "2.5"            | true
  small    | "0.021"          | true
  bare     | ".125"           | true
  long     | "1234.567"       | true
  fine     | "1.2345"         | true
  grouped  | "1,234.5"        | true
  millions | "1,234,567"      | true
  spaced   | "1 234.567"      | true
  swiss    | "1'234.567"      | true
  thousand | "1,234"          | false
  three    | "12.488"         | false
  date     | "12.03.1901"     | false
  muddled  | "1,23.4"         | false
}

table Setting | before: Str | after: Str {
  plain       | ""          | " "
  starred     | ""          | "** "
  bracketed   | "("         | ")"
  negative    | "[-"        | "] "
  listed      | ""          | ", "
  range       | ""          | "–"
  stopped     | ""          | ". "
}

data Number { form: Form, mark: DecimalMark, setting: Setting }

fn Number.text(self) -> Text {
  signs = @form.with_points.replace(",", "_").replace(".", @mark.sign)
  @setting.before + signs.replace("_", @mark.thousands_sign) + @setting.after
}

data Entry { is_worded: Bool, numbers: List<Number> }

fn Entry.text(self) -> Text {
  (if @is_worded { "about " } else { "" }) + @numbers.map(it => it.text()).join("")
}

test "the first number that settles the mark decides, whatever shares its cell" (
  rows: List<(Entry, Entry)>,
  separator: SpreadsheetDialect,
) {
  var lines: List<List<Text>> = [["Term", "Model 1.5", "Model 2,5"]]
  for at, (left, right) in rows { lines.push(["Term {at}.5", left.text(), right.text()]) }
  text = lines.map(line => line.map(cell => "\"{cell}\"").join(separator.sign)).join("\n")

  entries = rows.flat_map(((left, right)) => [left, right]).filter(it => not it.is_worded)
  settling = entries.flat_map(it => it.numbers).first_where(it => it.form.does_settle)
  shape = Shape { heading_rows: 1, label_columns: 1 }
  expect guess_source(text, shape).mark == (settling?.mark else separator.usual_mark)
}

test "a mark that no number settles is called a guess, with the first value that hangs on it" (
  rows: List<(Entry, Entry)>,
  mark: DecimalMark,
) {
  entries = rows.flat_map(((left, right)) => [left, right])
  lines = List.filled_by(rows.size, at => "Term {at}.5\t{rows[at].0.text()}\t{rows[at].1.text()}")
  text = (["Term\tModel 1.5\tModel 2,5", "Cases\t12\t1900"] + lines).join("\n")
  shape = Shape { heading_rows: 1, label_columns: 1 }
  source = Source { text, separator: :tab, shape, mark }
  [commas, points] = [DecimalMark.comma, :point].map(
    it => Source { ..source, mark: it }.read().dataset.facts.map(fact => fact.figure.text())
  ) else panic("there are two")
  is_settled =
    entries.any(it => not it.is_worded and it.numbers.any(number => number.form.does_settle))
  notices = warnings_for(source, source.read().dataset).filter(it => it.contains("a guess"))
  if is_settled or commas == points {
    expect notices == []
  } else {
    first = commas.common_prefix(points).size
    expect notices is [notice]
      and notice.ends_with(
        "is set as {commas[first]} with the comma, and as {points[first]} with the point."
      )
  }
}

test "there's a guess for any text" (
  text: Text,
  chosen_shape: Shape?,
  chosen_separator: Separator?,
) {
  expect guess_source(text, chosen_shape, chosen_separator).text == text
}
