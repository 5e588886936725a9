import ../table/figure { DecimalMark }
import ../texts { Spelling }
import ./source { Shape }

test "two labels of a level are named just when they read alike and are typed differently" {
  (a, b) = (each(Spelling.all), each(Spelling.all))
  shape = Shape { heading_rows: 1, label_columns: 2 }
  rows = "Town;Sex;Souls\n{a.text};Men;1\n{b.text};Women;2"
  columns = ";;{a.text};{b.text}\nTown;Sex;Men;Women\nEly;All;1;2"
  for source in [
    Source { text: rows, shape, mark: :comma },
    Source { text: columns, shape: Shape { ..shape, heading_rows: 2 }, mark: :comma },
  ] {
    named = warnings_for(source, source.read().dataset).map(it => Text(it.cut_text(": ").1 else ""))
    expect named
      == List.filled(if a != b and a.reading == b.reading { 1 } else { 0 }, "{a.reading}.")
  }
}

table Piece | text: Str {
  zero      | "0"
  two       | "12"
  three     | "345"
  long      | "67890"
  point     | "."
  comma     | ","
  space     | " "
  fixed     | "\u{a0}"
  swiss     | "'"
  curly     | "’"
  hyphen    | "-"
  bracket   | " ("
  letter    | "c"
}

fn written(pieces: [Piece]) -> Text { pieces.map(it => it.text).join("").words().list().join(" ") }

// A list of these values, each of which is in brackets so that nothing is trimmed from it.
fn list_of(values: [List<Piece>], mark: DecimalMark) -> Source {
  lines = List.filled_by(values.size, at => "Row {at}\t[{written(values[at])}]")
  Source {
    text: "Row\tValue\n{lines.join("\n")}",
    separator: :tab,
    shape: Shape { heading_rows: 1, label_columns: 1 },
    mark,
  }
}

test "any value that's named as not suiting the mark is printed as it was typed, but for a minus" (
  value: List<Piece>,
  mark: DecimalMark,
) {
  source = list_of([value], mark)
  dataset = source.read().dataset
  if warnings_for(source, dataset).any(it => it.contains("don't suit")) {
    expect dataset.facts[0].figure.text().replace("−", "-") == "[{written(value)}]"
  }
}
