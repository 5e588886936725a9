import ./source { Shape }

// A reader would take each of these for its `reading`.
table Spelling | text: Str                    | reading: Str {
  plain        | "Saint Rémy"                 | "Saint Rémy"
  fixed        | "Saint\u{a0}Rémy"            | "Saint Rémy"
  narrow       | "Saint\u{202f}Rémy"          | "Saint Rémy"
  doubled      | "Saint \u{a0}Rémy"           | "Saint Rémy"
  decomposed   | "Saint Re\u{301}my"          | "Saint Rémy"
  hyphenable   | "Saint Ré\u{ad}my"           | "Saint Rémy"
  marked       | "\u{200e}Saint Rémy\u{200b}" | "Saint Rémy"
  unaccented   | "Saint Remy"                 | "Saint Remy"
  closed       | "SaintRémy"                  | "SaintRémy"
  squared      | "m²"                         | "m²"
  second       | "m2"                         | "m2"
}

test "two labels of a level are named just when they read alike and are typed differently" {
  (a, b) = (each(Spelling.all), each(Spelling.all))
  shape = Shape { heading_rows: 1, label_columns: 2 }
  rows = "Town;Sex;Souls\n{a.text};Men;1\n{b.text};Women;2"
  columns = ";;{a.text};{b.text}\nTown;Sex;Men;Women\nEly;All;1;2"
  for source in [
    Source { text: rows, shape, mark: :comma },
    Source { text: columns, shape: Shape { ..shape, heading_rows: 2 }, mark: :comma },
  ] {
    named = warnings_for(source, source.read().dataset).map(it => Text(it.cut_text(": ").1 else ""))
    expect named
      == List.filled(if a != b and a.reading == b.reading { 1 } else { 0 }, "{a.reading}.")
  }
}
