// What the tests draw their texts from. These tables are the tests' own, so that a slip in the
// code's can't pass unseen.
import ./table/figure { DecimalMark }

// How a text parts its cells, and its mark if no number settles that.
pub table Dialect | sign: Str | usual_mark: DecimalMark {
  comma           | ","       | :point
  semicolon       | ";"       | :comma
  tab             | "\t"      | :comma
  bar             | "|"       | :comma
}

// A spreadsheet writes one of these. The bar is only guessed if none of them suits.
pub type SpreadsheetDialect = Dialect where it != :bar

// A reader would take each of these for its `reading`.
pub table Spelling | text: Str                 | reading: Str {
  plain            | "St Rémy"                 | "St Rémy"
  fixed            | "St\u{a0}Rémy"            | "St Rémy"
  narrow           | "St\u{202f}Rémy"          | "St Rémy"
  doubled          | "St \u{a0}Rémy"           | "St Rémy"
  decomposed       | "St Re\u{301}my"          | "St Rémy"
  hyphenable       | "St Ré\u{ad}my"           | "St Rémy"
  marked           | "\u{200e}St Rémy\u{200b}" | "St Rémy"
  mixed            | "\u{200e}St Ré\u{ad}my"   | "St Rémy"
  unaccented       | "St Remy"                 | "St Remy"
  thin             | "St\u{2009}Remy"          | "St Remy"
  closed           | "StRémy"                  | "StRémy"
  squared          | "m²"                      | "m²"
  second           | "m2"                      | "m2"
  other            | "Ely"                     | "Ely"
  unseen           | "\u{200b} \u{2060}"       | ""
}

// What may be typed or pasted in a label, or in words that are read as one.
pub table Scrap | text: Str {
  word          | "Ely"
  year          | "1900"
  space         | " "
  fixed         | "\u{a0}"
  soft          | "\u{ad}"
  tab           | "\t"
  new_line      | "\n"
  word_break    | "\u{b}"
  next_line     | "\u{85}"
  line_end      | "\u{2028}"
  single        | "'"
  double        | "\""
  bracket       | "("
}
