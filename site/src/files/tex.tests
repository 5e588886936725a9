// A model of what TeX prints for the LaTeX that's written here. It knows nothing of latex.stet, and
// wherever engines or fonts differ, it takes the one that loses most.

// Glue is dropped from the end of a cell. Anything that's `solid` stops that, and stops a ligature.
type Node = glyph(Char) | glue(Char) | solid

table symbol(command: Str) -> Char? {
  "textbackslash"   => '\\'
  "textasciitilde"  => '~'
  "textasciicircum" => '^'
  "textasciigrave"  => '`'
  "textquotesingle" => '\''
  "textquotedbl"    => '"'
  "textless"        => '<'
  "textgreater"     => '>'
  "textbar"         => '|'
  "textminus"       => '−'
  "leq"             => '≤'
  "geq"             => '≥'
  else              => none
}

// What a font has in the place of a character that's typed as it is.
table as_typed(character: Char) -> Char {
  '\'' => '’'
  '`'  => '‘'
  '"'  => '”'
  '<'  => '¡'
  '>'  => '¿'
  '|'  => '—'
  else => character
}

table ligature(first: Char, second: Char) -> Char? {
  '-' | '-' => '–'
  '–' | '-' => '—'
  '‘' | '‘' => '“'
  '’' | '’' => '”'
  ',' | ',' => '„'
  '!' | '‘' => '¡'
  '?' | '‘' => '¿'
  _   | _   => none
}

// The characters that are printed for a cell or a paragraph, with a space between its lines.
pub fn typeset(latex: Str) -> Text {
  var nodes = List<Node>(), rest = latex.trim(), is_math = false
  while rest.chars.next() is some(character) {
    rest = rest["{character}".size..]
    match character {
      '\\' => rest = run_command(rest, edit nodes)
      '{' | '}' => {}
      '$' => is_math = not is_math
      '%' => rest = ""
      '&' | '#' | '_' | '^' => panic("TeX would stop at {character}")
      '~' => nodes.push(:glue('\u{a0}'))
      ' ' => {
        nodes.push(:glue(' '))
        rest = rest.trim_start()
      }
      else => {
        expect not is_math
        add_glyph(as_typed(character), edit nodes)
      }
    }
  }

  expect not is_math
  while nodes.last() is some(:glue(_)) { _ = nodes.pop() }
  var printed = ""
  for node in nodes {
    if node is :glyph(character) | :glue(character) { printed.push_char(character) }
  }

  printed
}

fn add_glyph(character: Char, edit nodes: List<Node>) {
  if nodes.last() is some(:glyph(last)) and ligature(last, character) is some(both) {
    nodes[nodes.size - 1] = :glyph(both)
  } else {
    nodes.push(:glyph(character))
  }
}

// Runs the command whose name begins this text, and returns what follows it.
fn run_command(text: Str, edit nodes: List<Node>) -> Str {
  size = text.bytes.find_where(byte => byte is not 'a'..='z' | 'A'..='Z') else text.size
  if size == 0 {
    match text[0] {
      ',' => nodes.push(:glyph('\u{202f}'))
      '&' | '%' | '$' | '#' | '_' | '{' | '}' => nodes.push(:glyph(Char(text[0])))
      '\\' if text.get(1) is not some('[' | '*') => nodes.push(:glue(' '))
      else => panic("TeX would misread {text}")
    }

    return text[1..]
  }

  (name, rest) = (text[..size], text[size..].trim_start())
  match name {
    "textbf" | "textit" | "centerline" | "smash" => {}
    "mbox" | "strut" => nodes.push(:solid)
    "makebox" => return after(rest, `[l]`)
    "hspace" | "end" => return after(rest, `}`)
    "begin" => return after(after(rest, `@{}`), `@{}}`)
    else => nodes.push(:glyph(symbol(name) else panic("TeX doesn't know {name}")))
  }

  rest
}

fn after(text: Str, end: Str) -> Str { text.cut_text(end).1 else panic("{text} has no {end}") }

// A cell of a tabular, which covers the columns from `first` up to `end`.
pub data Cell { first: Int, end: Int, indent: F64, text: Text }

// `left` is how many ems its left edge is before the middle of the page.
pub data Tabular { left: F64, head: List<List<Cell>>, body: List<List<Cell>> }

pub data Float { caption: List<Text>, tabulars: List<Tabular>, note: Text }

pub fn Float.only(self) -> Tabular {
  [only] = @tabulars else panic("there should be one tabular")
  only
}

// LaTeX stops if more floats than this are waiting, and only a new page lets them out.
const most_floats_held = 52

pub fn floats_in(latex: Str) -> List<Float> {
  for run in latex.split_text(`\clearpage`) {
    expect run.lines().count(line => line == `\begin{table}[p]`) <= most_floats_held
  }

  latex.split_text(`\begin{table}[p]`)[1..].map(float => {
    lines = after(float, `\centering`).lines()[1..].filter(line => not is_spacing(line))
    top = lines.find_where(begins_tabular) else panic("there's no tabular")
    var tabulars = List<Tabular>(), rest = lines[top..place_of(lines, `\end{table}`)].list()
    while rest.first() is some(line) and begins_tabular(line) {
      tabulars.push(take_tabular(edit rest))
    }

    Float { caption: lines[..top].map(typeset), tabulars, note: rest.map(typeset).join(" ") }
  })
}

fn begins_tabular(line: Str) -> Bool {
  line.starts_with(`\begin{tabular}`) or line.starts_with(`\makebox[`)
}

// A tabular is centered by its own width, unless it's at the left of a box.
fn take_tabular(edit lines: List<Str>) -> Tabular {
  box = lines[0].strip_prefix(`\makebox[`).map(it => number_before(it, `em][l]{%`))
  if box is not none { lines.remove(0) }
  columns = lines[0].split_text("w").list()[1..].map(it => number_before(after(it, `}{`), "em"))

  // Each pair of columns has a gutter before it, unless the stub has no width.
  gutters = columns.size / 2 - if columns[0] == 0.0 { 1 } else { 0 }
  width = columns.sum() + 0.8 * F64(gutters)
  (middle, end) = (place_of(lines, `\midrule`), place_of(lines, `\end{tabular}`))
  tabular = Tabular {
    left: (box else width) / 2.0,
    head: rows_in(lines[..middle]),
    body: rows_in(lines[middle..end]),
  }

  lines.remove_range(0, end + 1)
  if box is some(room) {
    expect lines[0] == `}` and width < room + 0.0005
    lines.remove(0)
  }

  tabular
}

fn number_before(text: Str, end: Str) -> F64 {
  text.cut_text(end).0.to_float() else panic("{text} has no length")
}

// These lines print nothing. What they do is in tex_depth.tests.
fn is_spacing(line: Str) -> Bool {
  [`\renewcommand`, `\setlength`, `\vspace`, `\par\vspace`].any(it => line.starts_with(it))
}

fn place_of(lines: [Str], line: Str) -> Int { lines.find(line) else panic("there's no {line}") }

fn rows_in(lines: [Str]) -> List<List<Cell>> {
  lines.filter_map(line => line.strip_suffix(` \\`)).map(row => {
    // These would be taken for options of the command that ends the line before.
    expect row.trim().get(0) is not some('[' | '*')

    var cells = List<Cell>()
    for written in row.split_text(" & ") {
      var text = written, columns = 1
      if text.strip_prefix(`\multicolumn{`) is some(arguments) {
        columns = arguments.cut('}').0.to_int() else panic("it should be a number")
        alignment =
          [`{c}`, `{c@{}}`, `{@{}l@{}}`].first_where(it => after(arguments, `}`).starts_with(it))
        text = after(arguments, alignment else panic("{arguments} has no alignment"))
      }

      indent = text.cut_text(`\hspace*{`).1?.cut_text("em").0.to_float() else 0.0
      first = cells.last()?.end else 0
      cells.push(Cell { first, end: first + columns, indent, text: typeset(text) })
    }

    cells
  })
}

test "the model loses what TeX is known to" {
  expect typeset(` 1--2, 5'' \textless{}3~ `) == "1–2, 5” <3" and typeset(`5% off`) == "5"
  expect typeset(`{} (3) \mbox{}`) == " (3) " and typeset(`\textminus 1\,000`) == "−1\u{202f}000"
}
