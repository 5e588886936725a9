// Writes a layout as LaTeX, with a float for each page and the same widths, depths and line
// breaks.
import ../setting/book { Book }
import ../setting/compose { closing_weight }
import ../setting/frame { ColumnHeading, Frame, continued, indent, stub_style }
import ../setting/layout {
  Layout, between_parts, clearance, head_height, leading, space_above, tier_height,
}
import ../setting/metrics { Style }
import ../setting/sheet { Weight }
import ../setting/stack { Portion }
import ../setting/widths { gutter }
import ../table/dataset { Dataset }
import ../table/spans { Span }
import ../table/stub { Line, figures_depth, is_continued, page_lines }

const preamble =
  `% Needs \usepackage{array,booktabs,rotating}, and Times, as from \usepackage{newtxtext}.`

// XeTeX and LuaTeX would otherwise leave out a character that the font lacks, and only log it.
const stop_at_lost_characters = `\tracinglostchars=3\relax`

// This prints nothing, but TeX can't join the characters on each side of it, or drop a space before
// it.
const empty_box = `\mbox{}`

// LaTeX can hold 52 floats that are waiting for a page, and the book may have some of its own.
const most_floats_in_a_row = 30

// The page's rules take no room, so TeX's have to come out of the clearance above them.
const above_a_rule = clearance - Weight.heavy.thickness

// Each of these adds to a float's depth, so none is left to the book.
const vertical_lengths: List<(Str, Int)> = [
  (`\parskip`, 0),
  (`\extrarowheight`, 0),
  (`\heavyrulewidth`, Weight.heavy.thickness),
  (`\lightrulewidth`, Weight.light.thickness),
  (`\cmidrulewidth`, Weight.hair.thickness),
  (`\abovetopsep`, above_a_rule),
  (`\aboverulesep`, above_a_rule),
  (`\belowrulesep`, clearance),
  (`\belowbottomsep`, 0),
]

pub fn to_latex(dataset: Dataset, layout: Layout, book: Book) -> Text {
  float = if book.is_turned { "sidewaystable" } else { "table" }
  type_size = command("fontsize", [
    thousandths(book.type_size * 500),
    thousandths(book.type_size * leading / 2),
  ])
  var lines: List<Text> = [preamble]
  for at, page in layout.pages {
    if at > 0 and at % most_floats_in_a_row == 0 { lines.append(["", `\clearpage`]) }
    lines.append(["", command("begin", [float]) + "[p]"])
    lines.push(
      `\centering\linespread{1}`
        + type_size
        + `\selectfont`
        + command("setlength", [`\tabcolsep`, ems(gutter / 2)])
        + stop_at_lost_characters
    )
    lines.append(vertical_settings())
    lines.append(caption(layout, page).map(line => centered(line)))
    lines.push(command("vspace", [ems(clearance)]))
    lines.append(tabulars(dataset, layout, page))
    lines.append(note(layout, page))
    lines.push(command("end", [float]))
  }

  lines.join("\n") + "\n"
}

// With no glue between lines, each is just as deep as its strut.
fn vertical_settings() -> List<Text> {
  lengths = vertical_lengths.map(((name, length)) => command("setlength", [name, ems(length)]))
  [Text(`\renewcommand{\arraystretch}{1}\offinterlineskip`)]
    + lengths.chunks(3).map(it => it.join(""))
}

fn caption(layout: Layout, page: Span) -> List<Text> {
  var lines = layout.number.map(line => styled(line, :bold))
  if page.first == 0 {
    lines.append(layout.title.map(line => escaped(line)))
  } else if edit lines.last() is some(last) {
    last.add(" {styled(continued, :italic)}")
  } else {
    lines.push(styled(continued, :italic))
  }

  if lines.is_empty() { [""] } else { lines }
}

// A paragraph could take more lines in the book than on the screen, so each line is a box.
fn centered(line: Str) -> Text { command("centerline", [`\strut ` + line]) }

// Parts that share a page are each in a box as wide as the widest, so that they start at one edge.
fn tabulars(dataset: Dataset, layout: Layout, page: Span) -> List<Text> {
  portions = layout.stack.portions(page)
  if portions is [only] { return tabular(dataset, layout, only) }
  box = flush_left_box(layout.stack.width_on(page))
  var lines = List<Text>()
  for at, portion in portions {
    // A tabular's first rule brings its own clearance.
    if at > 0 { lines.push(space_below(between_parts - clearance)) }
    lines.push(box + `{%`)
    lines.append(tabular(dataset, layout, portion))
    lines.push(`}`)
  }

  lines
}

fn flush_left_box(width: Int) -> Text { `\makebox` + "[{ems(width)}][l]" }

// Ends the paragraph that a tabular is in.
fn space_below(depth: Int) -> Text { `\par` + command("vspace", [ems(depth)]) }

fn tabular(dataset: Dataset, layout: Layout, portion: Portion) -> List<Text> {
  frame = layout.stack.parts[portion.part].frame
  var lines: List<Text> = [command("begin", ["tabular", column_types(frame)]), `\toprule`]
  lines.append(head(frame))
  lines.push(`\midrule`)
  lines.append(body(frame, portion.rows, figure_halves(dataset, layout, portion)))
  lines.append([
    `\bottomrule` + "[{ems(closing_weight(layout, portion).thickness)}]",
    `\end{tabular}`,
  ])
  lines
}

// Each column of figures is two of LaTeX's, which meet at the comma.
fn column_types(frame: Frame) -> Text {
  stub = if frame.columns_start == 0 {
    `w{l}{0em}@{}`
  } else {
    sized("l", frame.columns_start - gutter)
  }

  pairs = frame.columns.map(
    it => sized("r", it.comma - it.left) + `@{}` + sized("l", it.right - it.comma)
  )
  `@{}` + stub + pairs.join("") + `@{}`
}

fn sized(alignment: Str, width: Int) -> Text { "w" + braced(alignment) + braced(ems(width)) }

fn head(frame: Frame) -> List<Text> {
  var stub_head = stacked(frame.stub_head.map(line => escaped(line)), "l")
  if frame.tiers.is_empty() { return [row([stub_head])] }

  // The stub's head rises beside all the tiers, and only needs room for what's higher than they
  // are.
  if frame.stub_head.size > 1 { stub_head = smashed(stub_head) }
  excess = head_height(frame) - frame.tiers.sum(tier_height)
  var lines = List<Text>()
  if excess > 0 { lines.push(command("noalign", [`\vskip ` + ems(excess)])) }
  for depth, tier in frame.tiers {
    is_innermost = depth + 1 == frame.tiers.size
    cells = tier.map(heading => {
      alignment = if heading.span.end == frame.columns.size { `c@{}` } else { "c" }
      command("multicolumn", [
        "{2 * heading.span.size()}",
        alignment,
        stacked(heading_lines(heading), "c"),
      ])
    })

    corner: Text = if is_innermost { stub_head } else { "" }
    lines.push(row([corner] + cells))
    if not is_innermost {
      lines.push(tier.map(heading => rule_under(heading.span)).join(""))
    }
  }

  lines
}

fn heading_lines(heading: ColumnHeading) -> List<Text> {
  var lines = heading.lines.map(line => escaped(line))
  if heading.is_continued {
    last = lines.size - 1
    lines[last] = escaped(heading.lines[last].trim_suffix(continued)) + styled(continued, :italic)
  }

  lines
}

// LaTeX counts columns from 1, and the stub is the first.
fn rule_under(span: Span) -> Text {
  `\cmidrule(lr)` + braced("{2 * span.first + 2}-{2 * span.end + 1}")
}

fn body(frame: Frame, rows: Span, halves: [List<Text>]) -> List<Text> {
  stub = page_lines(frame.grid.rows, rows)
  var lines = List<Text>()
  for at, line in stub {
    if at > 0 and stub[at - 1].row < line.row and space_above(frame, line) > 0 {
      lines.push(`\addlinespace` + "[{ems(space_above(frame, line))}]")
    }

    var labels = stub_cells(frame, line)
    if line.depth == figures_depth(frame.grid.rows) {
      last = labels.pop() else ""
      lines.append(labels.map(label => row([label])))
      lines.push(row([last] + halves[line.row - rows.first]))
    } else {
      width = "{2 * frame.columns.size + 1}"
      lines.append(labels.map(label => row([command("multicolumn", [width, `@{}l@{}`, label])])))
    }
  }

  lines
}

// For each row of the portion, the two halves of each of its figures.
fn figure_halves(dataset: Dataset, layout: Layout, portion: Portion) -> List<List<Text>> {
  part = layout.stack.parts[portion.part]
  first = layout.stack.first_row_of(portion)
  var rows = List.filled(portion.rows.size(), List.filled(2 * part.frame.columns.size, Text("")))
  for fact in layout.facts_on(Span { first, end: first + rows.size }) {
    (cell, figure) = (layout.stack.cells[fact], dataset.facts[fact].figure)
    rows[cell.row - first][2 * cell.column] = figure_half(figure.left)
    rows[cell.row - first][2 * cell.column + 1] = figure_half(figure.right)
  }

  rows
}

// A figure may be cut beside a space, as "12 (3)" is, and TeX drops one at either end of a cell.
fn figure_half(text: Str) -> Text {
  before = if text.starts_with(" ") { `{}` } else { "" }
  after = if text.ends_with(" ") or text.ends_with("\u{a0}") { empty_box } else { "" }
  before + escaped(text) + after
}

// Each begins with its indent, even one of nothing, so that a label such as "[1]" can't be taken
// for an option of the line before.
fn stub_cells(frame: Frame, line: Line) -> List<Text> {
  labels = frame.label_lines(line)
  var cells = List.filled_by(labels.size, at => {
    space = command("hspace*", [ems((line.depth + min(at, 1)) * indent)])
    space + styled(labels[at], stub_style(frame.grid.rows, line.depth))
  })

  if is_continued(frame.grid.rows, line) {
    cells[cells.size - 1].add(" {styled(continued, :italic)}")
  }

  cells
}

fn note(layout: Layout, page: Span) -> List<Text> {
  if page.end < layout.stack.rows.size() or layout.note.is_empty() { return [] }
  box = flush_left_box(layout.note_width)
  [space_below(clearance)] + layout.note.map(line => centered(box + braced(escaped(line))))
}

fn stacked(lines: [Text], alignment: Str) -> Text {
  cells = lines.map(line => braced(line))
  if cells.size == 1 { return cells[0] }
  `\begin{tabular}[b]` + braced(`@{}` + alignment + `@{}`) + cells.join(`\\`) + `\end{tabular}`
}

// TeX prints this, but gives it no height or depth.
fn smashed(text: Str) -> Text { command("smash", [text]) }

fn row(cells: [Text]) -> Text { cells.join(" & ") + ` \\` }

fn styled(text: Str, style: Style) -> Text {
  match style {
    :roman => escaped(text)
    :italic => command("textit", [escaped(text)])
    :bold => command("textbf", [escaped(text)])
  }
}

fn command(name: Str, arguments: [Text]) -> Text {
  `\` + name + arguments.map(it => braced(it)).join("")
}

fn braced(text: Str) -> Text { `{` + text + `}` }

fn ems(length: Int) -> Text { "{thousandths(length)}em" }

fn thousandths(number: Int) -> Text {
  "{number / 1000}.{(number % 1000).zero_pad(3)}".trim_end_chars("0").trim_end_chars(".")
}

fn escaped(text: Str) -> Text {
  var safe = "", previous = ' '
  for character in text.chars {
    if is_ligature(previous, character) { safe.add(empty_box) }
    previous = character
    safe.add(match character {
      '&' | '%' | '$' | '#' | '_' | '{' | '}' => `\` + "{character}"
      '\\' => `\textbackslash{}`
      '~' => `\textasciitilde{}`
      '^' => `\textasciicircum{}`
      '<' => `\textless{}`
      '>' => `\textgreater{}`
      '|' => `\textbar{}`
      '\'' => `\textquotesingle{}`
      '"' => `\textquotedbl{}`
      '`' => `\textasciigrave{}`
      '−' => `\textminus{}`
      '≤' => `$\leq$`
      '≥' => `$\geq$`
      '\u{a0}' => "~"
      '\u{2009}' | '\u{202f}' => `\,`
      else => "{character}"
    })
  }

  // A letter such as É is taller than the strut, and would push its line down.
  if safe.is_ascii() { safe } else { smashed(safe) }
}

// TeX's fonts print each of these pairs as one character.
table is_ligature(first: Char, second: Char) -> Bool {
  '-' or '–'        | '-' => true
  ','               | ',' => true
  '‘' or '!' or '?' | '‘' => true
  '’'               | '’' => true
  _                 | _   => false
}
