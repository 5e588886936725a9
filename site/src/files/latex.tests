import unicode
import ../helpers { quoted }
import ../setting/book { Extent, HalfPoints }
import ../setting/compose { Case, compose }
import ../setting/layout { Caption }
import ../setting/parts { Cramped, tables_on }
import ../table/arrangement { arranged }
import ../table/dataset { Fact, Level }
import ../table/figure { Figure }
import ../table/grid { dataset_of }
import ../table/tidying { curled }
import ./guess { guess_source }
import ./source { Received, Shape, Source }
import ./tex { Tabular, floats_in, typeset }
import ./tex_depth { House, depths_of_floats, loose_house, point, usual_house }

fn latex_for(rows: [Int], columns: [Int], height: Size) -> List<Text> {
  dataset =
    dataset_of(["N&S 1900 Men Farm 1234,5", "N&S 1900 Men Mill -2", "N&S 1910 Women Mill 3,25*"])

  caption = Caption { number: "Table 1", title: "Work", note: "100% invented" }
  layout = Layout(dataset, arranged(rows, columns), caption, Extent { width: 16_000, height })
  to_latex(dataset, layout, Book {}).lines().map(line => Text(line))
}

test "a table is written with its spans, its indents and its figures in two halves" {
  lines = latex_for([0, 1], [2, 3], 90_000)
  expect lines[3]
    == `\centering\linespread{1}\fontsize{9}{11.25}\selectfont\setlength{\tabcolsep}{0.4em}\tracinglostchars=3\relax`
  expect lines[8..11]
    == [`\centerline{\strut \textbf{Table 1}}`, `\centerline{\strut Work}`, `\vspace{0.35em}`]
  expect lines[12..] == [
    `\toprule`,
    ` & \multicolumn{4}{c}{{Men}} & \multicolumn{2}{c@{}}{{Women}} \\`,
    `\cmidrule(lr){2-5}\cmidrule(lr){6-7}`,
    `{A, B} & \multicolumn{2}{c}{{Farm}} & \multicolumn{2}{c}{{Mill}} & \multicolumn{2}{c@{}}{{Mill}} \\`,
    `\midrule`,
    `\multicolumn{7}{@{}l@{}}{\hspace*{0em}\textbf{N\&S}} \\`,
    `\hspace*{0.9em}1900 & 1\,234 & ,5 & \textminus{}2 &  &  &  \\`,
    `\hspace*{0.9em}1910 &  &  &  &  & 3 & ,25* \\`,
    `\bottomrule[0.085em]`,
    `\end{tabular}`,
    `\par\vspace{0.35em}`,
    `\centerline{\strut \makebox[16em][l]{100\% invented}}`,
    `\end{table}`,
  ]
}

test "each page is a float of its own, and repeats its headings" {
  lines = latex_for([0, 1], [2, 3], 11_000)
  expect lines.count(line => line == `\begin{table}[p]`) == 2
  expect lines.count(line => line.contains("Women")) == 2
  expect lines.has(`\centerline{\strut \textbf{Table 1} \textit{(continued)}}`)
  expect lines.count(line => line.contains(`\textbf{N\&S} \textit{(continued)}`)) == 1
}

test "each row of figures has as many cells as there are columns, with either outline empty" {
  for lines in [latex_for([0, 1, 2, 3], [], 90_000), latex_for([], [0, 1, 2, 3], 90_000)] {
    figures = lines.first_where(line => line.contains(",25*")) else panic("it should be there")
    expect figures.split_text(" & ").list().size == lines[11].bytes.count(byte => byte == 'w')
  }
}

test "a space after a figure's units doesn't begin a cell, where TeX would drop it" {
  source = guess_source("Region;Men\nNorth;1.234 (5.678)")
  Received { dataset, arrangement } = source.read()
  layout = Layout(dataset, arrangement, Caption {}, Book {}.room())
  expect to_latex(dataset, layout, Book {}).contains(`North & 1\,234 & {} (5\,678) \\`)
}

// TeX gives most of these a meaning, alone or in pairs.
table Piece | text: Str {
  digit     | "7"
  thousands | "1234"
  letter    | "a"
  space     | " "
  fixed     | "\u{a0}"
  comma     | ","
  hyphen    | "-"
  dash      | "–"
  bracket   | "("
  square    | "["
  star      | "*"
  feet      | "'"
  inches    | "\""
  grave     | "`"
  opening   | "‘"
  closing   | "’"
  surprise  | "!"
  question  | "?"
  less      | "<"
  at_most   | "≤"
  percent   | "%"
  ampersand | "&"
  backslash | "\\"
  brace     | "\{"
}

// The text is a label in each style, a value, and each part of the caption. The heading has it
// twice, and is often wrapped.
fn expect_typeset_whole(text: Str) {
  source = Source {
    text: "A\tB\tC\t{quoted("{text} {text}")}\n{List.filled(4, quoted(text)).join("\t")}",
    shape: Shape { heading_rows: 1, label_columns: 3 },
    mark: :comma,
  }

  Received { dataset, arrangement } = source.read()
  caption = Caption { number: text, title: text, note: text }

  // There's room for any text on one line of the stub.
  room = Extent { width: (4 * text.size + 40) * 1000, height: (2 * text.size + 40) * 2000 }
  layout = Layout(dataset, arrangement, caption, room)
  [float] = floats_in(to_latex(dataset, layout, Book {})) else panic("there's one page")
  words = curled(text.words().list().join(" "))
  expect float.caption == [words, words] and float.note == words
  expect float.only().head[0].map(it => it.text) == ["A, B, C", "{words} {words}"]
  expect float.only().body.map(row => row[0].text) == [words, words, words]
  expect float.only().body[2][1].text + float.only().body[2][2].text
    == dataset.facts[0].figure.text()
}

test "TeX prints every character of a drawn label, figure or caption" (pieces: List<Piece>) {
  // A cell is trimmed as it's read.
  text = unicode.trim(pieces.map(it => it.text).join(""))
  if not text.is_empty() { expect_typeset_whole(text) }
}

test "TeX prints any two characters of ASCII that come together" {
  for first in 0x20..0x7f {
    for second in 0x20..0x7f {
      pair = "a{Char(u8(first))}{Char(u8(second))}a"
      if not pair.contains("  ") { expect typeset(escaped(pair)) == pair }
    }
  }
}

test "TeX keeps a nil of two hyphens, a ditto, feet and inches, and a space before a figure's comma" {
  for text in ["--", ",,", "5'3''", "\"a", "< ,5", "<\u{a0},5"] { expect_typeset_whole(text) }
}

expect escaped(`\input{x} 5$ #_ <1`) == `\textbackslash{}input\{x\} 5\$ \#\_ \textless{}1`
expect ems(0) == "0em" and ems(10_000) == "10em" and ems(1050) == "1.05em"

// A list that has one row on each page.
fn latex_of_pages(count: Size) -> Text {
  lines = List.filled_by(count, at => "Parish_{at} 1")
  dataset = dataset_of(lines.map(line => line[..]))
  layout = Layout(dataset, arranged([0], []), Caption {}, Extent { width: 16_000, height: 6000 })
  expect layout.pages.size == count
  to_latex(dataset, layout, Book {})
}

test "a table of sixty pages lets its floats out on the way" {
  expect latex_of_pages(60).contains(`\clearpage`)
}

type PageCount = Int where 1 <= it <= 150

test "TeX sets every page of a table of any length, in order" (count: PageCount) {
  expect floats_in(latex_of_pages(count)).map(float => float.only().body[0][0].text)
    == List.filled_by(count, at => "Parish {at}")
}

// How much shallower each float is than its page on the screen, in thousandths of an em.
fn depths_to_spare(dataset: Dataset, layout: Layout, book: Book, house: House) -> List<Int> {
  sheets = compose(dataset, layout, book.room().width)
  depths = depths_of_floats(to_latex(dataset, layout, book), house)
  expect depths.size == sheets.size
  em = book.type_size * point / 2
  List.filled_by(sheets.size, at => sheets[at].bottom - (depths[at] * 1000).ceil_div(em))
}

test "no float of a long list is deeper than its page on the screen, in small type or large" {
  var text = "Region;Sex;Year;V"
  for region in 0..12 {
    for sex in ["Men", "Women"] {
      for year in [1900, 1910] { text.add("\nR{region};{sex};{year};1") }
    }
  }

  Received { dataset, arrangement } = guess_source(text).read()
  type_size: HalfPoints = each(12, 18, 24)
  book = Book { width: 156, height: 234, type_size }
  caption = Caption { number: "Table 1", title: "Workers", note: "These are invented." }
  layout = Layout(dataset, arrangement, caption, book.room())
  expect arrangement.rows.size == 3 and layout.fit == :fits
  expect depths_to_spare(dataset, layout, book, usual_house()).filter(it => it < 0) == []
}

// Words that may be wrapped, or that reach above or below their line.
table Filler | text: Str {
  nothing    | ""
  short      | "a"
  tall       | "Ẫ"
  deep       | "Ģ ş"
  long       | "Écoles and other places of work, as they were given in the returns of that year"
}

data Fillers {
  label: Filler,
  name: Filler,
  mark: Filler,
  number: Filler,
  title: Filler,
  note: Filler,
}

fn Fillers.added_to(self, plain: Dataset) -> Dataset {
  levels = plain.levels.map(level => Level {
    name: if @name == :nothing { none } else { Text(@name.text) },
    labels: level.labels.map(label => "{label} {@label.text}"),
  })

  mark = @mark.text.first_bytes(3)
  facts = plain.facts.map(it => Fact {
    ..it,
    figure: Figure.read("{mark}{it.figure.text()}{mark}", :comma),
  })

  Dataset(levels, facts, plain.heading)
}

test "whatever spaces the book has, each float is as deep as its page, or a hair less" (
  case: Case,
  words: Fillers,
  type_size: HalfPoints,
  is_turned: Bool,
) {
  dataset = words.added_to(case.dataset())
  book = Book { width: 100 + case.width, height: 100 + case.height, type_size, is_turned }
  caption = Caption { number: words.number.text, title: words.title.text, note: words.note.text }
  layout = Layout(dataset, case.arrangement(), caption, book.room())

  // A thin rule may give up a twentieth of an em. Any more could hide a space that had grown.
  hair = 50 * (layout.stack.parts[0].frame.tiers.size + 2)
  for house in [usual_house(), loose_house()] {
    expect depths_to_spare(dataset, layout, book, house).filter(it => not (0 <= it <= hair)) == []
  }
}

test "parts that share a float are in boxes of one width, and a heading says that it goes on" {
  dataset = dataset_of(["Ely Men a 1234567", "Ely Men b 1234567", "Ely Men c 1"])
  layout = Layout(
    dataset,
    arranged([0], [1, 2]),
    Caption {},
    Extent { width: 11_000, height: 60_000 },
    may_divide: true,
  )
  lines = to_latex(dataset, layout, Book {}).lines()[10..]
  expect lines.filter(line => not line.starts_with(`\begin{tabular}`)) == [
    `\makebox[10.999em][l]{%`,
    `\toprule`,
    ` & \multicolumn{4}{c@{}}{{Men}} \\`,
    `\cmidrule(lr){2-5}`,
    `{A} & \multicolumn{2}{c}{{a}} & \multicolumn{2}{c@{}}{{b}} \\`,
    `\midrule`,
    `\hspace*{0em}Ely & 1\,234\,567 &  & 1\,234\,567 &  \\`,
    `\bottomrule[0.035em]`,
    `\end{tabular}`,
    `}`,
    `\par\vspace{0.9em}`,
    `\makebox[10.999em][l]{%`,
    `\toprule`,
    ` & \multicolumn{2}{c@{}}{{Men \textit{(continued)}}} \\`,
    `\cmidrule(lr){2-3}`,
    `{A} & \multicolumn{2}{c@{}}{{c}} \\`,
    `\midrule`,
    `\hspace*{0em}Ely & 1 &  \\`,
    `\bottomrule[0.085em]`,
    `\end{tabular}`,
    `}`,
    `\end{table}`,
  ]
}

test "each float has the parts of its page, at the same edge, with the same headings and figures" (
  cramped: Cramped,
) {
  (dataset, layout, room) = (cramped.case.dataset(), cramped.layout(), cramped.room())
  floats = floats_in(to_latex(dataset, layout, Book {}))
  sheets = compose(dataset, layout, room.width)
  expect floats.size == sheets.size
  for sheet in sheets {
    (float, tables) = (floats[sheet.folio - 1], tables_on(sheet))
    expect float.tabulars.size == tables.size
    expect float.note == if sheet.folio == sheets.size { layout.note.join(" ") } else { "" }
    for at, tabular in float.tabulars {
      table = tables[at]
      expect (tabular.left * 2000.0).round() == F64(sheet.right - table.rules[0].left)
      over = table.headings.filter(it => it.side == :columns)
      expect tabular.head.flat_map(tier => tier[1..].map(it => it.text))
        == over.map(heading => heading.words.map(it => it.text).join(" "))
      stub = table.headings
        .filter(it => it.side == :rows)
        .flat_map(heading => heading.words.map(it => it.text))
      expect tabular.body.map(row => row[0].text).join(" ") == stub.join(" ")

      // Each figure is known by how many columns are to its left.
      columns = layout.stack.cells
      expect figures_in(tabular) == table.values
        .sorted_by(it => (it.y, it.x))
        .map(it => (Int(columns[it.fact].column), it.figure.text()))
    }
  }
}

fn figures_in(tabular: Tabular) -> List<(Int, Text)> {
  tabular.body
    .flat_map(row => row[1..].chunks(2).map(it => (it[0].first / 2, it[0].text + it[1].text)))
    .filter(it => not it.1.is_empty())
}

test "a float of several parts is as deep as its page too, or a hair less" (
  cramped: Cramped,
  words: Fillers,
  type_size: HalfPoints,
) {
  (dataset, arrangement) = (words.added_to(cramped.case.dataset()), cramped.case.arrangement())
  room = Extent {
    ..cramped.room(),
    width: Frame(dataset, arrangement, 0).width * cramped.share / 100,
  }

  caption = Caption { number: words.number.text, title: words.title.text, note: words.note.text }
  layout = Layout(dataset, arrangement, caption, room, may_divide: true)
  for house in [usual_house(), loose_house()] {
    for at, spare in depths_to_spare(dataset, layout, Book { type_size }, house) {
      rules =
        layout.stack.portions(layout.pages[at]).size * (layout.stack.parts[0].frame.tiers.size + 2)
      expect 0 <= spare <= 50 * rules
    }
  }
}
