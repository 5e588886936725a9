import ../setting/book { Extent }
import ../setting/layout { Caption }
import ../table/arrangement { arranged }
import ../table/figure { thin_space }
import ../table/grid { dataset_of }
import ./guess { guess_source }
import ./source { Received, Shape }

fn latex_for(rows: [Int], columns: [Int], height: Size) -> List<Text> {
  dataset =
    dataset_of(["N&S 1900 Men Farm 1234,5", "N&S 1900 Men Mill -2", "N&S 1910 Women Mill 3,25*"])

  caption = Caption { number: "Table 1", title: "Work", note: "100% invented" }
  layout = Layout(dataset, arranged(rows, columns), caption, Extent { width: 16_000, height })
  to_latex(dataset, layout, Book {}).lines().map(line => Text(line))
}

test "a table is written with its spans, its indents and its figures in two halves" {
  lines = latex_for([0, 1], [2, 3], 90_000)
  expect lines[3] == `\centering\fontsize{9}{11.25}\selectfont\setlength{\tabcolsep}{0.4em}`
  expect lines[7..] == [
    `\toprule`,
    ` & \multicolumn{4}{c}{{Men}} & \multicolumn{2}{c@{}}{{Women}} \\`,
    `\cmidrule(lr){2-5}\cmidrule(lr){6-7}`,
    `{A, B} & \multicolumn{2}{c}{{Farm}} & \multicolumn{2}{c}{{Mill}} & \multicolumn{2}{c@{}}{{Mill}} \\`,
    `\midrule`,
    `\multicolumn{7}{@{}l@{}}{\hspace*{0em}\textbf{N\&S}} \\`,
    `\hspace*{0.9em}1900 & 1\,234 & ,5 & \textminus{}2 &  &  &  \\`,
    `\hspace*{0.9em}1910 &  &  &  &  & 3 & ,25* \\`,
    `\bottomrule`,
    `\end{tabular}`,
    `\par\smallskip\raggedright 100\% invented`,
    `\end{table}`,
  ]
}

test "each page is a float of its own, and repeats its headings" {
  lines = latex_for([0, 1], [2, 3], 11_000)
  expect lines.count(line => line == `\begin{table}[p]`) == 2
  expect lines.count(line => line.contains("Women")) == 2
  expect lines.has(`\textbf{Table 1} \textit{(continued)}\par\medskip`)
  expect lines.count(line => line.contains(`\textbf{N\&S} \textit{(continued)}`)) == 1
}

test "each row of figures has as many cells as there are columns, with either outline empty" {
  for lines in [latex_for([0, 1, 2, 3], [], 90_000), latex_for([], [0, 1, 2, 3], 90_000)] {
    figures = lines.first_where(line => line.contains(",25*")) else panic("it should be there")
    expect figures.split_text(" & ").list().size == lines[6].bytes.count(byte => byte == 'w')
  }
}

test "a space after a figure's units doesn't begin a cell, where TeX would drop it" {
  source = guess_source("Region;Men\nNorth;1.234 (5.678)")
  Received { dataset, arrangement } = source.read()
  layout = Layout(dataset, arrangement, Caption {}, Book {}.room())
  expect to_latex(dataset, layout, Book {}).contains(`North & 1\,234 & {} (5\,678) \\`)
}

table Piece | text: Str {
  digit     | "7"
  comma     | ","
  space     | " "
  bracket   | "("
  letter    | "a"
}

test "a figure's halves still make it up, once TeX has trimmed each cell" (pieces: List<Piece>) {
  cell = pieces.map(it => it.text).join("")
  source = guess_source("Region\tMen\nNorth\t{cell}*", Shape { heading_rows: 1, label_columns: 1 })
  Received { dataset, arrangement } = source.read()
  latex = to_latex(dataset, Layout(dataset, arrangement, Caption {}, Book {}.room()), Book {})
  line = latex.lines().first_where(it => it.contains("North")) else panic("it should be there")
  halves = line.trim_suffix(`\\`).split_text("&")[1..].map(it => it.trim().replace(`{}`, ""))
  expect halves.join("").replace(`\,`, thin_space) == dataset.facts[0].figure.text()
}

expect escaped(`\input{x} 5$ #_ <1`) == `\textbackslash{}input\{x\} 5\$ \#\_ \textless{}1`
expect ems(0) == "0em" and ems(10_000) == "10em" and ems(1050) == "1.05em"
