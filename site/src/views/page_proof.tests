// These measure what Chromium draws, since it can drop or move a character that it was handed. They
// need Liberation Serif or Times New Roman.
import test_tabs { BoundingBox, BrowserTab, css }
import ../files/source { Shape, Source }
import ../helpers { open_job, quoted }
import ../job { Job }
import ../setting/layout { Caption }
import ../setting/metrics { Style, characters_of_times, width_of }
import ../table/figure
import ../table/tidying { curled }

with test_tabs

// Close up, a thousandth of an em is this many pixels.
const scale = 0.021

// The narrowest character is 167 wide.
const tolerance = 50.0

// This takes no room. Times lacks it, so a line that has one isn't stretched to fill its width.
const joiner = "\u{2060}"

fn open_close_up(lines: [List<Text>]) -> BrowserTab {
  text = lines.map(line => line.map(cell => quoted(cell)).join("\t")).join("\n")
  shape = Shape { heading_rows: 1, label_columns: lines[0].size - 1 }
  source = Source { text, shape, mark: :point }
  tab = open_job(Job(source, Caption {}, Book { width: 500, height: 500, type_size: 12 }))
  tab.set_reduced_motion(true)
  tab.click("Close up")
  tab
}

fn is_as_wide(box: BoundingBox, width: Int) -> Bool {
  (box.width / scale - F64(width)).abs() < tolerance
}

// Prints each text as a label in each style, and as a value. The first is the column's heading too.
fn expect_drawn_whole(texts: [Text]) {
  cells = List.filled_by(texts.size, at => "{joiner}{"n".repeat(at + 1)}{texts[at]}n{joiner}")
  heading = cells[0].replace(" ", "\u{a0}")
  head: List<Text> = ["A", "B", "C", heading]
  tab = open_close_up([head] + cells.map(cell => List.filled(4, cell)))
  labels = tab.bounding_boxes(css(".heading.of-rows"))
  values = tab.bounding_boxes(css(".value"))
  expect labels.size == 3 * cells.size and values.size == cells.size
  expect is_as_wide(tab.bounding_box(css(".heading.of-columns")), label_width(heading, :roman))
  for at, cell in cells {
    for depth, style in [Style.bold, :italic, :roman] {
      expect is_as_wide(labels[3 * at + depth], label_width(cell, style))
    }

    expect is_as_wide(values[at], figure_width(figure.Figure.read(cell, :point).text()))
  }
}

// Before it's held to its width, a label's thin spaces are full ones, and a figure's are all thin.
fn label_width(text: Str, style: Style) -> Int {
  words = curled(text).replace(joiner, "").words().list()
  width_of(words.join(" ").replace(thin_space, " "), style)
}

fn figure_width(text: Str) -> Int {
  width_of(text.replace(joiner, "").words().list().join(thin_space).replace("\u{a0}", thin_space))
}

test "every character of Times is drawn as wide as it's reckoned, in each style" {
  set_time_limit(120s)
  letters = characters_of_times().filter(it => not it.is_space())
  for batch in letters.chunks(200) {
    expect_drawn_whole(batch.chunks(10).map(run => run.map(it => "{it}").join("")))
  }
}

// The digits and marks decide where a figure is cut. The rest could be dropped, joined or escaped.
table Piece | text: Str {
  digit     | "7"
  thousands | "1234"
  point     | "."
  comma     | ","
  hyphen    | "-"
  space     | " "
  fixed     | "\u{a0}"
  narrow    | "\u{202f}"
  bracket   | "("
  quote     | "\""
  tag       | "<b>"
  entity    | "&lt;"
  ligature  | "ffi"
  kerned    | "AVAV"
}

type Pieces = List<Piece> where it.size <= 8
type Cells = List<Pieces> where it.size <= 8

test "no character of a drawn label or figure is lost on the page" (cells: Cells) {
  set_time_limit(5m)
  expect_drawn_whole(cells.map(cell => cell.map(it => it.text).join("")) + ["12 (3)"])
}

test "a figure's digits run from left to right, whatever script shares its cell" {
  set_time_limit(120s)

  // Hebrew, Arabic, and the invisible codes that come with numbers that are pasted from those.
  for turner in ["ש ", "د.إ ", "\u{200f}", "\u{61c}", "\u{202b}", "\u{202e}", "\u{2067}"] {
    tab = open_close_up([["Town", "Price"], ["Ely", "{turner}-1234.5 ({turner}67-8)"]])
    runs = tab.texts(css(".value tspan"))
    expect runs.filter(it => it.to_int() is not none) == ["1", "234", "5", "67", "8"]
    boxes = tab.bounding_boxes(css(".value tspan"))
    for at in 1..boxes.size { expect boxes[at - 1].x < boxes[at].x }
    tab.close()
  }
}

test "a figure of wide signs doesn't overprint its label" {
  tab = open_close_up([["Town", "Price"], ["Ely", "‱‱‱‱‱‱‱‱"]])
  expect not tab.bounding_box(css(".value")).overlaps(tab.bounding_box(css(".heading.of-rows")))
}

// For italics, the browser slants a character by a quarter of its height.
const slant = 250.0

// Which of these are wider than an em depends on the device's fonts.
const lacked_by_times = "ǄѨᙱ‱₯℃⅒Ⅷ∰⋘⟶⨌✅⭐ꙍﬓ﷽𝐖𝕎🁀😀東⁎★"

test "no character that Times lacks is drawn outside the room that it was allowed" {
  set_time_limit(120s)
  cells = lacked_by_times.char_list().map(it => "{it}".repeat(4))
  head: List<Text> = ["A", "B", "C", "Price"]
  tab = open_close_up([head] + cells.map(cell => List.filled(4, cell)))
  labels = tab.bounding_boxes(css(".heading.of-rows"))
  values = tab.bounding_boxes(css(".value"))
  for at, cell in cells {
    room = F64(width_of(cell))
    expect labels[3 * at + 1].width / scale < room + slant
    for upright in [labels[3 * at], labels[3 * at + 2], values[at]] {
      expect upright.width / scale < room + tolerance
    }
  }

  // One that's narrower keeps its own shape.
  expect values[cells.find("⁎⁎⁎⁎") else panic("it's there")].width / scale < 3500.0
}
