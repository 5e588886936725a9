// These read the sheets as a person would, by where the ink is. They know nothing of the grid.
import ../files/source { most_values }
import ../table/arrangement { Arrangement, arranged }
import ../table/grid { dataset_of }
import ./book { Extent }
import ./layout { Caption }
import ./metrics { em }

// Each level has labels of its own, so that a heading in the wrong place can't pass for another.
table Place | text: Str {
  ely       | "Ely"
  isles     | "The_Outer_Northern_Isles"
  ruhr      | "Ruhrgebietsgemeinden"
}

table Year | text: Str {
  early    | "1900"
  late     | "1910_and_after"
}

table Sex | text: Str {
  men     | "M"
  women   | "Women"
}

table Trade | text: Str {
  farm      | "Agriculture_and_forestry"
  mill      | "Mill"
  sea       | "At_sea"
}

table Amount | text: Str {
  whole      | "7"
  long       | "1234567,891"
  marked     | "-0,50*"
  unknown    | ".."
}

table Quantity | text: Str {
  tons         | "t"
  output       | "Output (thousand tons), by the harvest returns of the year before"
  compound     | "Durchschnittsernteertragsmengenangabe"
}

type Position = Int where 0 <= it <= 3
type Ems = Int where 12 <= it <= 70

pub data Case {
  values: List<(Place, Year, Sex, Trade, Amount)>,
  moves: List<(Position, Bool, Position)>,
  width: Ems,
  height: Ems,
  has_caption: Bool,
  quantity: Quantity?,
}

pub fn Case.dataset(self) -> Dataset {
  var lines = Map<Text, Text>()
  lines["Ely 1900 M Mill"] = "1"
  for (place, year, sex, trade, amount) in @values {
    lines["{place.text} {year.text} {sex.text} {trade.text}"] = amount.text
  }

  texts = lines.map((labels, amount) => "{labels} {amount}")
  dataset_of(texts.map(text => text[..]), heading: @quantity.map(it => Text(it.text)))
}

pub fn Case.arrangement(self) -> Arrangement {
  var arrangement = arranged([0, 1], [2, 3])
  for (level, is_row, index) in @moves {
    arrangement = arrangement.moved(level, if is_row { :rows } else { :columns }, index)
  }

  arrangement
}

pub fn Case.caption(self) -> Caption {
  full = Caption {
    number: "Table 4.2",
    title: "The occupied population of three places, by year, sex and trade",
    note: "These figures were made up for a test, and shouldn't be quoted by anyone.",
  }

  if @has_caption { full } else { Caption {} }
}

fn Case.layout(self) -> Layout {
  Layout(@dataset(), @arrangement(), @caption(), Extent {
    width: @width * em,
    height: @height * em,
  })
}

fn Case.sheets(self) -> List<Sheet> { compose(@dataset(), @layout(), @width * em) }

pub fn label_of(heading: Heading) -> Text {
  heading.words.map(words => words.text).filter(text => text != continued).join(" ")
}

// Looks up the column for the headings over a value, and then up the stub for each label that's
// further left than the last.
pub fn labels_seen(sheet: Sheet, value: Value) -> List<Text> {
  over =
    sheet.headings.filter(it => it.side == :columns and it.area.left <= value.x <= it.area.right)
  var labels = over.map(label_of), edge = Int.max_value()
  for _, heading in reverse sheet.headings {
    first = heading.words[0]
    if heading.side == :rows and first.y <= value.y and first.x < edge {
      labels.push(label_of(heading))
      edge = first.x
    }
  }

  labels
}

pub fn ink(sheet: Sheet) -> List<Words> {
  figures = sheet.values.flat_map(it => [
    Words { x: it.x, y: it.y, text: it.figure.left, anchor: :end },
    Words { x: it.x, y: it.y, text: it.figure.right },
  ])

  (sheet.words + sheet.headings.flat_map(it => it.words) + figures).filter(it => it.width() > 0)
}

// No words run into other words, or into a rule.
pub fn expect_no_overprinting(sheet: Sheet) {
  all = ink(sheet)
  for at, words in all {
    expect all[..at].all(other => {
      (other.y - words.y).abs() >= em
        or other.right() <= words.left()
        or words.right() <= other.left()
    })

    expect sheet.rules.all(rule => {
      not (words.y - 700 <= rule.y <= words.y + 220)
        or rule.right <= words.left()
        or words.right() <= rule.left
    })
  }
}

pub fn expect_inside(sheet: Sheet, room: Extent) {
  for words in ink(sheet) {
    expect 0 <= words.left() and words.right() <= room.width
    expect words.y < sheet.bottom <= room.height
  }
}

test "each value is printed once, whole, under its own labels" (case: Case) {
  dataset = case.dataset()
  var printed = List<Int>()
  for sheet in case.sheets() {
    for value in sheet.values {
      var labels = dataset.labels_of(value.fact)
      if dataset.heading is some(heading) { labels.push(heading) }
      expect labels_seen(sheet, value).sorted() == labels.sorted()
      expect value.figure == dataset.facts[value.fact].figure
      printed.push(value.fact)
    }
  }

  expect printed.sorted() == List.filled_by(dataset.facts.size, at => at)
}

test "nothing overprints, and a table that's said to fit is inside the type area" (case: Case) {
  is_said_to_fit = case.layout().fit == :fits
  for sheet in case.sheets() {
    expect_no_overprinting(sheet)
    if is_said_to_fit {
      expect_inside(sheet, Extent { width: case.width * em, height: case.height * em })
    }
  }
}

test "a heading reaches just its own values, so none is stranded" (case: Case) {
  dataset = case.dataset()
  arrangement = case.arrangement()
  for sheet in case.sheets() {
    for heading in sheet.headings {
      reach = heading.reach
      reached = sheet.values.filter(
        it => reach.left <= it.x <= reach.right and reach.top < it.y < reach.bottom
      )
      depth = heading.depth else {
        expect label_of(heading) == dataset.heading and reached == sheet.values
        continue
      }

      levels = arrangement.outline(heading.side)[..depth + 1]
      paths = Set.of(reached.map(it => levels.map(level => dataset.labels_of(it.fact)[level])))

      // A column may have all of its values on other pages.
      if heading.side == :columns and paths.is_empty() { continue }
      expect paths.size == 1
      path = paths.keys()[0]
      expect path[depth] == label_of(heading)
      expect reached
        == sheet.values.filter(it => levels.map(level => dataset.labels_of(it.fact)[level]) == path)
    }
  }
}

test "a column heading is no wider than its columns" (case: Case) {
  for heading in case.sheets()[0].headings.filter(it => it.side == :columns) {
    expect heading.words.all(
      it => heading.area.left <= it.left() and it.right() <= heading.area.right
    )
  }
}

test "the dataset's heading spans the columns of figures, and none of the stub" (case: Case) {
  frame = case.layout().stack.parts[0].frame
  for sheet in case.sheets() {
    areas = sheet.headings.filter(it => it.depth is none).map(it => (it.area.left, it.area.right))
    across = (sheet.rules[0].left + frame.columns_start, sheet.right)
    expect areas == List.filled(if case.quantity is none { 0 } else { 1 }, across)
  }
}

test "a page that's as deep as the table holds it, and a shallower one doesn't" (case: Case) {
  (dataset, width) = (case.dataset(), case.width * em)
  caption = Caption { number: "Table 1", title: "A title", note: "A note" }
  deep = Layout(dataset, case.arrangement(), caption, Extent { width, height: 9000 * em })
  height = compose(dataset, deep, width)[0].bottom
  expect Layout(dataset, case.arrangement(), caption, Extent { width, height }).pages.size == 1
  shallower = Layout(dataset, case.arrangement(), caption, Extent { width, height: height - 1 })
  expect shallower.pages.size > 1 or shallower.fit != :fits
}

test "a table with the most values is set, down the page or across it" {
  lines = List.filled_by(most_values, at => "a{at / 500} b{at / 20 % 25} c{at % 20} {at}")
  dataset = dataset_of(lines.map(line => line[..]))
  room = Extent { width: 40 * em, height: 60 * em }
  for arrangement in [arranged([0, 1, 2], []), arranged([], [0, 1, 2])] {
    sheets = compose(dataset, Layout(dataset, arrangement, Caption {}, room), room.width)
    expect sheets.flat_map(sheet => sheet.values.map(it => it.fact))
      == List.filled_by(most_values, at => at)
  }
}

test "a spanning heading's rule is just over its own columns, and a heavy rule ends the table" (
  case: Case,
) {
  sheets = case.sheets()
  innermost = case.arrangement().columns.size - 1
  for sheet in sheets {
    spanning = sheet.headings.filter(it => it.side == :columns and (it.depth else -1) < innermost)
    expect sheet.rules[1..sheet.rules.size - 2].map(it => (it.left, it.right, it.y))
      == spanning.map(it => (it.area.left, it.area.right, it.area.bottom))
    expect (sheet.rules.last()?.weight == :heavy) == (sheet.folio == sheets.size)
  }
}

test "a long address in the note of a narrow table stays inside the measure" {
  note = "Source: https://www.statistik.example.org/publikationen/jahrbuch/1901/tabellen/bevoelkerung.pdf"
  (dataset, room) = (dataset_of(["Ely 1"]), Extent { width: 38 * em, height: 60 * em })
  layout = Layout(dataset, arranged([0], []), Caption { note }, room)
  expect layout.fit == :fits
  expect ink(compose(dataset, layout, room.width)[0]).all(words => words.right() <= room.width)
}

type Letters = Int where 1 <= it <= 90

fn worded(lengths: [Letters]) -> Text { lengths.map(it => "n".repeat(it)).join(" ") }

test "any caption of a table that's said to fit is inside the type area" (
  case: Case,
  number: List<Letters>,
  title: List<Letters>,
  note: List<Letters>,
) {
  caption = Caption { number: worded(number), title: worded(title), note: worded(note) }
  room = Extent { width: case.width * em, height: 4 * case.height * em }
  layout = Layout(case.dataset(), case.arrangement(), caption, room)
  match layout.fit {
    :fits => for words in compose(case.dataset(), layout, room.width).flat_map(ink) {
      expect 0 <= words.left() and words.right() <= room.width and words.y < room.height
    }
    :long_word(word) => {
      expect not word.has(' ')
      expect width_of(word) > room.width
        or (caption.number.contains(word)
          and width_of(word, :bold) + continued_width() > room.width)
    }
    else => {}
  }
}
