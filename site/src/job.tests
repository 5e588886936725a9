// These follow a drawn table from the author's text to the page. What they expect comes from that
// text, and never from the dataset that was read from it.
import ./files/guess { guess_source }
import ./files/latex { to_latex }
import ./files/source { Received, Shape }
import ./files/tex { Cell, floats_in }
import ./helpers { quoted }
import ./setting/book { Extent }
import ./setting/compose { compose, label_of, labels_seen }
import ./setting/layout { Layout }
import ./setting/metrics { em }
import ./table/arrangement { Side }
import ./table/grid { Grid }
import ./texts { Scrap }

type Pick = Int where 0 <= it <= 3
type Depth = Int where 1 <= it <= 2

// There are few labels to pick from, so that groups often share some.
pub data Draft {
  label_columns: Depth,
  heading_rows: Depth,
  rows: List<(Pick, Pick)>,
  columns: List<(Pick, Pick)>,
  is_list: Bool,
  is_merged: Bool,
  blanks: List<(Size, Size)>,
}

fn named(picks: [(Pick, Pick)], names: [Text]) -> List<List<Text>> {
  paths = (picks + [(2, 1)]).map(((outer, inner)) => {
    List.filled_by(names.size, depth => "{names[depth]} {if depth == 0 { outer } else { inner }}")
  })

  Set.of(paths).keys()
}

fn Draft.row_labels(self) -> List<List<Text>> {
  names: List<Text> = ["Region", "Trade"]
  named(@rows, names[..@label_columns])
}

fn Draft.column_headings(self) -> List<List<Text>> {
  names: List<Text> = ["Durchschnittsernteertrag", "Tons in year"]
  headings = named(@columns, names[..@heading_rows])
  if @is_list { headings[..1] } else { headings }
}

// Each value is different, and the first is never blank.
fn Draft.value(self, row: Int, column: Int) -> Text {
  (rows, columns) = (@row_labels().size, @column_headings().size)
  is_blank = @blanks.any(((down, across)) => (down % rows, across % columns) == (row, column))
  if is_blank and row + column > 0 { "" } else { "{row},{column}" }
}

// A spreadsheet leaves a merged label blank wherever it's the same as the one before.
fn Draft.as_written(self, paths: [List<Text>]) -> List<List<Text>> {
  List.filled_by(paths.size, at => {
    merged = if @is_merged and at > 0 { paths[at].common_prefix(paths[at - 1]).size } else { 0 }
    List.filled(merged, Text("")) + paths[at][merged..]
  })
}

pub fn Draft.source(self) -> Source {
  columns = @as_written(@column_headings())
  head = List.filled_by(@heading_rows, depth => {
    List.filled(@label_columns, Text("")) + columns.map(it => it[depth])
  })

  rows = @as_written(@row_labels())
  body = List.filled_by(rows.size, row => {
    rows[row] + List.filled_by(columns.size, column => @value(row, column))
  })

  Source {
    text: (head + body).map(line => line.join("\t")).join("\n"),
    shape: Shape { heading_rows: @heading_rows, label_columns: @label_columns },
    mark: :comma,
  }
}

// Each value's labels and headings, in no particular order.
fn Draft.labels_by_value(self) -> Map<Text, List<Text>> {
  var expected = Map<Text, List<Text>>()
  for row, labels in @row_labels() {
    for column, headings in @column_headings() {
      value = @value(row, column)
      if not value.is_empty() { expected[value] = (labels + headings).sorted() }
    }
  }

  expected
}

fn rearranged(start: Arrangement, moves: [(Pick, Bool, Pick)]) -> Arrangement {
  var arrangement = copy start
  for (level, is_row, index) in moves {
    side = if is_row { Side.rows } else { Side.columns }
    arrangement = arrangement.moved(level % arrangement.level_count(), side, index)
  }

  arrangement
}

test "every value is printed with its own column's headings and its own row's labels" (
  draft: Draft,
  moves: List<(Pick, Bool, Pick)>,
) {
  var expected = draft.labels_by_value()
  received = draft.source().read()
  arrangement = rearranged(received.arrangement, moves)
  room = Extent { width: 40 * em, height: 18 * em }
  layout = Layout(received.dataset, arrangement, Caption {}, room)
  floats = to_latex(received.dataset, layout, Book {}).split_text(`\begin{table}`).map(Text)
  for sheet in compose(received.dataset, layout, room.width) {
    for value in sheet.values {
      labels = expected.swap_remove(value.figure.text()) else panic("it's printed twice")
      expect labels_seen(sheet, value).flat_map(it => it.split_text(", ").map(Text)).sorted()
        == labels
      expect labels.all(label => label.words().list().all(it => floats[sheet.folio].contains(it)))
    }
  }

  expect expected.is_empty()
}

test "in the LaTeX too, every value is under its own headings, and no page ends with a heading" (
  draft: Draft,
  moves: List<(Pick, Bool, Pick)>,
) {
  var expected = draft.labels_by_value()
  received = draft.source().read()

  // This is so wide that no row's label is wrapped.
  room = Extent { width: 9000 * em, height: 20 * em }
  layout = Layout(received.dataset, rearranged(received.arrangement, moves), Caption {}, room)
  for float in floats_in(to_latex(received.dataset, layout, Book {})) {
    var stub = List<Cell>()
    for row in float.only().body {
      stub.retain(it => it.indent < row[0].indent)
      stub.push(row[0])
      for halves in row[1..].chunks(2) {
        figure = halves[0].text + halves[1].text
        if figure.is_empty() { continue }
        labels = expected.swap_remove(figure) else panic("it's printed twice")
        over = float.only().head.flat_map(
          tier => tier.filter(it => it.first <= halves[0].first and halves[1].end <= it.end)
        )
        seen = (stub + over)
          .filter(it => not it.text.is_empty())
          .map(it => it.text.trim_suffix(" (continued)"))
        expect seen.flat_map(it => it.split_text(", ").map(Text)).sorted() == labels
      }
    }

    expect float.only().body.last() is some(row) and row[1..].any(it => not it.text.is_empty())
  }

  expect expected.is_empty()
}

// A name that's typed for a level, and what it should print. An author may well call one "Level 2".
table Name | typed: Str      | printed: Str? {
  blank    | ""              | none
  fixed    | "\u{a0}"        | none
  worded   | " Kind of work" | "Kind of work"
  numbered | "Level 2"       | "Level 2"
}

test "beside its labels and values, a page has only the names that its rows' levels were given" (
  draft: Draft,
  names: List<Name>,
  moves: List<(Pick, Bool, Pick)>,
) {
  received = Source { ..draft.source(), names: names.map(it => Text(it.typed)) }.read()
  arrangement = rearranged(received.arrangement, moves)
  given = arrangement.rows.filter_map(level => names.get(level)?.printed).join(", ")
  room = Extent { width: 9000 * em, height: 9000 * em }
  layout = Layout(received.dataset, arrangement, Caption {}, room)
  expect compose(received.dataset, layout, room.width)[0].words.map(it => it.text).join(" ")
    == given
  head = floats_in(to_latex(received.dataset, layout, Book {}))[0].only().head
  expect head.map(tier => tier[0].text).join("") == given
}

fn permutations(labels: [Text]) -> List<List<Text>> {
  if labels.is_empty() { return [[]] }
  labels.flat_map(first => {
    permutations(labels.filter(it => it != first)).map(rest => [first] + rest)
  })
}

// The labels at one depth that come under the same outer labels, as they're first met there.
fn groups_in(paths: [List<Text>], depth: Int) -> List<List<Text>> {
  Set.of(paths.map(path => path[..depth].list())).map(outer => {
    Set.of(paths.filter(path => path[..depth] == outer).map(path => path[depth])).keys()
  })
}

// Tries every order, beginning with those that put the labels that were met first earliest.
fn suitable_order(paths: [List<Text>], depth: Int) -> List<Text>? {
  groups = groups_in(paths, depth)
  permutations(first_met(paths, depth)).first_where(order => {
    groups.all(group => order.filter(label => group.has(label)) == group)
  })
}

fn first_met(paths: [List<Text>], depth: Int) -> List<Text> {
  Set.of(paths.map(path => path[depth])).keys()
}

// For each level, the labels of the text's rows or columns, and its depth in those.
fn Draft.levels(self) -> List<(List<List<Text>>, Int)> {
  columns = @column_headings()
  List.filled_by(@label_columns, depth => (@row_labels(), depth))
    + List.filled_by(if columns.size == 1 { 0 } else { @heading_rows }, depth => (columns, depth))
}

test "a level has the earliest order that suits all its groups, or else is as first met" (
  draft: Draft,
) {
  expect draft.source().read().dataset.levels.map(level => level.labels)
    == draft.levels()
      .map(((paths, depth)) => { suitable_order(paths, depth) else first_met(paths, depth) })
}

test "if one order suits all the groups, each is printed in the author's order" (draft: Draft) {
  Received { dataset, arrangement } = draft.source().read()
  grid = Grid(dataset, arrangement)
  for (axis, written) in [
    (grid.rows, draft.row_labels()),
    (grid.columns, draft.column_headings()),
  ] {
    printed = List.filled_by(axis.size(), at => {
      List.filled_by(axis.levels.size, depth => axis.label(dataset, at, depth))
    })

    for depth in 0..axis.levels.size {
      if suitable_order(written, depth) is none { continue }
      place = printed.map(path => written.find_where(it => it[..=depth] == path[..=depth]) else -1)
      for at in 1..printed.size {
        if printed[at - 1][..depth] == printed[at][..depth] { expect place[at - 1] <= place[at] }
      }
    }
  }
}

test "every label of the author's is printed, or else is named as unused" (draft: Draft) {
  Received { dataset, arrangement } = draft.source().read()
  room = Extent { width: 40 * em, height: 60 * em }
  sheets = compose(dataset, Layout(dataset, arrangement, Caption {}, room), room.width)
  printed = sheets.flat_map(sheet => sheet.headings.map(label_of))
  lost = draft.levels().flat_map(((paths, depth)) => {
    (suitable_order(paths, depth) else first_met(paths, depth)).filter(it => not printed.has(it))
  })

  expect dataset.unused_labels() == lost
}

test "words are printed alike as a label, as a level's name and in the caption" (
  scraps: List<Scrap>,
) {
  text = "{scraps.map(it => it.text).join("")}."
  source = Source {
    text: "A\tB\n{quoted(text)}\t1",
    shape: Shape { heading_rows: 1, label_columns: 1 },
    mark: :comma,
    names: [text],
  }

  Received { dataset, arrangement } = source.read()
  room = Extent { width: (text.size + 30) * em, height: 60 * em }
  layout = Layout(dataset, arrangement, Caption { number: text, title: text, note: text }, room)
  for lines in [layout.stack.parts[0].frame.stub_head, layout.number, layout.title, layout.note] {
    expect lines.join(" ") == dataset.levels[0].labels[0]
  }
}

// What may stand before a quote, and whether the quote then opens.
table Before | text: Str   | opens: Bool {
  space      | "a "        | true
  fixed      | "a\u{a0}"   | true
  thin       | "a\u{202f}" | true
  round      | "("         | true
  square     | "["         | true
  curly      | "\{"        | true
  single     | "‘"         | true
  double     | "“"         | true
  low        | "„"         | true
  angled     | "«"         | true
  letter     | "é"         | false
  digit      | "5"         | false
  stop       | "."         | false
  dash       | "–"         | false
  closed     | ")"         | false
  apostrophe | "’"         | false
  unquoted   | "”"         | false
}

table Quote | typed: Str | opening: Str | closing: Str {
  single    | "'"        | "‘"          | "’"
  double    | "\""       | "“"          | "”"
}

// Quotes that come together all face the same way.
data Quoting { first: List<Quote>, later: List<(Before, List<Quote>)> }

fn Quoting.text(self, shape: fn(Quote, Bool) -> Text) -> Text {
  later =
    @later.map(((before, run)) => before.text + run.map(it => shape(it, before.opens)).join(""))
  @first.map(it => shape(it, true)).join("") + later.join("") + "z"
}

fn Quoting.typed(self) -> Text { @text((quote, _) => quote.typed) }

fn Quoting.printed(self) -> Text {
  @text((quote, opens) => if opens { quote.opening } else { quote.closing })
}

test "quotes face the right way in all of a table's words, and stay straight in a value" (
  quoting: Quoting,
  is_list: Bool,
) {
  (typed, printed) = (quoting.typed(), quoting.printed())
  (cell, others) = (quoted(typed), if is_list { "" } else { "\tOther" })
  source = Source {
    text: "{cell}\t\t{cell}{others}\n{cell}\t{cell}\t{quoted("1:{typed}".replace("5", ""))}",
    separator: :tab,
    shape: Shape { heading_rows: 1, label_columns: 2 },
    mark: :comma,
    names: ["", typed],
  }

  Received { dataset, arrangement } = source.read()
  room = Extent { width: (8 * typed.size + 40) * em, height: (2 * typed.size + 40) * 2 * em }
  caption = Caption { number: typed, title: typed, note: typed }
  layout = Layout(dataset, arrangement, caption, room)
  [sheet] = compose(dataset, layout, room.width) else panic("there's one page")
  expect sheet.words.map(it => it.text).join(" ")
    == "{printed} {printed} {printed}, {printed} {printed}"
  expect sheet.headings.map(label_of) == [printed, printed, printed]
  expect sheet.values[0].figure.text() == "1:{typed}".replace("5", "")

  [float] = floats_in(to_latex(dataset, layout, Book {})) else panic("there's one page")
  expect float.caption == [printed, printed] and float.note == printed
  expect float.only().head[0].map(it => it.text) == ["{printed}, {printed}", printed]
  expect float.only().body.map(row => row[0].text) == [printed, printed]
}

test "a label that's typed with straight quotes and with curly ones is one label, in its own place" (
  quoting: Quoting,
) {
  (typed, printed) = (quoted(quoting.typed()), quoting.printed())
  text = "Place\tYear\tTons\nEly\t1900\t1\n{typed}\t1910\t2\n{printed}\t1920\t3"
  dataset = Source {
    ..guess_source(text, chosen_separator: :tab),
    orders: [[quoting.typed()]],
  }.read().dataset

  expect dataset.levels[0].labels == [printed, "Ely"]
  expect dataset.labels_of(1) == [printed, "1910"] and dataset.labels_of(2) == [printed, "1920"]
}
