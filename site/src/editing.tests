// What has been set on a level, through an edit of the data.
import test_tabs { BrowserTab, css, open_tab }
import ./files/source { Shape, Source }
import ./helpers {
  begin_correction, begin_new_table, drag_label, edit_data, in_lines, on_page, open_job, open_with,
  outlines, print_as, retype, show_labels, stored_job, warnings,
}
import ./job { Job }
import ./setting/book { Book }
import ./setting/layout { Caption }
import ./table/rewording { words_for }

with test_tabs

const move_opening = "These levels seem to have moved, and what you set on each goes with it: "

// Each level in the dialog, with the name that's typed beside its labels.
fn listed_levels(tab: BrowserTab) -> List<Text> {
  labels = tab.texts(css(".found-levels small"))
  List.filled_by(labels.size, at => "{tab.value("Name of level {at + 1}")}: {labels[at]}")
}

// The values as they're read, along each line of the first page.
fn values_as_read(tab: BrowserTab) -> List<Text> {
  (values, boxes) = (tab.texts(css(".value")), tab.bounding_boxes(css(".value")))
  List
    .filled_by(values.size, at => at)
    .sorted_by(at => (boxes[at].y.round(), boxes[at].x.round()))
    .map(at => values[at])
}

test "wordings stay over their own values when two rows of headings change places" {
  set_time_limit(120s)
  tab = open_with(in_lines(";Men;;Total; / County;Town;Total;Town;Total / Kent;1;2;3;4"))
  tab.set_reduced_motion(true)
  show_labels(tab, "Level 2")
  print_as(tab, "Men", "Males")
  print_as(tab, "Total", "Both sexes")
  begin_correction(tab)
  retype(tab, ";Town;;Total; / County;Men;Total;Men;Total / Kent;1;3;2;4")
  said = warnings(tab)
  tab.click("Set this table")
  for _ in 0..2 {
    expect on_page(tab, 1, ".of-columns")
      == ["Males", "Both sexes", "Town", "Total", "Town", "Total"]
    expect values_as_read(tab) == ["1", "2", "3", "4"]
    tab.reload()
  }

  expect said == ["{move_opening}Level 2 (was level 3), Level 3 (was level 2)."]
}

const by_sex = "County;Men;;Women; / ;Town;Country;Town;Country / Kent;1;2;3;4"
const by_place = "County;Town;;Country; / ;Men;Women;Men;Women / Kent;1;3;2;4"

fn begin_named(tab: BrowserTab) {
  begin_new_table(tab, in_lines(by_sex))
  tab.type("Name of level 2", "Sex")
  tab.type("Name of level 3", "Place")
}

test "a typed name and a place in the outlines go with a level that's moved, or given new labels" {
  set_time_limit(120s)
  tab = open_tab("/")
  tab.set_reduced_motion(true)
  begin_named(tab)
  tab.click("Set this table")
  tab.click("Move Sex to the rows")
  begin_correction(tab)
  retype(tab, by_place)
  expect listed_levels(tab) == [": Kent", "Place: Town, Country", "Sex: Men, Women"]
  expect warnings(tab) == ["{move_opening}Place (was level 3), Sex (was level 2)."]
  tab.click("Set this table")
  expect on_page(tab, 1, ".words text") == ["Table 1", "County, Sex"]
  expect on_page(tab, 1, ".heading") == ["Town", "Country", "Kent", "Men", "Women"]
  expect values_as_read(tab) == ["1", "2", "3", "4"]

  begin_correction(tab)
  retype(tab, by_place.replace("Men", "M").replace("Women", "F"))
  expect warnings(tab) == []
  tab.click("Set this table")
  expect on_page(tab, 1, ".words text") == ["Table 1", "County, Sex"]
  expect on_page(tab, 1, ".of-rows") == ["Kent", "M", "F"]
}

test "wordings and an order outlast corrected headings, and then a level that's added" {
  set_time_limit(120s)
  body = "Kent;Dover;1;2 / ;Deal;3;4 / Essex;Epping;5;6"
  rows: List<Text> = ["Essex", "Epping", "K.", "Dov.", "Deal"]
  tab = open_with(in_lines("Parish;County;1900;1910 / {body}"))
  tab.set_reduced_motion(true)
  show_labels(tab, "County")
  print_as(tab, "Dover", "Dov.")
  show_labels(tab, "Parish")
  print_as(tab, "Kent", "K.")
  drag_label(tab, "Essex", onto: "Kent")
  begin_correction(tab)
  retype(tab, "County;Parish;1900;1910 / {body}")
  expect warnings(tab) == []
  tab.click("Set this table")
  expect on_page(tab, 1, ".of-rows") == rows
  expect on_page(tab, 1, ".words text") == ["Table 1", "County, Parish"]

  begin_correction(tab)
  retype(tab, "Region;County;Parish;1900;1910 / South;{body.replace(" / ", " / ;")}")
  tab.type("Columns of labels", "3")
  expect listed_levels(tab)[1] == ": Essex, Kent"
  expect warnings(tab) == ["{move_opening}County (was level 1), Parish (was level 2)."]
  tab.click("Set this table")
  expect on_page(tab, 1, ".of-rows") == ["South"] + rows
}

test "levels that have the same labels are told apart by their headings" {
  set_time_limit(120s)
  tab = open_with(in_lines("From;To;V / A;B;1 / B;A;2"))
  show_labels(tab, "From")
  print_as(tab, "A", "Ayr")
  edit_data(tab, "To;From;V / B;A;1 / A;B;2")
  expect on_page(tab, 1, ".words text") == ["Table 1", "From, To"]
  expect on_page(tab, 1, ".of-rows") == ["Ayr", "B", "B", "A"]
  expect on_page(tab, 1, ".value") == ["1", "2"]
}

// There are few of these, so that levels often share some.
table Labels | letters: Str {
  first      | "A B"
  wider      | "A B C"
  later      | "B C"
  last       | "C D"
  apart      | "E F"
}

table Heading | text: Str {
  blank       | ""
  from        | "From"
  to          | "To"
}

data DrawnLevel { labels: Labels, heading: Heading }

fn DrawnLevel.words(self) -> List<Text> { @labels.letters.words().list().map(Text) }

// Only the levels that are down the left have their headings written.
data Drawn { down: List<DrawnLevel>, across: List<Labels> }
  where 1 <= down.size <= 2 and across.size <= 2

fn Drawn.levels(self) -> List<DrawnLevel> {
  @down + @across.map(labels => DrawnLevel { labels, heading: :blank })
}

fn Drawn.place(self, level: Int) -> Text {
  if level < @down.size { "column {level}" } else { "row {level - @down.size}" }
}

fn combinations(levels: [DrawnLevel]) -> List<List<Text>> {
  first = levels.first() else return [[]]
  first.words().flat_map(label => combinations(levels[1..]).map(rest => [label] + rest))
}

fn Drawn.source(self) -> Source {
  columns = combinations(@levels()[@down.size..])
  head = List.filled_by(max(@across.size, 1), depth => {
    @down.map(it => Text(it.heading.text)) + columns.map(it => it.get(depth) else "Tons")
  })

  body = combinations(@down).map(labels => labels + columns.map(_ => Text("1")))
  Source {
    text: (head + body).map(line => line.join(";")).join("\n"),
    separator: :semicolon,
    shape: Shape { heading_rows: head.size, label_columns: @down.size },
    mark: :comma,
  }
}

// Each level has a name and wordings that tell its number, and its labels in reverse.
fn Drawn.marked_job(self) -> Job {
  names = List.filled_by(@levels().size, at => "Name {at}")
  var job = Job(Source { ..@source(), names }, Caption {}, Book {})
  job.arrangement = job.arrangement.transposed()
  for at, level in @levels() {
    job = job.with_order(at, level.words().reversed())
    for label in level.words() { job = job.printing_as(at, label, "{label}{at}") }
  }

  job
}

// The rule as the README gives it: for each new level, the old one that it's paired with.
fn origins_by_the_rule(before: Drawn, after: Drawn) -> List<Size?> {
  var origins = List<Size?>.filled(after.levels().size, none)
  loop {
    var best: (Size, Size)? = none, best_score = 0
    for from, was in before.levels() {
      for to, now in after.levels() {
        if origins.has(from) or origins[to] is not none { continue }
        score = 4 * was.words().count(label => now.words().has(label))
          + (if was.heading != :blank and was.heading == now.heading { 2 } else { 0 })
          + (if before.place(from) == after.place(to) { 1 } else { 0 })
        if score > best_score { (best, best_score) = ((from, to), score) }
      }
    }

    (from, to) = best else return origins
    origins[to] = from
  }
}

// `job` is what became of the marked job of `before`, and `has_moves` is whether the dialog said
// so.
fn expect_carried(before: Drawn, after: Drawn, job: Job, has_moves: Bool) {
  (began, edited) = (before.marked_job(), after.source())
  origins = origins_by_the_rule(before, after)
  expect has_moves == any to, origin in origins {
    origin is some(from) and before.place(from) != after.place(to)
  }

  received = job.source.read()
  has_same_shape = began.source.shape == edited.shape and before.levels().size == origins.size
  if not has_same_shape { expect job.arrangement == received.arrangement }
  for to, level in received.dataset.levels {
    (now, origin) = (after.levels()[to], origins[to])
    kept =
      origin.map(from => before.levels()[from].words().filter(it => now.words().has(it))) else []
    expect (level.name else "") == (origin.map(from => "Name {from}") else now.heading.text)
    expect level.labels == kept.reversed() + now.words().filter(it => not kept.has(it))
    for label in now.words() {
      expect words_for(job.wordings, to, label)
        == if origin is some(from) and kept.has(label) { some("{label}{from}") } else { none }
    }

    if has_same_shape and origin is some(from) {
      expect job.arrangement.rows.find(to) == began.arrangement.rows.find(from)
      expect job.arrangement.columns.find(to) == began.arrangement.columns.find(from)
    }
  }
}

test "after any edit, each level has all that was set on the one it's paired with, and nothing else" (
  before: Drawn,
  after: Drawn,
) {
  began = before.marked_job()
  made = Edit(Version(began.source), after.source())
  expect_carried(before, after, made.applied_to(began), not made.moves.is_empty())
}

fn drawn(down: [Labels], across: [Labels]) -> Drawn {
  Drawn { down: down.map(labels => DrawnLevel { labels, heading: :blank }), across }
}

test "the dialog does the same, where a level is added, removed, replaced or sent across" {
  set_time_limit(120s)
  before = drawn([:first], [:last])
  after = each(
    drawn([:apart, :first], [:last]),
    drawn([:first, :apart], [:last]),
    drawn([:last], []),
    drawn([:last], [:apart]),
    drawn([:last], [:wider]),
  )

  edited = after.source()
  tab = open_job(before.marked_job())
  begin_correction(tab)
  retype(tab, edited.text)
  tab.type("Columns of labels", "{edited.shape.label_columns}")
  has_moves = tab.has_text(css(".data"), move_opening)
  tab.click("Set this table")
  expect_carried(before, after, stored_job(tab) else panic("it's saved"), has_moves)
}

// This asks nothing of how levels are paired.
test "however the levels of a text are shuffled, the pages stay as they were" {
  set_time_limit(120s)
  sent = [Labels.first, :wider, :later].list()
  shuffled = each([0, 2, 1], [1, 0, 2], [1, 2, 0], [2, 0, 1], [2, 1, 0]).map(at => sent[at])
  (before, after) = (drawn(sent[..1], sent[1..]), drawn(shuffled[..1], shuffled[1..]))
  tab = open_job(before.marked_job())
  words = on_page(tab, 1, ":is(.heading, .words)")
  edit_data(tab, after.source().text)
  expect on_page(tab, 1, ":is(.heading, .words)") == words
}

test "a name that's typed in the dialog follows its level if the text is then changed" {
  set_time_limit(120s)
  tab = open_tab("/")
  begin_named(tab)
  if each(false, true) {
    tab.click("Set this table")
    begin_correction(tab)
  }

  tab.type("Name of level 2", "Gender")
  retype(tab, by_place)
  expect listed_levels(tab) == [": Kent", "Place: Town, Country", "Gender: Men, Women"]
  tab.type("Name of level 3", "")
  retype(tab, by_sex)
  expect listed_levels(tab) == [": Kent", ": Men, Women", "Place: Town, Country"]
}

test "names outlast whatever is tried on the way through an edit" {
  set_time_limit(120s)
  tab = open_tab("/")
  begin_named(tab)
  tab.click("Set this table")
  begin_correction(tab)
  tab.type("Name of level 1", "Shire")
  retype(tab, "")
  tab.type("Columns of labels", "3")
  tab.type("The cells are parted by a", "bar")
  tab.add_file("new.csv", "text/csv", in_lines(by_place).replace(";", ",").bytes)
  tab.drop_files(css(".drop-zone"), ["new.csv"])
  expect listed_levels(tab) == ["Shire: Kent", "Place: Town, Country", "Sex: Men, Women"]
}

test "a new table's names are cleared by another shape or separator" {
  tab = open_tab("/")
  begin_named(tab)
  (field, other, first) =
    each(("Columns of labels", "2", "1"), ("The cells are parted by a", "bar", "semicolon"))
  tab.type(field, other)
  tab.type(field, first)
  expect listed_levels(tab) == [": Kent", ": Men, Women", ": Town, Country"]
}
