import ../editing { Edit, Version }
import ../files/guess { guess_source }
import ../files/source { LabelColumns, Shape, Source }
import ../helpers { in_lines, quoted }
import ../job { Job }
import ../setting/book { Book }
import ../setting/layout { Caption }
import ../texts { Scrap, Spelling }

fn as_sent(text: Str) -> Dataset { guess_source(in_lines(text)).read().dataset }

const moves = "From;Kent;Essex / Kent;1;2 / Essex;3;4 / Surrey;5;6"

// The labels of the rows, after these have been typed for them in turn.
fn rows_after(entries: [(Str, Str)]) -> List<Text> {
  var wordings = List<Wording>()
  for (label, typed) in entries { wordings = with_wording(wordings, 0, label, typed) }
  printed = reworded(as_sent(moves), wordings)
  expect printed.levels[1].labels == ["Kent", "Essex"]
  in_print = Map.of(County.all, it => (it.label, printed.levels[0].labels[Int(it)]))
  expect held_back(wordings, as_sent(moves), printed)
    == wordings.filter(it => in_print[it.label] != it.words)
  printed.levels[0].labels
}

test "a wording is tidied and curled, and is for its own level alone" {
  expect rows_after([("Kent", "  King's   Lynn ")]) == ["King’s Lynn", "Essex", "Surrey"]
  expect rows_after([("Essex", "E."), ("Essex", "Ess.")]) == ["Kent", "Ess.", "Surrey"]
}

test "typing nothing, or only spaces, takes a wording away" {
  wordings = with_wording([], 0, "Kent", "K.")
  expect with_wording(wordings, 0, "Kent", each("", "  ", "\u{a0}\t")) == []
  expect with_wording(wordings, 1, "Kent", "") == wordings
}

test "typing the same words again changes nothing" {
  wordings = with_wording(with_wording([], 0, "Kent", "K."), 0, "Essex", "E.")
  expect with_wording(wordings, 0, "Kent", " K. ") == wordings
}

test "a wording is held back while another label is printed in its words" {
  expect rows_after([("Kent", "Essex")]) == ["Kent", "Essex", "Surrey"]
  expect rows_after([("Essex", "It's"), ("Kent", "It’s")]) == ["Kent", "It’s", "Surrey"]
  expect rows_after([("Kent", "Essex"), ("Essex", "E.")]) == ["Essex", "E.", "Surrey"]
  expect rows_after([("Kent", "Essex"), ("Essex", "Kent")]) == ["Essex", "Kent", "Surrey"]
  expect rows_after([("Kent", "Essex"), ("Essex", "Essex")]) == ["Kent", "Essex", "Surrey"]
}

test "the author's words always come back, though other wordings had taken them" {
  chain: List<(Str, Str)> = [("Kent", "K."), ("Essex", "Kent"), ("Surrey", "Essex")]
  expect rows_after(chain) == ["K.", "Kent", "Essex"]
  expect rows_after(chain + [("Kent", "")]) == ["Kent", "Essex", "Surrey"]
}

test "a wording that looks like its own label is printed, though another wording wants that look" {
  expect rows_after([("Essex", "Kent"), ("Kent", "Ke\u{ad}nt")])
    == ["Ke\u{ad}nt", "Essex", "Surrey"]
}

table County | label: Str {
  kent       | "Kent"
  essex      | "Essex"
  surrey     | "Surrey"
}

// There are few of these, so that they often clash.
table Entry | typed: Str {
  blank     | ""
  kent      | "Kent"
  essex     | "Essex"
  surrey    | "Surrey"
  other     | "Other"
}

test "whatever is typed, no two labels read alike, and a wording only gives way to its like" (
  entries: List<(County, Entry)>,
) {
  var wanted = Map<Text, Text>()
  for (county, entry) in entries { wanted[county.label] = entry.typed }
  printed = rows_after(entries.map(((county, entry)) => (county.label, entry.typed)))
  expect Set.of(printed).size == 3
  for at, county in County.all {
    words = wanted.get(county.label) else ""
    is_taken = words.is_empty() or printed.has(words)
    expect printed[at] == words or (printed[at] == county.label and is_taken)
  }
}

type Row = Int where 0 <= it <= 2

fn reading(text: Str) -> Str {
  Spelling.all.first_where(it => it.text == text)?.reading else panic("it's one of those")
}

test "however labels and wordings are spelled, a wording is printed unless a reader would be misled" (
  sent: (Spelling, Spelling),
  entries: List<(Row, Spelling)>,
) {
  labels = Set.of([sent.0, sent.1, :other].map(it => Text(it.text))).keys()
  dataset = as_sent("Town;V / {labels.map(it => "{it};1").join(" / ")}")
  var wordings = List<Wording>(), wanted = copy labels
  for (row, spelling) in entries {
    at = row % labels.size
    wordings = with_wording(wordings, 0, labels[at], spelling.text)
    wanted[at] = if spelling == :unseen { labels[at] } else { spelling.text }
  }

  printed = reworded(dataset, wordings).levels[0].labels
  has_clash = Set.of(wanted.map(it => Text(reading(it)))).size < labels.size
  expect has_clash or printed == wanted
  for at, words in printed {
    is_alone = printed.count(it => reading(it) == reading(words)) == 1
    expect words == labels[at] or (words == wanted[at] and is_alone)
  }
}

// A table with one label that's given, among the rows or else over the columns.
fn sent_with(label: Str, is_row: Bool) -> Dataset {
  (row, column) = if is_row { (label, "Kent") } else { ("Kent", label) }
  Source {
    text: "From;Essex;{quoted(column)}\n{quoted(row)};1;2\nEssex;3;4",
    separator: :semicolon,
    shape: Shape { heading_rows: 1, label_columns: 1 },
    mark: :comma,
  }.read().dataset
}

test "a reworded table is the one that the author would have sent with those words" (
  before: List<Scrap>,
  after: List<Scrap>,
  is_row: Bool,
) {
  typed = "{before.map(it => it.text).join("")}.{after.map(it => it.text).join("")}"
  wordings = with_wording([], if is_row { 0 } else { 1 }, "Kent", typed)
  expect reworded(sent_with("Kent", is_row), wordings) == sent_with(typed, is_row)
}

// Where Kent's wording is after an edit, if it was made in this level.
fn level_after(level: Size, before: (Str, LabelColumns), after: (Str, LabelColumns)) -> Int? {
  [was, now] = [before, after].map(((text, label_columns)) => {
    guess_source(in_lines(text), Shape { heading_rows: 1, label_columns })
  }) else panic("there are two")

  job = Job(was, Caption {}, Book {}).printing_as(level, "Kent", "K.")
  Edit(Version(was), now).applied_to(job).wordings.first()?.level
}

test "a wording goes with its label, though another level has the same one" {
  name = each("From", "")
  before = "{name};Kent;Essex / Kent;1;2 / Essex;3;4"
  after = "{name};Kent;Essex / {each("Essex", "Surrey")};3;4"
  expect level_after(0, (before, 1), (after, 1)) is none
  expect level_after(1, (before, 1), (after, 1)) == 1
}

test "a wording follows its level when another is added or removed before it" {
  name = each("From", "")
  short = "{name};Kent;Essex / Kent;1;2 / Essex;3;4"
  long = "Year;{name};Kent;Essex / 1900;Kent;1;2 / 1900;Essex;3;4"
  for level in 0..2 {
    expect level_after(level, (short, 1), (long, 2)) == level + 1
    expect level_after(level + 1, (long, 2), (short, 1)) == level
  }
}

test "a wording follows a level that's moved or renamed, and goes with one that's removed" {
  list = ("From;To;Souls / Kent;Essex;1 / Essex;Kent;2", LabelColumns(2))
  expect level_after(0, list, ("To;From;Souls / Essex;Kent;1 / Kent;Essex;2", 2)) == 1
  expect level_after(0, list, ("Born;To;Souls / Kent;Essex;1 / Essex;Kent;2", 2)) == 0
  expect level_after(0, list, ("To;Souls / Essex;1 / Kent;2", 1)) is none
  expect level_after(1, list, ("To;Souls / Essex;1 / Kent;2", 1)) == 0
  turned = ";Kent;Essex / Men;1;3 / Women;2;4"
  expect level_after(0, (";Men;Women / Kent;1;2 / Essex;3;4", 1), (turned, 1)) == 1
}
