import json
import test_tabs { css, open_tab, role }
import ./editing { Edit, Version }
import ./files/guess { guess_source }
import ./files/source { Shape, Source }
import ./setting/layout { Caption }
import ./table/rewording { Wording }
import ./helpers {
  begin_correction, census, flip_dividing, on_page, open_fitted, open_job, open_saved, open_stored,
  open_with, outlines, stored_job, verdict,
}

with test_tabs

test "the table, its arrangement, its caption and its page are there after a reload" {
  tab = open_with(census)
  tab.click("Move Year to the columns")
  tab.click(role(:tab, "Caption"))
  tab.type("Number", "Table 12")
  tab.click(role(:tab, "Page"))
  tab.click("Turn the page on its side")
  tab.reload()
  expect outlines(tab) == "Region / Level 3 Year"
  expect on_page(tab, 1, ".words text")[0] == "Table 12"
  expect tab.has_text(css(".verdict"), "the measure is 190 mm")
}

test "what's undone stays undone" {
  tab = open_fitted()
  tab.click("Undo")
  tab.reload()
  expect outlines(tab) == "Region / Sex Occupation Year"
}

test "two tabs work on one job, and neither can undo the other's change" {
  first = open_tab("/")
  second = open_tab("/")
  first.click("Move Year to the columns")
  second.click("Move Occupation to the rows")
  expect outlines(first) == "Region Occupation / Sex Year" and outlines(second) == outlines(first)
  expect first.is_disabled("Undo") and second.is_enabled("Undo")
}

test "a saved job whose outlines have lost a level is set aside, and the sample is shown" {
  tab = open_fitted()
  sound = tab.stored(:local, "job") else panic("it should be saved")
  damaged = sound.replace(`"rows":[0,3]`, `"rows":[0]`)
  tab.store(:local, "job", damaged)
  tab.reload()
  tab.click("Cancel")
  expect outlines(tab) == "Region Year / Sex Occupation"
  tab.click("Swap")
  expect tab.stored(:local, "job.unread") == damaged
}

test "the page goes on working when nothing can be saved" {
  tab = open_tab("/")
  tab.set_storage_full(true)
  tab.click("Move Sex to the rows")
  expect verdict(tab) == "Fits on 4 pages"
}

test "a correction isn't printed under the caption of a table from another tab" {
  first = open_with(census)
  second = open_tab("/")
  begin_correction(first)
  second.click("Table")
  second.click("Sample: Regression results, as a long list")
  first.click("Set this table")
  expect on_page(first, 1, ".value")[0] == "1 234,5"
  expect on_page(first, 1, ".words text") == ["Table 1", "Region, Year"]
}

type Meddling = retitles | rearranges | reorders | rewords | corrects | replaces

fn Meddling.done_to(self, before: Job) -> Job {
  match self {
    :retitles => Job { ..before, caption: Caption { title: "Theirs" } }
    :rearranges => Job { ..before, arrangement: before.arrangement.transposed() }
    :reorders => before.with_order(0, ["South", "North"])
    :rewords => before.printing_as(0, "South", "S.")
    :corrects =>
      Edit(Version(before.source), guess_source(census.replace("7,25", "8"))).applied_to(before)
    :replaces => Job.of_sample(:grain, Book {})
  }
}

test "a correction keeps what another tab did meanwhile, or else says that it won't" {
  set_time_limit(120s)
  mine = Job(guess_source(census), Caption { title: "Mine" }, Book {})
  meddling = each(Meddling.all)
  theirs = meddling.done_to(mine)
  corrected = census.replace("0,125", "0,5")
  tab = open_job(mine)
  begin_correction(tab)
  tab.type("The table's text", corrected)
  tab.store(:local, "job", json.encode(SavedJob.of(theirs)))

  is_warned = tab.has_text(css(".data"), "Another tab has changed")
  expect is_warned == (meddling is :corrects | :replaces)
  tab.click("Set this table")
  kept = if is_warned { mine } else { theirs }
  expect stored_job(tab) == Job { ..kept, source: Source { ..kept.source, text: corrected } }
  tab.click("Undo")
  expect stored_job(tab) == theirs
}

test "a saved table that's now refused is offered for mending" {
  // These labels were different until a word processor's line end was read as a space.
  var left = SavedJob.of(Job(guess_source("Town;Souls\nEly;7"), Caption {}, Book {}))
  left.source.text = "Town;Souls\nSt Ives;7\nSt\u{2028}Ives;5"
  tab = open_saved(left)
  expect tab.is_visible("Lines 2 and 3 both have a value for St Ives.")
}

// A job of two levels, both in the rows, in the form that it had before the dialog's later choices.
fn saved_earlier(text: Str, first_labels: List<Text>) -> Text {
  `{"source":{"text":`
    + json.quote(text)
    + `,"shape":{"heading_rows":1,"label_columns":1},"mark":"point","names":[],"orders":[`
    + json.encode(first_labels)
    + `]},"rows":[1,0],"columns":[],"book":{"width":156,"height":234},`
    + `"caption":{"number":"Table 3","title":"Workers' pay","note":""}}`
}

test "a table that was saved with no separator opens as it was, and has no change to discard" {
  tab = open_stored(saved_earlier("Town|Men|Women\nEly|1.5|2\nRye|3|4", ["Rye"]))
  expect on_page(tab, 1, ".of-rows") == ["Men", "Rye", "Ely", "Women", "Rye", "Ely"]
  expect on_page(tab, 1, ".words text")[0] == "Table 3" and on_page(tab, 1, ".value")[0] == "1,5"
  begin_correction(tab)
  expect tab.value("The cells are parted by a") == "bar"
  tab.press_in("Cancel", "escape")
  expect not tab.is_visible("Set this table")
}

test "a name that an older edit left behind, for a level that's gone, is no change to discard" {
  stored = saved_earlier("Town;Men;Women\nEly;1;2", [])
  tab = open_stored(stored.replace(`"names":[]`, `"names":["","Sex","Year"]`))
  expect outlines(tab) == "Sex Town / "
  begin_correction(tab)
  tab.press_in("Cancel", "escape")
  expect not tab.is_visible("Set this table")
}

test "a wide table that was saved before it could be divided opens whole, and keeps the switch" {
  text = "Town;Men;Women\nEly;{"1".repeat(40)};{"2".repeat(40)}"
  tab = open_stored(
    saved_earlier(text, []).replace(`"rows":[1,0],"columns":[]`, `"rows":[0],"columns":[1]`)
  )
  expect verdict(tab).starts_with("Too wide")
  flip_dividing(tab)
  tab.click("Undo")
  expect verdict(tab).starts_with("Too wide")
    and not tab.is_checked("Divide a wide table into parts")
  tab.click("Redo")
  tab.reload()
  expect verdict(tab) == "Fits on 1 page, in 2 parts"
}

test "a saved table that was cut at its commas is mended by the separator, and Undo takes that back" {
  set_time_limit(120s)
  text = "Region\tMen, 1900\tWomen, 1900\nNorth\t1,5\t2,5\nSource: census, 1900, vol. 2"
  tab = open_stored(saved_earlier(text, []))
  cut = on_page(tab, 1, ".value")
  expect cut[..2] == ["5 2", "5"]
  begin_correction(tab)
  tab.type("The cells are parted by a", "tab")
  expect tab.value("The text writes decimals with a") == "comma"
  tab.click("Set this table")
  expect on_page(tab, 1, ".value") == ["1,5", "2,5"]
  tab.click("Undo")
  expect on_page(tab, 1, ".value") == cut
  tab.click("Redo")
  expect on_page(tab, 1, ".value") == ["1,5", "2,5"]
}

test "a table that was saved with straight quotes keeps its arrangement, its order and its caption" {
  tab = open_stored(saved_earlier("Place;Men;Women\nEly;1;2\nCôte d'Or;3;4", ["Côte d'Or", "Ely"]))
  expect on_page(tab, 1, ".of-rows") == ["Men", "Côte d’Or", "Ely", "Women", "Côte d’Or", "Ely"]
  expect on_page(tab, 1, ".words text") == ["Table 3", "Workers’ pay", "Place"]
}

test "a saved table whose labels are now one is offered for mending, and loses nothing by it" {
  text = "Place;Men;Women\nEly;1;2\nd'Or;3;4\nd’Or;5;6"
  tab = open_stored(saved_earlier(text, ["d'Or", "Ely"]))
  expect tab.is_visible("Lines 3 and 4 both have a value for d’Or, Men.")
  tab.type("The table's text", text.replace("d’Or", "Rye"))
  tab.click("Set this table")
  expect on_page(tab, 1, ".of-rows")[..4] == ["Men", "d’Or", "Ely", "Rye"]
  expect on_page(tab, 1, ".words text")[0] == "Table 3"
}

// A text for each reason that a table is refused.
table Refused | text: Str {
  quotes      | "Region;Year;Men\n\"North;1900;1"
  extra       | "Region;Year;Men\nNorth;1900;1;2"
  same        | "Region;Year;Men\nNorth;1900;1\nNorth;1900;2"
  empty       | "Region;Year;Men"
}

test "a saved job that can't be read is whole again once its text is mended" {
  set_time_limit(120s)
  began = Job(guess_source(census), Caption { title: "Mine" }, Book { width: 200 })
  mine = Job { ..began.with_order(0, ["South"]), arrangement: began.arrangement.transposed() }
  var left = SavedJob.of(mine)
  left.source.text = each(Refused.all).text
  tab = open_saved(left)
  expect tab.value("The table's text") == left.source.text
  tab.type("The table's text", census)
  tab.click("Set this table")
  expect stored_job(tab) == mine
  tab.reload()
  expect not tab.is_visible("Set this table")
}

test "mending a saved job keeps the wordings whose labels are left, though its levels change" {
  began = Job(guess_source(census), Caption {}, Book {}).printing_as(0, "North", "N.")
  var left = SavedJob.of(began.printing_as(0, "South", "S."))
  left.source.text = Refused.empty.text
  tab = open_saved(left)
  tab.type(
    "The table's text",
    each("Region;Year;A;B\nNorth;1900;1;2", "Region;Year;A\nNorth;1900;1"),
  )
  tab.click("Set this table")
  expect stored_job(tab)?.wordings == began.wordings
}

test "mending a saved job takes what was set on a level to where that level has moved" {
  text = "Place;Sex;V\nEly;Men;1\nd'Or;Men;2\nRye;Women;3"
  named = Source { ..guess_source(text), names: ["Town"], orders: [["Rye"]] }
  var left = SavedJob.of(Job(named, Caption {}, Book {}).printing_as(0, "Ely", "E."))
  left.source.text = "{text}\nd’Or;Men;2"
  tab = open_saved(left)
  tab.type("The table's text", ";;V\nMen;Ely;1\nMen;d'Or;2\nWomen;Rye;3")
  tab.click("Set this table")
  expect on_page(tab, 1, ".of-rows") == ["Rye", "Women", "E.", "Men", "d’Or", "Men"]
  expect on_page(tab, 1, ".words text") == ["Town"]
}

test "a wording that was saved with nothing to see is no wording" {
  var left = SavedJob.of(Job(guess_source("Town;Souls\nEly;7\nRye;5"), Caption {}, Book {}))
  left.wordings = [Wording { level: 0, label: "Ely", words: "\u{200b} \u{2060}" }]
  tab = open_saved(left)
  expect on_page(tab, 1, ".of-rows") == ["Ely", "Rye"] and tab.count(css(".held-back")) == 0
}

test "a table that was saved before labels could be reworded has no wordings" {
  tab = open_stored(saved_earlier("Town;Men;Women\nEly;1;2", []))
  expect on_page(tab, 1, ".of-rows") == ["Men", "Ely", "Women", "Ely"]
  expect stored_job(tab) is some(job) and job.wordings.is_empty()
}

// Each of its parishes has a code of its own, so the two levels make a diagonal.
fn parish_list() -> Job {
  lines = List.filled_by(1200, at => "{at};Parish {at};{at},5")
  Job(
    guess_source("Code;Parish;Souls\n{lines.join("\n")}", Shape {
      heading_rows: 1,
      label_columns: 2,
    }),
    Caption {},
    Book {},
  )
}

test "a long list that's spread across the columns doesn't repeat them all on every page" {
  set_time_limit(120s)
  tab = open_job(parish_list())
  tab.click("Move Parish to the columns")
  expect tab.count(css(".heading.of-columns")) <= 10_000
}

test "however a long list is arranged, it's drawn whole if it fits, and any pages left out are counted" {
  set_time_limit(5m)
  list = parish_list()
  outline: [Int] = [0, 1]
  cut = each(0..=2)
  chosen = Arrangement.of(outline[..cut], outline[cut..], 2) else panic("it has both")
  tab = open_job(Job { ..list, arrangement: chosen })
  pages = Layout(list.source.read().dataset, chosen, Caption {}, Book {}.room()).pages.size
  drawn = tab.count(css(".page"))
  expect drawn >= 1 and tab.count(css(".heading.of-columns")) <= 10_000
  if verdict(tab).starts_with("Fits") { expect tab.count(css(".value")) == 1200 }
  notices = List.filled(
    min(pages - drawn, 1),
    "{pages - drawn} more pages will be drawn once the table is narrower.",
  )
  expect tab.texts(css(".desk .hint")) == notices
}
