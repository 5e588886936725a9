// What has been set on a level, through an edit of the data.
import test_tabs { BrowserTab, css, open_tab }
import ./helpers {
  begin_correction, begin_new_table, drag_label, in_lines, on_page, open_with, outlines, print_as,
  show_labels,
}

with test_tabs

fn retype(tab: BrowserTab, text: Str) { tab.type("The table's text", in_lines(text)) }

fn begin_edit(tab: BrowserTab, text: Str) {
  begin_correction(tab)
  retype(tab, text)
}

fn warnings(tab: BrowserTab) -> List<Text> { tab.texts(css(".data .alert")) }

const move_opening = "These levels seem to have moved, and what you set on each goes with it: "

// Each level in the dialog, with the name that's typed beside its labels.
fn listed_levels(tab: BrowserTab) -> List<Text> {
  labels = tab.texts(css(".found-levels small"))
  List.filled_by(labels.size, at => "{tab.value("Name of level {at + 1}")}: {labels[at]}")
}

// The values as they're read, along each line of the first page.
fn values_as_read(tab: BrowserTab) -> List<Text> {
  (values, boxes) = (tab.texts(css(".value")), tab.bounding_boxes(css(".value")))
  List
    .filled_by(values.size, at => at)
    .sorted_by(at => (boxes[at].y.round(), boxes[at].x.round()))
    .map(at => values[at])
}

test "wordings stay over their own values when two rows of headings change places" {
  set_time_limit(120s)
  tab = open_with(in_lines(";Men;;Total; / County;Town;Total;Town;Total / Kent;1;2;3;4"))
  tab.set_reduced_motion(true)
  show_labels(tab, "Level 2")
  print_as(tab, "Men", "Males")
  print_as(tab, "Total", "Both sexes")
  begin_edit(tab, ";Town;;Total; / County;Men;Total;Men;Total / Kent;1;3;2;4")
  said = warnings(tab)
  tab.click("Set this table")
  for _ in 0..2 {
    expect on_page(tab, 1, ".of-columns")
      == ["Males", "Both sexes", "Town", "Total", "Town", "Total"]
    expect values_as_read(tab) == ["1", "2", "3", "4"]
    tab.reload()
  }

  expect said == ["{move_opening}Level 2 (was level 3), Level 3 (was level 2)."]
}

const by_sex = "County;Men;;Women; / ;Town;Country;Town;Country / Kent;1;2;3;4"
const by_place = "County;Town;;Country; / ;Men;Women;Men;Women / Kent;1;3;2;4"

fn begin_named(tab: BrowserTab) {
  begin_new_table(tab, in_lines(by_sex))
  tab.type("Name of level 2", "Sex")
  tab.type("Name of level 3", "Place")
}

test "a typed name and a place in the outlines go with a level that's moved, or given new labels" {
  set_time_limit(120s)
  tab = open_tab("/")
  tab.set_reduced_motion(true)
  begin_named(tab)
  tab.click("Set this table")
  tab.click("Move Sex to the rows")
  begin_edit(tab, by_place)
  expect listed_levels(tab) == [": Kent", "Place: Town, Country", "Sex: Men, Women"]
  expect warnings(tab) == ["{move_opening}Place (was level 3), Sex (was level 2)."]
  tab.click("Set this table")
  expect on_page(tab, 1, ".words text") == ["Table 1", "County, Sex"]
  expect on_page(tab, 1, ".heading") == ["Town", "Country", "Kent", "Men", "Women"]
  expect values_as_read(tab) == ["1", "2", "3", "4"]

  begin_edit(tab, by_place.replace("Men", "M").replace("Women", "F"))
  expect warnings(tab) == []
  tab.click("Set this table")
  expect on_page(tab, 1, ".words text") == ["Table 1", "County, Sex"]
  expect on_page(tab, 1, ".of-rows") == ["Kent", "M", "F"]
}

test "wordings and an order outlast corrected headings, and then a level that's added" {
  set_time_limit(120s)
  body = "Kent;Dover;1;2 / ;Deal;3;4 / Essex;Epping;5;6"
  rows: List<Text> = ["Essex", "Epping", "K.", "Dov.", "Deal"]
  tab = open_with(in_lines("Parish;County;1900;1910 / {body}"))
  tab.set_reduced_motion(true)
  show_labels(tab, "County")
  print_as(tab, "Dover", "Dov.")
  show_labels(tab, "Parish")
  print_as(tab, "Kent", "K.")
  drag_label(tab, "Essex", onto: "Kent")
  begin_edit(tab, "County;Parish;1900;1910 / {body}")
  expect warnings(tab) == []
  tab.click("Set this table")
  expect on_page(tab, 1, ".of-rows") == rows
  expect on_page(tab, 1, ".words text") == ["Table 1", "County, Parish"]

  begin_edit(tab, "Region;County;Parish;1900;1910 / South;{body.replace(" / ", " / ;")}")
  tab.type("Columns of labels", "3")
  expect listed_levels(tab)[1] == ": Essex, Kent"
  expect warnings(tab) == ["{move_opening}County (was level 1), Parish (was level 2)."]
  tab.click("Set this table")
  expect on_page(tab, 1, ".of-rows") == ["South"] + rows
}

test "levels that have the same labels are told apart by their headings" {
  set_time_limit(120s)
  tab = open_with(in_lines("From;To;V / A;B;1 / B;A;2"))
  show_labels(tab, "From")
  print_as(tab, "A", "Ayr")
  begin_edit(tab, "To;From;V / B;A;1 / A;B;2")
  tab.click("Set this table")
  expect on_page(tab, 1, ".words text") == ["Table 1", "From, To"]
  expect on_page(tab, 1, ".of-rows") == ["Ayr", "B", "B", "A"]
  expect on_page(tab, 1, ".value") == ["1", "2"]
}
