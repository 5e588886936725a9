import test_tabs { BrowserTab, css, open_tab, wait }
import ../helpers { on_page, open_fitted, outlines, verdict }

with test_tabs

const as_it_came = "Region Year / Sex Occupation"

// Lifts Occupation, and holds it over the top of the rows.
fn hold_occupation_over_rows(tab: BrowserTab) {
  tab.resize(1280, 800)
  tab.hover(css(".level strong", text: "Occupation"))
  tab.pointer_down()
  tab.point_at(css(".outline.of-rows .levels"), 100.0, 30.0)
  tab.point_at(css(".outline.of-rows .levels"), 100.0, 6.0)
  wait(300ms)
}

test "moving two levels regroups the same values, and the table fits" {
  before = open_tab("/", browser: "other").texts(css(".value")).sorted()
  tab = open_fitted()
  expect outlines(tab) == "Region Occupation / Sex Year"
  expect verdict(tab) == "Fits on 2 pages"
  expect tab.texts(css(".outline .count")) == ["48 rows", "8 columns"]
  expect tab.texts(css(".value")).sorted() == before
  years: List<Text> = ["1890", "1900", "1910", "1920"]
  for page in [1, 2] {
    expect on_page(tab, page, ".of-columns") == ["Men", "Women"] + years + years
  }

  expect on_page(tab, 2, ".of-rows")[0] == "Capital District"
  expect tab.is_focused("Move Occupation to the columns")
}

test "the pages follow a drag before it's dropped, and it's one step to undo" {
  tab = open_tab("/")
  hold_occupation_over_rows(tab)
  expect on_page(tab, 1, ".of-columns") == ["Men", "Women"]
  expect tab.is_disabled("Undo")
  tab.pointer_up()
  expect outlines(tab) == "Occupation Region Year / Sex"
  tab.click("Undo")
  expect outlines(tab) == as_it_came and tab.is_disabled("Undo")
}

test "Escape during a drag puts the table back" {
  tab = open_tab("/")
  too_wide = verdict(tab)
  hold_occupation_over_rows(tab)
  expect verdict(tab) != too_wide
  tab.press("escape")
  tab.pointer_up()
  expect outlines(tab) == as_it_came and verdict(tab) == too_wide and tab.is_disabled("Undo")
}

test "a level can be moved with the keys" {
  tab = open_tab("/")
  tab.press_in("Move Sex", "space")
  tab.press("down")
  tab.press("space")
  expect outlines(tab) == "Region Year / Occupation Sex"
}

test "either outline can be empty, and every value is still there" {
  tab = open_tab("/")
  tab.click("Move Region to the columns")
  tab.click("Move Year to the columns")
  expect tab.texts(css(".outline .count")) == ["1 row", "384 columns"]
  expect tab.count(css(".value")) == 384
  tab.click("Swap")
  expect outlines(tab) == "Sex Occupation Region Year / "
  expect tab.count(css(".value")) == 384
}

test "the keys undo and redo" {
  tab = open_fitted()
  tab.press("ctrl+z")
  tab.press("ctrl+z")
  expect outlines(tab) == as_it_came
  tab.press("ctrl+shift+z")
  expect outlines(tab) == "Region / Sex Occupation Year"
}
