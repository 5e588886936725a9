import test_tabs { BrowserTab, css, open_tab }
import ./helpers { begin_new_table, census, open_with }

with test_tabs

fn readout(tab: BrowserTab) -> Text { tab.texts(css(".readout p"))[0] }

test "pointing at a value marks its own headings, and no others" {
  tab = open_with(census)
  tab.hover(css(".value", text: "7,25"))
  expect readout(tab) == "7,25 South 1900 Women on page 1"
  marks = tab.bounding_boxes(css(".highlights .in-rows, .highlights .in-columns"))
  middles =
    tab.bounding_boxes(css(".heading")).map(it => (it.x + it.width / 2.0, it.y + it.height / 2.0))
  are_marked = middles.map(
    ((x, y)) => marks.any(it => it.x < x < it.x + it.width and it.y < y < it.y + it.height)
  )
  expect tab.texts(css(".heading")) == ["Men", "Women", "North", "1900", "1910", "South", "1900"]
  expect are_marked == [false, true, false, false, false, true, true]
}

test "a heading says what it spans" {
  tab = open_with(census)
  tab.hover(css(".heading", text: "North"))
  expect readout(tab) == "North spans 2 rows, with 3 values"
  tab.hover(css(".heading", text: "Women"))
  expect readout(tab) == "Women spans 1 column, with 2 values"
}

test "a table that's replaced under a still pointer isn't described as the old one" {
  tab = open_with("Town;Souls\nEly;7")
  tab.press("ctrl+z")
  tab.hover(css(".value", text: "711,2"))
  expect readout(tab).starts_with("711,2")
  tab.press("ctrl+shift+z")
  expect readout(tab).starts_with("Point at a value")
}

test "a followed value keeps its labels through a rearrangement, and is dropped with its table" {
  tab = open_tab("/")
  tab.set_reduced_motion(true)
  tab.click(css(".value", text: "711,2"))
  tab.hover(css("h1"))
  expect readout(tab) == "711,2 Capital District 1920 Men Manufacturing on page 1"
  tab.click("Move Sex to the rows")
  expect readout(tab) == "711,2 Capital District 1920 Men Manufacturing on page 2"
  ring = tab.bounding_box(css("#followed"))
  expect ring.overlaps(tab.bounding_box(css(".value", text: "711,2")))
  expect ring.overlaps(tab.bounding_box(css(".desk")))
  tab.click("Table")
  tab.click("Sample: Regression results, as a long list")
  tab.hover(css("h1"))
  expect readout(tab).starts_with("Point at a value")
}

test "the keys go from value to value" {
  tab = open_with(census)
  tab.hover(css("h1"))
  tab.press_in("Pages", "enter")
  expect readout(tab) == "1 234,5 North 1900 Men on page 1"
  tab.press("right")
  tab.press("down")
  expect readout(tab) == "7,25 South 1900 Women on page 1"
  tab.press("escape")
  expect readout(tab).starts_with("Point at a value")
}

test "the heading over all the values says what it spans, for as long as it's there" {
  tab = open_tab("/")
  begin_new_table(tab, "Town;\nEly;7\nWells;5")
  tab.type("Rows of headings", "1")
  tab.click("Set this table")
  tab.click("Table")
  tab.click("Edit this table's data…")
  tab.type("The table's text", "Town;Souls\nEly;7\nWells;5")
  tab.click("Set this table")
  tab.hover(css(".heading", text: "Souls"))
  expect readout(tab) == "Souls spans 1 column, with 2 values"
  tab.press("ctrl+z")
  expect readout(tab).starts_with("Point at a value")
}

test "the keys reach a value that's alone in its row and column, and a heading" {
  tab = open_with("Town;Men;Women\nEly;1;\nRye;;2")
  tab.hover(css("h1"))
  tab.press_in("Pages", "enter")
  for key in ["down", "right", "enter"] { tab.press(key) }
  expect readout(tab) == "2 Rye Women on page 1"
  tab.press("h")
  expect readout(tab) == "Rye spans 1 row, with 1 value"
}

test "whatever the pointer can find out about a table, the keys can too" {
  set_time_limit(120s)
  tab = open_with("Region;Year;Sex;Souls\nNorth;1900;Men;1\nNorth;1910;Men;2\nSouth;1920;Women;3")
  tab.set_reduced_motion(true)
  levels: [Str] = ["Sex", "Year", "Region"]
  for level in levels[..each(0..=3)] { tab.click("Move {level} to the columns") }

  var by_pointer = Set<Text>(), by_keys = Set<Text>()
  for kind in [".value", ".heading"] {
    for at in 0..tab.count(css(kind)) {
      tab.hover(css(".page :nth-child({at + 1} of {kind})"))
      by_pointer.add(readout(tab))
    }
  }

  // A value has four headings, and after those it's back to the value.
  tab.hover(css("h1"))
  for _ in 0..3 {
    tab.press_in("Pages", "enter")
    for _ in 0..5 {
      tab.press("h")
      by_keys.add(readout(tab))
    }
  }

  expect by_keys.keys().sorted() == by_pointer.keys().sorted()
}
