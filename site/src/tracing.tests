import test_tabs { BrowserTab, css, open_tab }
import ./helpers {
  begin_new_table, census, edit_data, flip_dividing, in_lines, on_page, open_divided, open_with,
  wide_census,
}

with test_tabs

fn readout(tab: BrowserTab) -> Text { tab.texts(css(".readout p"))[0] }

// The headings that are marked, each with its place among those of the page.
fn marked_headings(tab: BrowserTab) -> List<Text> {
  marks = tab.bounding_boxes(css(".highlights :is(.in-rows, .in-columns):not(.faint)"))
  texts = tab.texts(css(".heading"))
  var marked = List<Text>()
  for at, box in tab.bounding_boxes(css(".heading")) {
    (x, y) = (box.x + box.width / 2.0, box.y + box.height / 2.0)
    if marks.any(it => it.x < x < it.x + it.width and it.y < y < it.y + it.height) {
      marked.push("{at} {texts[at]}")
    }
  }

  marked
}

test "pointing at a value marks its own headings, and no others" {
  tab = open_with(census)
  tab.hover(css(".value", text: "7,25"))
  expect readout(tab) == "7,25 South 1900 Women on page 1"
  expect tab.texts(css(".heading")) == ["Men", "Women", "North", "1900", "1910", "South", "1900"]
  expect marked_headings(tab) == ["1 Women", "5 South", "6 1900"]
  expect tab.count(css(".highlights .faint")) == 0
}

test "a heading says what it spans" {
  tab = open_with(census)
  tab.hover(css(".heading", text: "North"))
  expect readout(tab) == "North spans 2 rows, with 3 values"
  tab.hover(css(".heading", text: "Women"))
  expect readout(tab) == "Women spans 1 column, with 2 values"
}

test "a table that's replaced under a still pointer isn't described as the old one" {
  tab = open_with("Town;Souls\nEly;7")
  tab.press("ctrl+z")
  tab.hover(css(".value", text: "711,2"))
  expect readout(tab).starts_with("711,2")
  tab.press("ctrl+shift+z")
  expect readout(tab).starts_with("Point at a value")
}

test "a followed value keeps its labels through a rearrangement, and is dropped with its table" {
  tab = open_tab("/")
  tab.set_reduced_motion(true)
  tab.click(css(".value", text: "711,2"))
  tab.hover(css("h1"))
  expect readout(tab) == "711,2 Capital District 1920 Men Manufacturing on page 1"
  tab.click("Move Sex to the rows")
  expect readout(tab) == "711,2 Capital District 1920 Men Manufacturing on page 2"
  ring = tab.bounding_box(css("#followed"))
  expect ring.overlaps(tab.bounding_box(css(".value", text: "711,2")))
  expect ring.overlaps(tab.bounding_box(css(".desk")))
  tab.click("Table")
  tab.click("Sample: Regression results, as a long list")
  tab.hover(css("h1"))
  expect readout(tab).starts_with("Point at a value")
}

test "a followed value is known by its labels through an edit, until I stop following it" {
  set_time_limit(120s)
  tab = open_with(in_lines("Town;V / Ely;7 / Rye;5"))
  tab.click(css(".value", text: "5"))
  edit_data(tab, "Town;V / Deal;3 / Ely;7 / Rye;6")
  tab.hover(css("h1"))
  expect readout(tab) == "6 Rye on page 1" and tab.count(css("#followed")) == 1
  tab.click("Stop following")
  expect readout(tab).starts_with("Point at a value") and tab.count(css("#followed")) == 0
}

test "the keys go from value to value" {
  tab = open_with(census)
  tab.hover(css("h1"))
  tab.press_in("Pages", "enter")
  expect readout(tab) == "1 234,5 North 1900 Men on page 1"
  tab.press("right")
  tab.press("down")
  expect readout(tab) == "7,25 South 1900 Women on page 1"
  tab.press("escape")
  expect readout(tab).starts_with("Point at a value")
}

test "the heading over all the values says what it spans, for as long as it's there" {
  tab = open_tab("/")
  begin_new_table(tab, "Town;\nEly;7\nWells;5")
  tab.type("Rows of headings", "1")
  tab.click("Set this table")
  edit_data(tab, "Town;Souls\nEly;7\nWells;5")
  tab.hover(css(".heading", text: "Souls"))
  expect readout(tab) == "Souls spans 1 column, with 2 values"
  tab.press("ctrl+z")
  expect readout(tab).starts_with("Point at a value")
}

test "the keys reach a value that's alone in its row and column, and a heading" {
  tab = open_with("Town;Men;Women\nEly;1;\nRye;;2")
  tab.hover(css("h1"))
  tab.press_in("Pages", "enter")
  for key in ["down", "right", "enter"] { tab.press(key) }
  expect readout(tab) == "2 Rye Women on page 1"
  tab.press("h")
  expect readout(tab) == "Rye spans 1 row, with 1 value"
}

test "whatever the pointer can find out about a table, the keys can too" {
  set_time_limit(120s)
  tab = open_with("Region;Year;Sex;Souls\nNorth;1900;Men;1\nNorth;1910;Men;2\nSouth;1920;Women;3")
  tab.set_reduced_motion(true)
  levels: [Str] = ["Sex", "Year", "Region"]
  for level in levels[..each(0..=3)] { tab.click("Move {level} to the columns") }

  var by_pointer = Set<Text>(), by_keys = Set<Text>()
  for kind in [".value", ".heading"] {
    for at in 0..tab.count(css(kind)) {
      tab.hover(css(".page :nth-child({at + 1} of {kind})"))
      by_pointer.add(readout(tab))
    }
  }

  // A value has four headings, and after those it's back to the value.
  tab.hover(css("h1"))
  for _ in 0..3 {
    tab.press_in("Pages", "enter")
    for _ in 0..5 {
      tab.press("h")
      by_keys.add(readout(tab))
    }
  }

  expect by_keys.keys().sorted() == by_pointer.keys().sorted()
}

// Two of its columns fit beside the labels, so the Men go on in the second part. Rye isn't in the
// first.
fn open_in_two_parts() -> BrowserTab {
  long = "000".repeat(7)
  open_divided(
    in_lines(
      ";Men;;;Women / Town;1801;1811;1821;1801 / Ely;1{long};2{long};3{long};4{long} / Rye;;;5;6"
    )
  )
}

test "a value marks the headings of its own part, and a heading is marked in all of its parts" {
  set_time_limit(120s)
  tab = open_in_two_parts()
  tab.set_reduced_motion(true)
  tab.hover(css(".page :nth-child(3 of .value)"))
  expect readout(tab).ends_with("Ely Men 1821 on page 1")
  expect marked_headings(tab) == ["4 Men(continued)", "6 1821", "8 Ely"]
  tab.hover(css(".page :nth-child(5 of .heading) .italic"))
  expect readout(tab) == "Men spans 3 columns, with 4 values"
  expect marked_headings(tab) == ["0 Men", "4 Men(continued)"]
  tab.hover(css(".page :nth-child(9 of .heading)"))
  expect readout(tab) == "Ely spans 1 row, with 4 values"
  expect marked_headings(tab) == ["3 Ely", "8 Ely"]
  tab.hover(css(".heading", text: "Rye"))
  expect readout(tab) == "Rye spans 1 row, with 2 values" and marked_headings(tab) == ["9 Rye"]
}

test "the keys reach every value of a divided table, and the headings of a later part" {
  set_time_limit(120s)
  tab = open_in_two_parts()
  tab.hover(css("h1"))
  var firsts = ""
  for _ in 0..5 {
    tab.press_in("Pages", "enter")
    firsts.add(readout(tab)[..1])
  }

  for key in ["right", "up", "left", "left", "right", "down"] {
    tab.press(key)
    firsts.add(readout(tab)[..1])
  }

  expect firsts == "12345643235"
  tab.press("h")
  expect marked_headings(tab) == ["9 Rye"]
  tab.press("h")
  expect marked_headings(tab) == ["0 Men", "4 Men(continued)"]
}

test "a followed value stays in sight as the table is divided, and an arrow goes on to the next part" {
  set_time_limit(120s)
  tab = open_with(wide_census(40))
  tab.set_reduced_motion(true)
  tab.click(css(".page :nth-child({6 * 16 + 6} of .value)"))
  flip_dividing(tab)
  expect readout(tab).ends_with("County 7 1851 on page 1")
  tab.press_in("Pages", "right")
  expect readout(tab).ends_with("County 7 1861 on page 2")
  expect on_page(tab, 2, "#followed").size == 1
  flip_dividing(tab)
  for _ in 0..6 { tab.press_in("Pages", "right") }
  flip_dividing(tab)
  expect readout(tab).ends_with("County 7 1921 on page 3")
  expect tab.bounding_box(css("#followed")).overlaps(tab.bounding_box(css(".desk")))
}
