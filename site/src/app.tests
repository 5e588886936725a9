import test_tabs { BoundingBox, css, open_tab, role, wait }
import ./files/tex { floats_in }
import ./helpers {
  begin_new_table, census, latex_of, needs, on_page, open_fitted, open_with, outlines, verdict,
  warnings,
}

with test_tabs

fn right(box: BoundingBox) -> F64 { box.x + box.width }

fn is_near(a: F64, b: F64) -> Bool { (a - b).abs() < 1.0 }

test "the page opens on a table that's too wide, with every value showing" {
  tab = open_tab("/")
  expect verdict(tab) == "Too wide by 88,4 mm" and outlines(tab) == "Region Year / Sex Occupation"
  expect tab.count(css(".value")) == 8 * 4 * 2 * 6
  expect on_page(tab, 1, ".of-columns text")[..4] == ["Men", "Women", "Agriculture", "and"]
  expect on_page(tab, 1, ".over text") == ["+88,4 mm"]
}

const first_table = """
  ;Men;;;;Women;;;
  County;Agriculture;Manufacturing;Transport;Professions;Agriculture;Manufacturing;Transport;Professions
  Kent;41.5;28.25;9;3.1;6.5;12.75;0.4;2.4
  Essex;38;31.5;11.25;2.85;5.25;14;0.35;1.9
  """

test "README.md's first table goes from pasting to export as it says" {
  set_time_limit(120s)
  tab = open_tab("/")
  begin_new_table(tab, first_table)
  expect tab.texts(css(".found"))
    == ["16 values in 3 levels. The first is 41,5, for Kent, Men, Agriculture."]
  expect warnings(tab) == []
  tab.type("Name of level 2", "Sex")
  tab.type("Name of level 3", "Occupation")
  tab.click("Set this table")
  wait(1s)
  expect verdict(tab) == "Too wide by 30,7 mm" and needs(tab, "150,7")
  expect tab.count(css(".suggestion")) == 3 and tab.count(css(".suggestion.unfit")) == 0

  tab.click("Move Sex to the rows")
  expect verdict(tab) == "Fits on 1 page" and needs(tab, "83,6")
  expect on_page(tab, 1, ".of-rows") == ["Kent", "Men", "Women", "Essex", "Men", "Women"]
  wait(1s)
  tab.hover(css(".value", text: "12,75"))
  expect tab.texts(css(".readout p")) == ["12,75 Kent Women Manufacturing on page 1"]

  tab.click(role(:tab, "Caption"))
  tab.type("Title", "Workers in two counties")
  expect floats_in(latex_of(tab)).map(it => it.caption) == [["Table 1", "Workers in two counties"]]
  expect tab.downloads().map(it => it.name) == ["table.tex"]
}

test "on screen, each column's commas are in line under its own heading" {
  tab = open_with(census)
  tab.set_reduced_motion(true)
  tab.click("Close up")
  wait(1s)
  halves = tab.bounding_boxes(css(".value text"))
  expect tab.texts(css(".value text"))
    == ["1 234", ",5", "0", ",125", "12", "−3", ",50*", "7", ",25"]
  (men, women) = (halves[1].x, halves[3].x)
  expect [right(halves[0]), right(halves[4]), right(halves[5]), halves[6].x].all(
    x => is_near(x, men)
  )
  expect [right(halves[2]), right(halves[7]), halves[8].x].all(x => is_near(x, women))
  [over_men, over_women] =
    tab.bounding_boxes(css(".heading.of-columns")) else panic("there are two")
  expect over_men.x < men < right(over_men) and over_women.x < women < right(over_women)
}

test "a space after a figure's units is drawn" {
  // Times lacks the star, so these aren't held to a width, and are as wide as what's drawn.
  tab = open_with("Region;Men\nNorth;12 (★)\nSouth;12(★)")
  tab.set_reduced_motion(true)
  tab.click("Close up")
  wait(1s)
  [spaced, close] = tab.bounding_boxes(css(".value")) else panic("there are two")
  expect spaced.width > close.width + 2.0
}

test "a group that's too long for a page goes on under its repeated heading" {
  rows = List.filled_by(60, at => "North;Parish {at + 1};{at + 1}")
  tab = open_with("Region;Parish;Souls\n{rows.join("\n")}\nSouth;Parish 1;61")

  // A page is 59,8 ems deep. The caption, the head and the clearances take 4,6 of them, which
  // leaves room for 44 lines.
  expect on_page(tab, 1, ".of-rows").last() == "Parish 43"
  expect on_page(tab, 2, ".of-rows text")[..3] == ["North", "(continued)", "Parish 44"]
  expect on_page(tab, 2, ".of-rows")[18..] == ["South", "Parish 1"]
  expect tab.texts(css(".value")) == List.filled_by(61, at => "{at + 1}")
}

test "a table that's said to fit is drawn inside its type area" {
  tab = open_fitted()
  tab.set_reduced_motion(true)
  wait(1s)
  area = tab.bounding_boxes(css(".type-area"))[1]
  for ink in tab.bounding_boxes(css(".page[aria-label='Page 2'] :is(.value, .heading, .words)")) {
    expect area.x - 1.0 <= ink.x and right(ink) <= right(area) + 1.0
    expect ink.y + ink.height <= area.y + area.height
  }
}

test "on a phone, the pages and the outlines are both in sight" {
  tab = open_tab("/")
  tab.resize(390, 800)
  expect not tab.overflows_horizontally(css("html"))
  expect tab.bounding_box(css(".desk")).height > 200.0
  expect tab.bounding_box(css(".outline.of-rows")).y < 650.0
  expect right(tab.bounding_box("Export")) <= 390.0
}

test "nothing that's pressed at random breaks the page" {
  set_time_limit(3m)
  open_with(census).run_random_steps(80)
}
