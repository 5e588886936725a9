import test_tabs { css, open_tab, role }
import ../helpers { on_page, open_fitted, verdict }

with test_tabs

test "a larger page, turned, holds the table as it came" {
  tab = open_tab("/")
  tab.click(role(:tab, "Page"))
  tab.type("Format", "A4, 210 × 297 mm")
  expect tab.is_visible("That leaves a measure of 160 mm, and a depth of 253 mm.")
  expect verdict(tab) == "Too wide by 48,4 mm"
  tab.click("Turn the page on its side")
  expect tab.is_visible("That leaves a measure of 253 mm, and a depth of 160 mm.")
  expect verdict(tab) == "Fits on 2 pages"
}

test "smaller type narrows the table in proportion" {
  tab = open_tab("/")
  tab.click(role(:tab, "Page"))
  expect tab.is_visible("It needs 208,4 mm, and the measure is 120 mm.")
  tab.type("Type size", "12")
  expect tab.is_visible("It needs 138,9 mm, and the measure is 120 mm.")
}

test "a size of one's own is taken, and one that's out of range isn't" {
  tab = open_tab("/")
  tab.click(role(:tab, "Page"))
  tab.type("Page width", "170")
  tab.press("enter")
  expect tab.value("Format") == ""
  tab.type("Side margins", "90")
  tab.press("enter")
  expect tab.is_visible("That leaves a measure of 134 mm, and a depth of 190 mm.")
}

test "a page that can't hold a row says so" {
  tab = open_fitted()
  tab.click(role(:tab, "Page"))
  tab.type("Page height", "100")
  tab.type("Head and foot", "40")
  tab.press("enter")
  expect verdict(tab) == "The page is too shallow"
  expect tab.count(css(".value")) == 384
}

test "the caption is set as it's typed, and the typing is one step to undo" {
  tab = open_fitted()
  tab.click(role(:tab, "Caption"))
  tab.type("Number", "Tab. 9")
  tab.type("Title", "Work")
  tab.type("Note", "")
  expect on_page(tab, 1, ".words text") == ["Tab. 9", "Work", "Region, Occupation"]
  expect on_page(tab, 2, ".words text") == ["Tab. 9", "(continued)", "Region, Occupation"]
  for _ in 0..3 { tab.click("Undo") }
  expect tab.value("Number") == "Table 4.2" and verdict(tab) == "Fits on 2 pages"
}

test "a title that's pasted from a PDF keeps the hyphen between its years" {
  tab = open_fitted()
  tab.click(role(:tab, "Caption"))
  tab.type("Title", "Workers,\u{b}1890\u{ad}1920")
  expect on_page(tab, 1, ".words text")[1] == "Workers, 1890-1920"
}
