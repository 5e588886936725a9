import test_tabs { css, open_tab, role, wait }
import ../files/tex { floats_in }
import ../helpers { in_lines, latex_of, on_page, open_fitted, open_with, verdict }

with test_tabs

test "a larger page, turned, holds the table as it came" {
  tab = open_tab("/")
  tab.click(role(:tab, "Page"))
  tab.type("Format", "A4, 210 × 297 mm")
  expect tab.is_visible("That leaves a measure of 160 mm, and a depth of 253 mm.")
  expect verdict(tab) == "Too wide by 48,4 mm"
  tab.click("Turn the page on its side")
  expect tab.is_visible("That leaves a measure of 253 mm, and a depth of 160 mm.")
  expect verdict(tab) == "Fits on 2 pages"
}

test "smaller type narrows the table in proportion" {
  tab = open_tab("/")
  tab.click(role(:tab, "Page"))
  expect tab.is_visible("It needs 208,4 mm, and the measure is 120 mm.")
  tab.type("Type size", "12")
  expect tab.is_visible("It needs 138,9 mm, and the measure is 120 mm.")
}

test "a drag through several type sizes is one step to undo" {
  set_time_limit(120s)
  tab = open_tab("/")
  tab.click(role(:tab, "Page"))
  slider = tab.bounding_box("Type size")
  tab.point_at("Type size", slider.width / 2.0, slider.height / 2.0)
  tab.pointer_down()
  for half_points in reverse 12..18 {
    tab.point_at("Type size", slider.width * F64(half_points - 12) / 12.0, slider.height / 2.0)
    expect tab.value("Type size") == "{half_points}"
  }

  tab.pointer_up()
  expect verdict(tab) == "Too wide by 18,9 mm"
  tab.click("Undo")
  expect verdict(tab) == "Too wide by 88,4 mm" and tab.is_disabled("Undo")
}

test "a size of one's own is taken, and one that's out of range isn't" {
  tab = open_tab("/")
  tab.click(role(:tab, "Page"))
  tab.type("Page width", "170")
  tab.press("enter")
  expect tab.value("Format") == ""
  tab.type("Side margins", "90")
  tab.press("enter")
  expect tab.is_visible("That leaves a measure of 134 mm, and a depth of 190 mm.")
}

test "a page that can't hold a row says so" {
  tab = open_fitted()
  tab.click(role(:tab, "Page"))
  tab.type("Page height", "100")
  tab.type("Head and foot", "40")
  tab.press("enter")
  expect verdict(tab) == "The page is too shallow"
  expect tab.count(css(".value")) == 384
}

test "the caption is set as it's typed, and the typing is one step to undo" {
  tab = open_fitted()
  tab.click(role(:tab, "Caption"))
  tab.type("Number", "Tab. 9")
  tab.type("Title", "Work")
  tab.type("Note", "")
  expect on_page(tab, 1, ".words text") == ["Tab. 9", "Work", "Region, Occupation"]
  expect on_page(tab, 2, ".words text") == ["Tab. 9", "(continued)", "Region, Occupation"]
  for _ in 0..3 { tab.click("Undo") }
  expect tab.value("Number") == "Table 4.2" and verdict(tab) == "Fits on 2 pages"
}

test "a title that's pasted from a PDF keeps the hyphen between its years" {
  tab = open_fitted()
  tab.click(role(:tab, "Caption"))
  tab.type("Title", "Workers,\u{b}1890\u{ad}1920")
  expect on_page(tab, 1, ".words text")[1] == "Workers, 1890-1920"
}

test "a word in the note that's wider than the measure stops the export, until it has a space" {
  tab = open_with(in_lines("Town;V / Ely;7"))
  half = "w".repeat(30)
  tab.click(role(:tab, "Caption"))
  tab.type("Note", "See {half}{half}")
  expect verdict(tab) == "The caption is too wide"
  expect tab.is_visible("There's nowhere to break “{half}{half}”.")
  tab.click(role(:tab, "Arrange"))
  wait(1s)
  expect tab.is_visible("No arrangement will help. Put a space in the caption's long word.")
  tab.click("Export")
  expect tab.is_disabled("Download as LaTeX") and tab.is_disabled("Print, or save as PDF…")
  tab.press("escape")
  tab.click(role(:tab, "Caption"))
  tab.type("Note", "See {half} {half}")
  expect verdict(tab) == "Fits on 1 page"
}

test "a turned table with no number has its title on the first page, and is continued on the next" {
  lines = List.filled_by(40, at => "County {at + 1};{at + 1}")
  tab = open_with("County;V\n{lines.join("\n")}")
  tab.click(role(:tab, "Caption"))
  tab.type("Number", "")
  tab.type("Title", "Output")
  tab.click(role(:tab, "Page"))
  tab.click("Turn the page on its side")
  expect verdict(tab) == "Fits on 2 pages"
  expect on_page(tab, 1, ".words text") == ["Output", "County"]
  expect on_page(tab, 1, ".of-rows").last() == "County 26"
  expect on_page(tab, 2, ".words text") == ["(continued)", "County"]
  latex = latex_of(tab)
  expect latex.lines().count(it => it.starts_with(`\begin{sidewaystable}`)) == 2

  // The model of TeX only knows the upright kind of float.
  expect floats_in(latex.replace("sidewaystable", "table")).map(it => it.caption.join("/"))
    == ["Output", "(continued)"]
}
