// The levels' names, a lone column's heading and quotes, from the author's text to print.
import test_tabs { css, open_tab, role }
import ./files/tex { floats_in }
import ./helpers {
  begin_correction, begin_new_table, edit_data, in_lines, latex_of, on_page, open_with, outlines,
}

with test_tabs

test "a level with no name has a number in the controls, and nothing in the book" {
  tab = open_with(in_lines(";1900;1910 / North;1;2 / South;3;4"))
  expect outlines(tab) == "Level 1 / Level 2"
  expect on_page(tab, 1, ".words text") == ["Table 1"] and not latex_of(tab).contains("Level")
}

test "a level that's moved to the rows is printed once it has a name" {
  tab = open_with(in_lines("Region;1900;1910 / North;1;2 / South;3;4"))
  tab.click("Move Level 2 to the rows")
  expect on_page(tab, 1, ".words text") == ["Table 1", "Region"]
  begin_correction(tab)
  tab.type("Name of level 2", "Year")
  tab.click("Set this table")
  expect on_page(tab, 1, ".words text") == ["Table 1", "Region, Year"]
  expect latex_of(tab).contains("Region, Year")
}

test "the heading of a lone column stands over all the figures, until it's left blank" {
  set_time_limit(120s)
  body = " / North;1900;12,5 / North;1910;13 / South;1900;7"
  tab = open_with(in_lines("Region;Year;Output (thousand tons){body}"))
  expect outlines(tab) == "Region Year / "
  expect on_page(tab, 1, ".of-columns text") == ["Output (thousand", "tons)"]
  tab.click("Move Year to the columns")
  expect on_page(tab, 1, ".of-columns") == ["Output (thousand tons)", "1900", "1910"]

  [heading, first, last] = tab.bounding_boxes(css(".heading.of-columns")) else panic("3 are there")
  expect heading.y < first.y and first.x < heading.x + heading.width / 2.0 < last.x
  expect latex_of(tab).contains(` & \multicolumn{4}{c@{}}{{Output (thousand tons)}} \\`)

  edit_data(tab, "Region;Year;{body}")
  expect on_page(tab, 1, ".of-columns") == ["1900", "1910"]
}

test "several rows of headings over a lone column are joined" {
  tab = open_tab("/")
  begin_new_table(tab, in_lines(";Women / Region;1900 / North;12,5 / South;7"))
  tab.type("Rows of headings", "2")
  tab.type("Columns of labels", "1")
  tab.click("Set this table")
  expect outlines(tab) == "Region / " and on_page(tab, 1, ".of-columns") == ["Women, 1900"]
}

test "straight quotes are curled in the words, but not in the values" {
  set_time_limit(120s)
  head = `Place;Year;Women's work;"Other" trades`
  tab = open_tab("/")
  begin_new_table(tab, in_lines("{head} / Côte d'Or;1900;1'234;2 / Côte d’Or;1910;3;4"))
  tab.type("Rows of headings", "1")
  tab.type("Columns of labels", "2")
  tab.click("Set this table")
  tab.click(role(:tab, "Caption"))
  tab.type("Title", "Workers' wages ('real')")
  expect on_page(tab, 1, ".of-columns") == ["Women’s work", "“Other” trades"]
  expect on_page(tab, 1, ".of-rows") == ["Côte d’Or", "1900", "1910"]
  expect on_page(tab, 1, ".value")[0] == "1 234"
  expect on_page(tab, 1, ".words text")[1] == "Workers’ wages (‘real’)"
  latex = latex_of(tab)
  expect floats_in(latex)[0].caption[1] == "Workers’ wages (‘real’)"
  expect ["'", "\"", `\textquote`].all(it => not latex.contains(it))
}
