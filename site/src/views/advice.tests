import test_tabs { css, open_tab, wait }
import ../helpers { outlines, verdict }

with test_tabs

test "a suggestion sets as its card says" {
  tab = open_tab("/")
  wait(1s)
  expect tab.texts(css(".suggestion .title"))[1] == "Smallest change 111,3 mm · 3 pages"
  expect tab.texts(css(".suggestion .plan"))[2..4]
    == ["Rows Region › Sex › Year", "Columns Occupation"]
  tab.click(css(".suggestion", showing: "Smallest change"))
  expect outlines(tab) == "Region Sex Year / Occupation"
  expect verdict(tab) == "Fits on 3 pages" and tab.count(css(".page")) == 3
  expect tab.is_visible("It needs 111,3 mm, and the measure is 120 mm.")
}

test "the suggestions follow the arrangement" {
  tab = open_tab("/")
  wait(1s)
  tab.click(css(".suggestion", showing: "Fewest pages"))
  wait(1s)
  expect verdict(tab) == "Fits on 2 pages"
  expect Set.of(tab.texts(css(".suggestion strong"))).keys() == ["Narrower"]
}
