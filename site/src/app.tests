import test_tabs { css, open_tab }

with test_tabs

test "the page opens on a table that's too wide, with every value showing" {
  tab = open_tab("/")
  expect tab.has_text(css(".verdict"), "Too wide by")
  expect tab.count(css(".value")) == 8 * 4 * 2 * 6
  expect tab.texts(css(".page .of-columns text"))[..4] == ["Men", "Women", "Agriculture", "and"]
}
