import test_tabs { css, role }
import ../helpers { census, in_lines, on_page, open_with }

with test_tabs

test "a label that's moved takes its values with it" {
  tab = open_with(census)
  tab.set_reduced_motion(true)
  tab.click(role(:tab, "Labels"))
  tab.type("Level", "Level 3")
  tab.press_in("Move Men", "space")
  tab.press("down")
  tab.press("space")
  expect tab.texts(css(".labels .label")) == ["Women", "Men"]
  expect on_page(tab, 1, ".of-columns") == ["Women", "Men"]

  // The first value is for men, and the second for women.

  values = tab.bounding_boxes(css(".value"))
  expect values[1].x < values[0].x
}

test "the list follows a table that has fewer levels" {
  tab = open_with("Town;Souls\nEly;7\nWells;5")
  tab.click("Undo")
  tab.click(role(:tab, "Labels"))
  tab.type("Level", "Occupation")
  tab.click("Redo")
  expect tab.texts(css(".labels .label")) == ["Ely", "Wells"]
}

test "rows keep the author's order until I choose another, which is there after a reload" {
  north = "North;1910;1;2 / North;1920;3;4"
  south = "South;1900;5;6 / South;1910;7;8 / South;1920;9;10"
  tab = open_with(in_lines("Region;Year;Men;Women / {north} / {south}"))
  expect on_page(tab, 1, ".of-rows") == ["North", "1910", "1920", "South", "1900", "1910", "1920"]

  tab.set_reduced_motion(true)
  tab.click(role(:tab, "Labels"))
  tab.type("Level", "Year")
  for (year, places) in [(1900, 2), (1910, 1)] {
    tab.press_in("Move {year}", "space")
    for _ in 0..places { tab.press("down") }
    tab.press("space")
  }

  chosen = on_page(tab, 1, ".of-rows")
  expect chosen == ["North", "1920", "1910", "South", "1920", "1910", "1900"]
  tab.reload()
  expect on_page(tab, 1, ".of-rows") == chosen
}

test "columns keep the author's order" {
  tab = open_with(
    in_lines(";Men;;Women;; / Region;Farm;Total;Farm;Service;Total / North;1;1;2;3;5")
  )
  expect on_page(tab, 1, ".of-columns")
    == ["Men", "Women", "Farm", "Total", "Farm", "Service", "Total"]
}
