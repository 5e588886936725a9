import test_tabs { css, role }
import ../helpers { census, on_page, open_with }

with test_tabs

test "a label that's moved takes its values with it" {
  tab = open_with(census)
  tab.set_reduced_motion(true)
  tab.click(role(:tab, "Labels"))
  tab.type("Level", "Level 3")
  tab.press_in("Move Men", "space")
  tab.press("down")
  tab.press("space")
  expect tab.texts(css(".labels .label")) == ["Women", "Men"]
  expect on_page(tab, 1, ".of-columns") == ["Women", "Men"]

  // The first value is for men, and the second for women.

  values = tab.bounding_boxes(css(".value"))
  expect values[1].x < values[0].x
}

test "the list follows a table that has fewer levels" {
  tab = open_with("Town;Souls\nEly;7\nWells;5")
  tab.click("Undo")
  tab.click(role(:tab, "Labels"))
  tab.type("Level", "Occupation")
  tab.click("Redo")
  expect tab.texts(css(".labels .label")) == ["Ely", "Wells"]
}
