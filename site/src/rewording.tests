// A label in other words, from its field to the export.
import test_tabs { BrowserTab, css, open_tab, role, wait }
import ./files/tex { floats_in }
import ./helpers {
  begin_correction, begin_new_table, drag_label, edit_data, field, in_lines, latex_of, needs,
  on_page, open_divided, open_with, print_as, retype, show_labels, verdict, years,
}

with test_tabs

// The first sample on its side, with its occupations listed.
fn open_turned() -> BrowserTab {
  tab = open_tab("/")
  tab.click(role(:tab, "Page"))
  tab.click("Turn the page on its side")
  show_labels(tab, "Occupation")
  tab
}

test "the sample fits on its side once Manufacturing is Mfg., and the author's word is kept" {
  set_time_limit(120s)
  tab = open_turned()
  expect verdict(tab) == "Too wide by 18,4 mm" and tab.value(field("Manufacturing")) == ""
  print_as(tab, "Manufacturing", "Mfg.")
  expect verdict(tab) == "Fits on 2 pages" and needs(tab, "188,1", measure: 190)

  // The model of TeX only knows the upright kind of float.
  latex = latex_of(tab).replace("sidewaystable", "table")
  for page in 1..=2 {
    headings = on_page(tab, page, ".of-columns")
    expect headings[..2] == ["Men", "Women"] and headings.size == 14
    expect headings[2..].chunks(6).all(it => it[2] == "Mfg.")
    expect floats_in(latex)[page - 1].only().head[1][1..].chunks(6).map(it => it[2].text)
      == ["Mfg.", "Mfg."]
  }

  expect not tab.has_text(css(".pages"), "Manufacturing") and not latex.contains("Manufacturing")
  expect tab.texts(css(".labels .label"))[2] == "Manufacturing"
  tab.click(role(:tab, "Arrange"))
  expect tab.has_text(css(".outline.of-columns"), "quarrying, Mfg., Trade")
  begin_correction(tab)
  expect tab.has_text(css(".found-levels"), "quarrying, Manufacturing, Trade")
  expect tab.value("The table's text").contains(";Manufacturing;")
  expect not tab.value("The table's text").contains("Mfg.")
}

test "each wording is a step of Undo, is there after a reload, and goes when its field is emptied" {
  set_time_limit(120s)
  tab = open_turned()
  pages = tab.texts(css(".page"))
  print_as(tab, "Manufacturing", "Mfg.")
  print_as(tab, "Professions", "Prof.")
  expect needs(tab, "176,3", measure: 190)
  tab.click("Undo")
  expect needs(tab, "188,1", measure: 190) and tab.value(field("Professions")) == ""
  tab.click("Redo")
  expect needs(tab, "176,3", measure: 190)
  tab.reload()
  show_labels(tab, "Occupation")
  expect needs(tab, "176,3", measure: 190) and tab.value(field("Professions")) == "Prof."
  print_as(tab, "Manufacturing", "")
  print_as(tab, "Professions", " ")
  expect verdict(tab) == "Too wide by 18,4 mm" and tab.texts(css(".page")) == pages
  expect tab.value(field("Professions")) == ""
}

test "the suggestions go by a wording, and keep it" {
  set_time_limit(120s)
  (card, outcome, fit) = each(
    ("Smallest change", "101,2 mm · 3 pages", "Fits on 3 pages"),
    ("Divide into parts", "99,1 mm · 3 pages · 2 parts", "Fits on 3 pages, in 2 parts"),
  )

  tab = open_tab("/")
  show_labels(tab, "Occupation")
  print_as(tab, "Manufacturing", "Mfg.")
  expect verdict(tab) == "Too wide by 68,1 mm"
  tab.click(role(:tab, "Arrange"))
  wait(1s)
  expect tab.texts(css(".suggestion .title")).has("{card} {outcome}")
  tab.click(css(".suggestion", showing: card))
  expect verdict(tab) == fit and needs(tab, outcome.cut(' ').0)
  expect on_page(tab, 1, ".heading").has("Mfg.")
}

test "a reworded label keeps its place and can be dragged, and its value stays followed" {
  set_time_limit(120s)
  tab = open_tab("/")
  tab.set_reduced_motion(true)
  show_labels(tab, "Occupation")
  drag_label(tab, "Manufacturing", onto: "Agriculture and forestry")
  tab.click(css(".value:nth-of-type(3)", text: "51,2"))
  print_as(tab, "Manufacturing", "Mfg.")
  tab.hover(css("h1"))
  expect tab.texts(css(".readout p")) == ["51,2 Northern Uplands 1890 Men Mfg. on page 1"]
  expect on_page(tab, 1, ".of-columns")[2..].chunks(6).map(it => it[0]) == ["Mfg.", "Mfg."]
  drag_label(tab, "Manufacturing", onto: "Professions")
  expect on_page(tab, 1, ".of-columns")[2..].chunks(6).map(it => it[5]) == ["Mfg.", "Mfg."]
  expect tab.texts(css(".readout p")) == ["51,2 Northern Uplands 1890 Men Mfg. on page 1"]
}

test "the dash for a blank label is reworded, and a wording is tidied and curled" {
  tab = open_with(in_lines(";Men;;All / County;1900;1910; / Kent;1;2;3"))
  expect on_page(tab, 1, ".of-columns") == ["Men", "All", "1900", "1910", "–"]
  show_labels(tab, "Level 3")
  print_as(tab, "–", "Total")
  show_labels(tab, "County")
  print_as(tab, "Kent", "  King's   Lynn ")
  expect on_page(tab, 1, ".heading") == ["Men", "All", "1900", "1910", "Total", "King’s Lynn"]
  tab.hover(css(".value", text: "3"))
  expect tab.texts(css(".readout p")) == ["3 King’s Lynn All Total on page 1"]
  tab.hover(css(".heading", text: "Total"))
  expect tab.texts(css(".readout p")) == ["All Total spans 1 column, with 1 value"]
}

test "a reworded heading that's divided is continued in its new words" {
  censuses = years(1801, 10) + years(1801, 2)
  tab = open_divided(
    ";Men{";".repeat(9)};Women;\nCounty;{censuses.join(";")}\nCounty 1{";1234567".repeat(12)}"
  )
  show_labels(tab, "Level 2")
  print_as(tab, "Men", "Males")
  expect verdict(tab) == "Fits on 1 page, in 2 parts"
  expect on_page(tab, 1, ".of-columns text").join(" ")
    == "Males 1801 1811 1821 1831 1841 1851 Males (continued) Women 1861 1871 1881 1891 1801 1811"
}

const moves = in_lines("From;Kent;Essex / Kent;1;2 / Essex;3;4")

test "a wording waits for Enter or for the focus to leave, and is then one step of Undo" {
  set_time_limit(120s)
  tab = open_with(moves)
  show_labels(tab, "From")
  tab.click(field("Kent"))
  for key in ["k", "space", "left", "right", "t"] { tab.press(key) }
  expect on_page(tab, 1, ".of-rows") == ["Kent", "Essex"]
  match each(0..4) {
    0 => tab.press("enter")
    1 => tab.press("tab")
    2 => tab.click(role(:tab, "Page"))
    else => tab.type("Level", "Level 2")
  }

  expect on_page(tab, 1, ".heading") == ["Kent", "Essex", "k t", "Essex"]
  tab.click("Undo")
  expect on_page(tab, 1, ".heading") == ["Kent", "Essex", "Kent", "Essex"]
}

// The table of moves, with the row for Kent printed as "K.".
fn open_reworded() -> BrowserTab {
  tab = open_with(moves)
  show_labels(tab, "From")
  print_as(tab, "Kent", "K.")
  tab
}

test "a wording is for one level, and outlasts an edit only while that has the author's label" {
  set_time_limit(120s)
  tab = open_reworded()
  expect on_page(tab, 1, ".heading") == ["Kent", "Essex", "K.", "Essex"]
  edit_data(tab, "{moves} / Surrey;5;6")
  expect on_page(tab, 1, ".of-rows") == ["K.", "Essex", "Surrey"]
  edit_data(tab, "From;Kent;Essex / Essex;3;4 / Surrey;5;6")
  expect on_page(tab, 1, ".heading") == ["Kent", "Essex", "Essex", "Surrey"]
  edit_data(tab, "{moves} / Surrey;5;6")
  expect on_page(tab, 1, ".of-rows") == ["Kent", "Essex", "Surrey"]
  expect tab.value(field("Kent")) == ""
  tab.click("Undo")
  tab.click("Undo")
  expect on_page(tab, 1, ".of-rows") == ["K.", "Essex", "Surrey"]
}

test "a wording stays with its cells when the levels are renamed, or another is added" {
  set_time_limit(120s)
  tab = open_reworded()
  begin_correction(tab)
  tab.type("Name of level 1", "To")
  tab.type("Name of level 2", "From")
  tab.click("Set this table")
  expect on_page(tab, 1, ".heading") == ["Kent", "Essex", "K.", "Essex"]
  begin_correction(tab)
  retype(tab, "Year;From;Kent;Essex / 1900;Kent;1;2 / ;Essex;3;4")
  tab.type("Columns of labels", "2")
  tab.click("Set this table")
  expect on_page(tab, 1, ".heading") == ["Kent", "Essex", "1900", "K.", "Essex"]
}

test "a new table and a sample start with no wordings" {
  set_time_limit(120s)
  tab = open_reworded()
  begin_new_table(tab, moves)
  tab.click("Set this table")
  expect on_page(tab, 1, ".of-rows") == ["Kent", "Essex"]
  for _ in 0..2 {
    tab.click("Table")
    tab.click("Sample: Occupations, far too wide")
    show_labels(tab, "Sex")
    expect on_page(tab, 1, ".of-columns")[0] == "Men" and tab.value(field("Men")) == ""
    print_as(tab, "Men", "Males")
  }
}

fn notices(tab: BrowserTab) -> List<Text> { tab.texts(css(".held-back p")) }

test "a wording that's another label's words is held back, and the page says so until they're free" {
  set_time_limit(120s)
  tab = open_with(moves)
  show_labels(tab, "From")
  print_as(tab, "Kent", "Essex")
  expect on_page(tab, 1, ".of-rows") == ["Kent", "Essex"] and tab.value(field("Kent")) == "Essex"
  expect notices(tab)
    == ["“Kent” isn't printed as “Essex”, since another label in From has those words."]
  expect tab.attribute(field("Kent"), "aria-invalid") == "true"
  tab.set_printing(true)
  expect not tab.is_visible(css(".held-back p")) and tab.is_visible(css(".desk"))
  tab.set_printing(false)
  print_as(tab, "Essex", "Kent")
  expect on_page(tab, 1, ".of-rows") == ["Essex", "Kent"] and notices(tab).is_empty()
  expect tab.attribute(field("Kent"), "aria-invalid") == "false"
}

test "a wording that only looks like another label is held back, and one that isn't drawn is empty" {
  set_time_limit(120s)
  tab = open_with(in_lines("From;A;B / New York;1;2 / X;5;6"))
  show_labels(tab, "From")
  print_as(tab, "X", "New\u{a0}York")
  expect on_page(tab, 1, ".of-rows") == ["New York", "X"]
  expect notices(tab)
    == ["“X” isn't printed as “New York”, since another label in From has those words."]
  print_as(tab, "New York", "N.Y.")
  expect on_page(tab, 1, ".of-rows") == ["N.Y.", "New York"] and notices(tab).is_empty()
  print_as(tab, "X", "\u{200b}")
  expect on_page(tab, 1, ".of-rows") == ["N.Y.", "X"] and notices(tab).is_empty()
}

test "an accent that's typed another way doesn't tell a wording from a label, but its lack does" {
  tab = open_with(in_lines("Town;V / Zürich;1 / X;2"))
  show_labels(tab, "Town")
  print_as(tab, "X", "Zu\u{308}rich")
  expect on_page(tab, 1, ".of-rows") == ["Zürich", "X"] and notices(tab).size == 1
  print_as(tab, "X", "Zurich")
  expect on_page(tab, 1, ".of-rows") == ["Zürich", "Zurich"] and notices(tab).is_empty()
}

test "a wording gives way to a label that an edit adds, and is still there if that goes" {
  set_time_limit(120s)
  tab = open_reworded()
  edit_data(tab, "{moves} / K.;5;6")
  tab.reload()
  expect on_page(tab, 1, ".of-rows") == ["Kent", "Essex", "K."]
  expect notices(tab)
    == ["“Kent” isn't printed as “K.”, since another label in From has those words."]
  edit_data(tab, moves)
  expect on_page(tab, 1, ".of-rows") == ["K.", "Essex"] and notices(tab).is_empty()
}

test "a label with no values holds back a wording, until it's edited out" {
  set_time_limit(120s)
  text = "County;1900;1910 / Kent;1;2 / Total;; / All counties;4;6"
  tab = open_with(in_lines(text))
  show_labels(tab, "County")
  print_as(tab, "All counties", "Total")
  expect on_page(tab, 1, ".of-rows") == ["Kent", "All counties"]
  expect notices(tab)
    == ["“All counties” isn't printed as “Total”, since another label in County has those words."]
  edit_data(tab, text.replace(" / Total;;", ""))
  expect on_page(tab, 1, ".of-rows") == ["Kent", "Total"] and notices(tab).is_empty()
}

test "selecting a field's text doesn't drag its label, and dragging a label enters what was typed" {
  set_time_limit(120s)
  tab = open_with(moves)
  tab.set_reduced_motion(true)
  show_labels(tab, "From")
  tab.drag(field("Kent"), field("Essex"))
  expect on_page(tab, 1, ".of-rows") == ["Kent", "Essex"]
  tab.type(field("Kent"), "K.")
  drag_label(tab, "Kent", onto: "Essex")
  expect on_page(tab, 1, ".of-rows") == ["Essex", "K."]
  tab.click("Undo")
  expect on_page(tab, 1, ".of-rows") == ["K.", "Essex"]
}

test "what's being typed in one tab is added to what another tab rewords meanwhile" {
  set_time_limit(120s)
  first = open_with(moves)
  second = open_tab("/")
  show_labels(first, "From")
  show_labels(second, "From")
  first.type(field("Kent"), "K.")
  print_as(second, "Essex", "E.")
  first.press("enter")
  expect on_page(first, 1, ".of-rows") == ["K.", "E."]
  expect on_page(second, 1, ".of-rows") == ["K.", "E."] and second.value(field("Kent")) == "K."
}
