import test_tabs { BrowserTab, css, open_tab, role }
import ../helpers {
  begin_correction, begin_new_table, census, edit_data, in_lines, on_page, open_with, outlines,
  retype, verdict, warnings,
}
import ../texts { Dialect }

with test_tabs

fn first_value(tab: BrowserTab) -> Text {
  tab.texts(css(".found"))[0].cut_text("The first is ").1 else panic("no value is shown")
}

test "a pasted table is shown as it was read, and then set" {
  tab = open_tab("/")
  begin_new_table(tab, census)
  expect tab.texts(css(".found"))
    == ["5 values in 3 levels. The first is 1 234,5, for North, 1900, Men."]
  expect tab.texts(css(".found-levels small")) == ["North, South", "1900, 1910", "Men, Women"]
  tab.type("Name of level 3", "Sex")
  tab.click("Set this table")
  expect outlines(tab) == "Region Year / Sex" and verdict(tab) == "Fits on 1 page"
  expect on_page(tab, 1, ".of-rows") == ["North", "1900", "1910", "South", "1900"]
  expect on_page(tab, 1, ".value") == ["1 234,5", "0,125", "12", "−3,50*", "7,25"]
  tab.click("Undo")
  expect outlines(tab) == "Region Year / Sex Occupation"
}

test "a wrong guess can be put right" {
  tab = open_tab("/")
  begin_new_table(tab, "Region;Year;Tons\nNorth;1900;1.250\nSouth;1910;2.500")
  expect first_value(tab) == "1 900, for North, Year."
  tab.type("Columns of labels", "2")
  expect first_value(tab) == "1 250, for North, 1900."
  tab.type("The text writes decimals with a", "point, so 1,234.5 is set as 1 234,5")
  expect first_value(tab) == "1,250, for North, 1900."
}

test "a table that can't be read says why, and Cancel leaves the desk as it was" {
  tab = open_tab("/")
  begin_new_table(tab, "Region;Workers\nNorth;1\nNorth;2")
  expect tab.is_visible("Lines 2 and 3 both have a value for North.")
  expect tab.is_disabled("Set this table")
  tab.click("Cancel")
  expect outlines(tab) == "Region Year / Sex Occupation" and tab.is_disabled("Undo")
  tab.click("Table")
  tab.click("Paste or open a table…")
  expect tab.value("The table's text") == "" and tab.is_disabled("Set this table")
}

test "a split value, a stray quotation mark and a seventh level are each refused in their own words" {
  tab = open_tab("/")
  begin_new_table(tab, in_lines("Region,Workers / North,12 / South,7,5"))
  expect warnings(tab)
    == ["Line 3 has more cells than the headings. Is a decimal comma splitting a value?"]
  retype(tab, `Region;V / "North;1`)
  expect warnings(tab) == ["Line 2 has a quotation mark or a line break out of place."]
  retype(tab, "a;b;c;d;e;f;g;h / a;b;c;d;e;f;1;2")
  tab.type("Columns of labels", "6")
  expect warnings(tab) == ["That makes 7 levels, and 6 is the most."]
  expect tab.is_disabled("Set this table")
}

test "correcting a value keeps the arrangement, and how the other values are read" {
  tab = open_with("Region;Year;Tons\nNorth;1900;1,5\nNorth;1910;1.250")
  tab.click("Move Year to the columns")
  edit_data(tab, "Region;Year;Tons\nNorth;1900;1.6\nNorth;1910;1.250")
  expect outlines(tab) == "Region / Year"
  expect on_page(tab, 1, ".value") == ["1.6", "1 250"]
}

test "a dropped file replaces the text, unless it isn't UTF-8" {
  tab = open_tab("/")
  begin_new_table(tab, census)
  tab.add_file("old.csv", "text/csv", [0xff, 0xfe, 0x41])
  tab.drop_files(css(".drop-zone"), ["old.csv"])
  expect tab.has_text(role(:alert), "That isn't UTF-8 text.")
  expect tab.value("The table's text") == census
  tab.add_file("new.csv", "text/csv", "\u{feff}Town,Souls\r\n\"Ely, Isle of\",\"7,500\"\r\n".bytes)
  tab.drop_files(css(".drop-zone"), ["new.csv"])
  expect first_value(tab) == "7 500, for Ely, Isle of."
  tab.click("Set this table")
  expect outlines(tab) == "Town / "
}

test "a file that's over a megabyte is refused, and the text stays as it was" {
  set_time_limit(120s)
  tab = open_tab("/")
  text = in_lines("Town;V / Ely;7")
  begin_new_table(tab, text)
  tab.add_file("large.csv", "text/csv", "a".repeat(1_000_001).bytes)
  tab.type(css("input[type=file]"), "large.csv")
  expect warnings(tab) == ["That file is over a megabyte, which is too much for one table."]
  expect tab.value("The table's text") == text
  expect tab.texts(css(".found")) == ["1 value in 1 level. The first is 7, for Ely."]
}

test "a sample replaces the table and its caption" {
  tab = open_tab("/")
  tab.click("Table")
  tab.click("Sample: Regression results, as a long list")
  expect outlines(tab) == "Outcome Cohort Model Term / "
  expect on_page(tab, 1, ".words text")[0] == "Table A.3"
    and on_page(tab, 1, ".value")[0] == "0,112*"
}

test "the decimal mark is guessed from the values, once it has been said where they begin" {
  tab = open_tab("/")
  begin_new_table(tab, in_lines("Crop;Section;Tons / Rye;1.1;1.250 / Oats;1.2;2.500"))
  expect first_value(tab) == "1,1, for Rye, Section."
  tab.type("Columns of labels", "2")
  expect first_value(tab) == "1 250, for Rye, 1.1."
}

test "labels that have no values are named, and the table can still be set" {
  tab = open_tab("/")
  women = "Women;; / Service;5;6 / Teaching;7;8"
  begin_new_table(tab, in_lines("Occupation;1900;1910 / Men;; / Farm;1;2 / Mill;3;4 / {women}"))
  expect warnings(tab) == ["These labels have no values, and won't be printed: Men, Women."]
  tab.click("Set this table")
  expect on_page(tab, 1, ".of-rows") == ["Farm", "Mill", "Service", "Teaching"]
}

test "headings in a column of their own are printed, and the blanks beside them aren't named" {
  tab = open_tab("/")
  body = "Men;;; / ;Farm;1;2 / Women;;; / ;Farm;5;6"
  begin_new_table(tab, in_lines("Sex;Occupation;1900;1910 / {body}"))
  expect warnings(tab) == []
  tab.click("Set this table")
  expect on_page(tab, 1, ".of-rows") == ["Men", "Farm", "Women", "Farm"]
}

test "past twelve labels with no values, the rest are counted" {
  tab = open_tab("/")
  text = in_lines("Town;1900;1910 / Ely;1; / ") + "a b c d e f g h i j k ".replace(" ", ";;\n")
  opening = "These labels have no values, and won't be printed: a, b, c, d, e, f, g, h, i, j, k"
  begin_new_table(tab, text)
  expect warnings(tab) == ["{opening}, 1910."]
  tab.type("The table's text", text + "l;;")
  expect warnings(tab) == ["{opening}, l and 1 more."]
}

test "a table can be pasted and set with the keys alone" {
  tab = open_tab("/")
  begin_new_table(tab, census)

  // Tab is typed into this field, unless it follows Escape.
  tab.press("escape")
  tab.press("tab")
  expect tab.value("The table's text") == census and not tab.is_focused("The table's text")
  for _ in 0..12 {
    if not tab.is_focused("Set this table") { tab.press("tab") }
  }

  tab.press("enter")
  expect outlines(tab) == "Region Year / Level 3"
}

table Change | field: Str                        | entry: Str {
  text       | "The table's text"                | "Region;Year;Men;Women\nEast;1920;1;2"
  parting    | "The cells are parted by a"       | "bar"
  years      | "Numbers of four digits are"      | "as typed, so 1914 stays 1914"
  name       | "Name of level 3"                 | "Sex"
  shape      | "Columns of labels"               | "3"
  mark       | "The text writes decimals with a" | "point, so 1,234.5 is set as 1 234,5"
}

test "no change in the dialog is dropped by Escape or a reload without asking" {
  set_time_limit(120s)
  change = each(Change.all)
  tab = open_with(census)
  begin_correction(tab)
  tab.type(change.field, change.entry)
  typed = tab.value(change.field)
  tab.press_in("Cancel", "escape")
  tab.click("Keep editing")
  expect tab.value(change.field) == typed
  tab.reload()
  expect tab.browser_messages() == ["Leave site?"]
}

test "Escape closes the dialog if nothing has changed, or once I've agreed" {
  tab = open_with(census)
  begin_correction(tab)
  tab.press_in("Cancel", "escape")
  expect not tab.is_visible("Set this table")
  begin_new_table(tab, census)
  tab.press_in("Cancel", "escape")
  tab.click("Discard")
  expect not tab.is_visible("Set this table")
  tab.reload()
  expect tab.browser_messages() == []
}

const ditto_opening =
  "A quotation mark by itself runs cells together, so write out any ditto on these lines: "

test "ditto marks don't swallow a row without a word" {
  tab = open_tab("/")
  begin_new_table(tab, in_lines("Town\tYear\tTons / Ely\t1900\t1 / \"\t1910\t2 / \"\t1920\t3"))
  expect warnings(tab) == ["{ditto_opening}3."]
}

test "ditto marks are named though they have words beside them, or one is an inch mark" {
  set_time_limit(120s)
  tab = open_tab("/")
  begin_new_table(tab, "")
  for text in [
    `Goods;Tons / Wheat, English;1 / " foreign;2 / Barley ";3 / Oats;4`,
    `Goods;Tons / Rope;1 / ";2 / Pipe 5";3`,
    `Goods;Place;Tons / Rope;Kent;1 / " tarred;Essex ";2`,
  ] {
    for sign in [";", "\t"] {
      tab.type("The table's text", in_lines(text).replace(";", sign))
      expect warnings(tab).first() == "{ditto_opening}3." and tab.is_enabled("Set this table")
    }
  }
}

test "a quoted cell with just the separator, or just a line end, isn't taken for dittos" {
  tab = open_tab("/")
  begin_new_table(tab, in_lines(`Goods,Tons / "Wheat, English",1 / "Rope / tarred",2`))
  expect warnings(tab) == []
  tab.click("Set this table")
  expect on_page(tab, 1, ".of-rows") == ["Wheat, English", "Rope tarred"]
}

test "a label that only looks like another is named" {
  tab = open_tab("/")
  begin_new_table(
    tab,
    in_lines("Town;Sex;Souls / St Ives;Men;1 / Ely;Men;2 / St\u{a0}Ives;Women;3"),
  )
  expect warnings(tab)
    == ["These labels are typed in two ways that look alike, so each has two headings: St Ives."]
}

const separator_field = "The cells are parted by a"

const sourced_census =
  "Region\tMen, 1900\tWomen, 1900\nNorth\t1,5\t2,5\nSouth\t3,5\t4,5\nSource: census, 1900, vol. 2"

test "cells that were cut at their decimal commas are whole once the tab is chosen" {
  set_time_limit(120s)
  tab = open_tab("/")
  begin_new_table(tab, sourced_census)
  expect tab.value(separator_field) == "comma"
  tab.type(separator_field, "tab")
  expect warnings(tab)
    == ["These labels have no values, and won't be printed: Source: census, 1900, vol. 2."]
  tab.click("Set this table")
  for _ in 0..2 {
    expect on_page(tab, 1, ".of-columns") == ["Men, 1900", "Women, 1900"]
    expect on_page(tab, 1, ".of-rows") == ["North", "South"]
    expect on_page(tab, 1, ".value") == ["1,5", "2,5", "3,5", "4,5"]
    tab.reload()
  }

  begin_correction(tab)
  expect tab.value(separator_field) == "tab"
}

test "a line that's added later can't change the separator, but a new file has its own" {
  set_time_limit(120s)
  tab = open_with(sourced_census.cut_text("\nSource").0)
  begin_correction(tab)
  tab.type("The table's text", sourced_census)
  expect tab.value(separator_field) == "tab" and first_value(tab) == "1,5, for North, Men, 1900."
  tab.add_file("new.csv", "text/csv", census.bytes)
  tab.drop_files(css(".drop-zone"), ["new.csv"])
  expect tab.value(separator_field) == "semicolon"
}

// Each line has more of the other sign than of its separator. A tab in a cell is read as a space.
test "any separator can be chosen over any other, and the shape and the mark follow it" {
  set_time_limit(5m)
  text = in_lines("Town_a_b_c^Sex^Tons / Ely_a_b_c^Men^1.125 / Ely_a_b_c^Women^2.5")
  tab = open_tab("/")
  for meant in Dialect.all {
    for other in Dialect.all.filter(it => it != meant) {
      begin_new_table(tab, text.replace("^", meant.sign).replace("_", other.sign))
      tab.type(separator_field, other.name)
      tab.type(separator_field, meant.name)
      tab.click("Set this table")
      town = "Ely_a_b_c".replace("_", if other == :tab { " " } else { other.sign })
      expect on_page(tab, 1, ".of-rows") == [town, "Men", "Women"]
      expect on_page(tab, 1, ".value") == ["1,125", "2,5"]
    }
  }
}

test "the dialog says when the decimal mark is only a guess, and shows what hangs on it" {
  tab = open_tab("/")
  text = in_lines("Region;Count / North;987 / South;1,234 / East;12,500")
  begin_new_table(tab, text.replace("12,500", "12,5"))
  expect warnings(tab) == []
  tab.type("The table's text", text.replace(",", ""))
  expect warnings(tab) == []
  tab.type("The table's text", text)
  expect tab.value("The text writes decimals with a") == "comma"
    and tab.is_enabled("Set this table")
  expect warnings(tab) == [
    "No number settles the decimal mark, so it's a guess. The value 1,234 is set as 1,234 with the comma, and as 1 234 with the point.",
  ]
  tab.type("The text writes decimals with a", "point, so 1,234.5 is set as 1 234,5")
  tab.click("Set this table")
  expect on_page(tab, 1, ".value") == ["987", "1 234", "12 500"]
}
