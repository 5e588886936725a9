// A value's commas, minuses and spaces, from the author's text to the page and the LaTeX.
import test_tabs { BrowserTab, open_tab }
import ./files/tex { floats_in }
import ./helpers {
  begin_correction, begin_new_table, edit_data, in_lines, latex_of, on_page, open_with, warnings,
}
import ./table/figure { DecimalMark, short_jumbles, thin_space }

with test_tabs

// Each line of the LaTeX's first page, as TeX would print its label and its figures.
fn body_of(tab: BrowserTab) -> List<List<Text>> {
  floats_in(latex_of(tab))[0].only().body.map(row => {
    [row[0].text] + row[1..].chunks(2).map(halves => halves[0].text + halves[1].text)
  })
}

test "a regression table is read with the decimal mark that its numbers show" {
  tab = open_with(
    in_lines(
      "Term;OLS;IV / Schooling;1.234 (0.021);0.098 (0.034) / Constant;12.488 (1.305);-2.750 (-1.96)"
    )
  )
  expect on_page(tab, 1, ".value")
    == ["1,234 (0,021)", "0,098 (0,034)", "12,488 (1,305)", "−2,750 (−1,96)"]
}

test "a range keeps its hyphen, and an interval gets its minuses" {
  tab = open_with(in_lines("Crop;Low;High / Rye;1.5-2.5;3.125 / Oats;0.5 [-1.2, -0.3];-"))
  expect on_page(tab, 1, ".value") == ["1,5-2,5", "3,125", "0,5 [−1,2, −0,3]", "-"]
}

test "an interval that's parted by a semicolon gets both its minuses, and isn't named" {
  tab = open_tab("/")
  begin_new_table(tab, in_lines("Case\tV / a\t2,5 / b\t[-0,5;-0,2]"))
  expect warnings(tab) == []
  tab.click("Set this table")
  expect on_page(tab, 1, ".value") == ["2,5", "[−0,5;−0,2]"]
}

test "a hyphen for nil, with its error in brackets, doesn't get a minus" {
  tab = open_with(in_lines("Case;V / a;- (0,5) / b;-$5,50 / c;(-1,5)"))
  expect on_page(tab, 1, ".value") == ["- (0,5)", "−$5,50", "(−1,5)"]
  expect body_of(tab).map(row => row[1]) == ["- (0,5)", "−$5,50", "(−1,5)"]
}

const stray_opening = "These values don't suit that decimal mark, so check how they're set: "

test "a value that doesn't suit the decimal mark is named" {
  tab = open_tab("/")
  begin_new_table(tab, in_lines("Term;OLS;IV / Age;2,5;1.234 (0.021) / Constant;1.250;12"))
  expect warnings(tab) == ["{stray_opening}1.234 (0.021)."]
  tab.type("The text writes decimals with a", "point, so 1,234.5 is set as 1 234,5")
  expect warnings(tab) == ["{stray_opening}2,5."]
}

test "just the values that have an unsound number are named, wherever it is in the cell" {
  set_time_limit(120s)
  mark = each(DecimalMark.all)
  jumbles = short_jumbles()
  cells = jumbles.flat_map(it => [it.text(), "1{mark.sign}5 ({it.text()})"])
  lines = List.filled_by(cells.size, at => "Row {at}\t{cells[at]}")
  tab = open_tab("/")
  begin_new_table(tab, "Row\tValue\nFirst\t0{mark.sign}5\n{lines.join("\n")}")
  unsound = List.filled_by(cells.size, at => at).filter(at => not jumbles[at / 2].is_sound(mark))
  named = unsound[..12].map(at => cells[at]).join(" · ")
  expect warnings(tab) == ["{stray_opening}{named} and {unsound.size - 12} more."]
}

test "a value that's named as not suiting the mark is printed as it was typed, with its minus" {
  tab = open_tab("/")
  begin_new_table(
    tab,
    in_lines("Region;A;B / North;2,5;1.234 (0.021) / South;1,234 (5);-12345 (0.5)"),
  )
  expect warnings(tab) == ["{stray_opening}1.234 (0.021) · -12345 (0.5)."]
  tab.click("Set this table")
  expect on_page(tab, 1, ".value") == ["2,5", "1.234 (0.021)", "1,234 (5)", "−12345 (0.5)"]
  expect body_of(tab) == [["North", "2,5", "1.234 (0.021)"], ["South", "1,234 (5)", "−12345 (0.5)"]]
}

test "an interval with no space, and a number after a row of dots, are named and left as typed" {
  tab = open_tab("/")
  later = "d;[-0.5, -0.2] / e;.512 / f;[85,120]"
  begin_new_table(tab, in_lines("Case;V / a;2.5 / b;[-0.5,-0.2] / c;....512 / {later}"))
  expect tab.value("The text writes decimals with a") == "point"
  said = warnings(tab)
  tab.click("Set this table")
  printed: List<Text> = ["2,5", "[−0.5,−0.2]", "....512", "[−0,5, −0,2]", ",512", "[85 120]"]
  expect on_page(tab, 1, ".value") == printed
  expect body_of(tab).map(row => row[1].replace(thin_space, " ")) == printed
  expect said == ["{stray_opening}[-0.5,-0.2] · ....512."]
}

test "years can be left as typed, which lasts through Undo, a correction and a reload" {
  set_time_limit(120s)
  text = in_lines("Town;Founded;War;People / Ely;1109;1914-1918;7 500 / Wells;1201;1939–45;12000")
  spaced: List<Text> = ["1 109", "1 914-1 918", "7 500", "1 201", "1 939–45", "12 000"]
  typed: List<Text> = ["1109", "1914-1918", "7 500", "1201", "1939–45", "12 000"]
  tab = open_with(text)
  expect on_page(tab, 1, ".value") == spaced
  begin_correction(tab)
  tab.type("Numbers of four digits are", "as typed, so 1914 stays 1914")
  tab.click("Set this table")
  expect on_page(tab, 1, ".value") == typed
  expect body_of(tab).flat_map(row => row[1..]) == typed.map(it => it.replace(" ", thin_space))
  tab.click("Undo")
  expect on_page(tab, 1, ".value") == spaced
  tab.click("Redo")
  tab.reload()
  expect on_page(tab, 1, ".value") == typed
  edit_data(tab, text.replace("Ely", "Rye"))
  expect on_page(tab, 1, ".value") == typed
}
