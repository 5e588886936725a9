// A wide table in parts, from the switch to the export.
import test_tabs { BrowserTab, css, open_tab, role }
import ./files/tex { floats_in }
import ./helpers {
  begin_new_table, flip_dividing, in_lines, latex_of, needs, on_page, open_divided, verdict,
  wide_census, years,
}

with test_tabs

// The headings over each of a float's parts, tier by tier.
fn heads_in_latex(tab: BrowserTab) -> List<List<List<Text>>> {
  floats_in(latex_of(tab)).map(float => {
    float.tabulars.map(it => it.head.flat_map(tier => tier[1..].map(cell => cell.text)))
  })
}

test "forty counties by sixteen censuses are in three parts, each on a page with all its labels" {
  set_time_limit(120s)
  tab = open_divided(wide_census(40))
  expect verdict(tab) == "Fits on 3 pages, in 3 parts" and needs(tab, "101,8")
  for at, part in [years(1801, 6), years(1861, 6), years(1921, 4)] {
    expect on_page(tab, at + 1, ".of-columns") == part
    expect on_page(tab, at + 1, ".of-rows") == List.filled_by(40, row => "County {row + 1}")
    expect on_page(tab, at + 1, ".words text").last() == "County"
    expect on_page(tab, at + 1, ".value").size == 40 * part.size
  }
}

test "eight censuses are in two parts of four, and seven are set as with the switch off" {
  set_time_limit(120s)
  tab = open_divided(wide_census(40, censuses: 8))
  expect heads_in_latex(tab) == [[years(1801, 4)], [years(1841, 4)]]
  begin_new_table(tab, wide_census(40, censuses: 7))
  tab.click("Set this table")
  expect tab.is_checked("Divide a wide table into parts") and verdict(tab) == "Fits on 1 page"
  latex = latex_of(tab)
  flip_dividing(tab)
  expect verdict(tab) == "Fits on 1 page" and latex_of(tab) == latex
}

test "parts share a page under one caption, and the note comes once after the last" {
  set_time_limit(120s)
  tab = open_divided(wide_census(15))
  tab.click(role(:tab, "Caption"))
  tab.type("Title", "People")
  tab.type("Note", "Invented.")
  expect verdict(tab) == "Fits on 2 pages, in 3 parts"
  expect on_page(tab, 1, ".words text") == ["Table 1", "People", "County", "County"]
  expect on_page(tab, 1, ".of-columns") == years(1801, 12)
  expect on_page(tab, 2, ".words text") == ["Table 1", "(continued)", "County", "Invented."]
  expect heads_in_latex(tab) == [[years(1801, 6), years(1861, 6)], [years(1921, 4)]]
  expect floats_in(latex_of(tab)).map(it => (it.caption.join("/"), it.note))
    == [("Table 1/People", ""), ("Table 1 (continued)", "Invented.")]
}

test "three short parts are on one page, and start at the same left edge" {
  set_time_limit(120s)
  tab = open_divided(wide_census(3))
  expect verdict(tab) == "Fits on 1 page, in 3 parts"
  labels = tab.bounding_boxes(css(".heading.of-rows"))
  expect labels.size == 9 and labels.all(it => (it.x - labels[0].x).abs() < 0.5)
}

test "the first sample is divided between the sexes, and each is broken between regions" {
  set_time_limit(120s)
  tab = open_tab("/")
  flip_dividing(tab)
  expect verdict(tab) == "Fits on 3 pages, in 2 parts" and needs(tab, "109,2")
  expect heads_in_latex(tab).map(page => page.map(part => part[0]))
    == [["Men"], ["Men", "Women"], ["Women"]]
  expect tab.texts(css(".heading")).all(it => not it.contains("continued"))
  expect on_page(tab, 2, ".of-columns").filter(it => it is "Men" | "Women") == ["Men", "Women"]
}

// One county, under these headings, each of which has this many censuses.
fn open_by_sex(headings: [(Str, Size)]) -> BrowserTab {
  top = headings.map(((name, count)) => ";{name}{";".repeat(count - 1)}").join("")
  below = headings.flat_map(it => years(1801, it.1))
  open_divided("{top}\nCounty;{below.join(";")}\nCounty 1{";1234567".repeat(below.size)}")
}

test "headings that would fit by themselves aren't divided, though that takes another part" {
  tab = open_by_sex([("Men", 4), ("Women", 4), ("All", 4)])
  names: List<Text> = ["Men", "Women", "All"]
  expect verdict(tab) == "Fits on 1 page, in 3 parts"
  expect heads_in_latex(tab) == [names.map(name => [name] + years(1801, 4))]
}

test "a heading that's divided is continued over the rest of its columns" {
  tab = open_by_sex([("Men", 10), ("Women", 2)])
  expect verdict(tab) == "Fits on 1 page, in 2 parts"
  expect on_page(tab, 1, ".of-columns text").join(" ")
    == "Men 1801 1811 1821 1831 1841 1851 Men (continued) Women 1861 1871 1881 1891 1801 1811"
  second = floats_in(latex_of(tab))[0].tabulars[1]
  expect second.head[0][1..].map(it => (it.text[..], (it.end - it.first) / 2))
    == [("Men (continued)", 4), ("Women", 2)]
}

test "a row with no values in a part isn't printed there, and nor is its heading" {
  four = ";1234567".repeat(4)
  tab = open_divided(
    "Region;Town;{years(1801, 8).join(";")}\nNorth;Ely{four}{four}\nSouth;Rye;;;;{four}"
  )
  expect verdict(tab) == "Fits on 1 page, in 2 parts"
  expect on_page(tab, 1, ".heading").join(" ")
    == "1801 1811 1821 1831 North Ely 1841 1851 1861 1871 North Ely South Rye"
}

test "a table with a column that won't fit alone is left whole, and can't be exported" {
  tab = open_divided(in_lines("County;A;B / Kent;1;{"1".repeat(80)}"))
  expect verdict(tab) == "Too wide by 37,8 mm"
    and tab.has_text(css(".verdict"), "Dividing won't help")
  expect on_page(tab, 1, ".heading") == ["A", "B", "Kent"]
  tab.click("Export")
  expect tab.is_disabled("Download as LaTeX") and tab.is_disabled("Print, or save as PDF…")
  tab.press("escape")
  flip_dividing(tab)
  expect verdict(tab) == "Too wide by 37,8 mm" and not tab.has_text(css(".verdict"), "Dividing")
}

test "the largest census is in fifteen parts, with each value drawn and exported once" {
  set_time_limit(5m)
  tab = open_divided(wide_census(50, censuses: 100))
  expect verdict(tab).ends_with(", in 15 parts") and tab.count(css(".value")) == 5000
  floats = floats_in(latex_of(tab))
  expect floats.size == tab.count(css(".page"))

  var rows_by_part = Map<List<Text>, List<Text>>()
  for tabular in floats.flat_map(it => it.tabulars) {
    part = tabular.head[0][1..].map(it => it.text)
    for row in tabular.body {
      expect row.count(it => it.text == "1\u{202f}234\u{202f}567") == part.size
      rows_by_part.get_or_insert(part, []).push(row[0].text)
    }
  }

  expect rows_by_part.keys() == years(1801, 100).chunks(7).map(it => it.list())
  expect rows_by_part.all((_, rows) => rows == List.filled_by(50, row => "County {row + 1}"))
}

test "a printout has the pages and the parts of the screen" {
  set_time_limit(120s)
  tab = open_divided(wide_census(15))
  tab.set_printing(true)
  sizes = tab.bounding_boxes(css(".page")).map(it => (it.width.round(), it.height.round()))
  expect sizes == [(590.0, 884.0), (590.0, 884.0)]
  expect on_page(tab, 1, ".of-columns") == years(1801, 12)
    and on_page(tab, 2, ".of-columns") == years(1921, 4)
}
