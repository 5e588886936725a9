import test_tabs { css, open_tab, role, wait }
import ../helpers {
  flip_dividing, in_lines, on_page, open_job, open_with, outlines, verdict, wide_census, years,
}
import ../job { Draft, Job }
import ../setting/book { Book }
import ../setting/layout { Caption }

with test_tabs

test "a suggestion sets as its card says" {
  tab = open_tab("/")
  wait(1s)
  expect tab.texts(css(".suggestion .title"))[1] == "Smallest change 111,3 mm · 3 pages"
  expect tab.texts(css(".suggestion .plan"))[2..4]
    == ["Rows Region › Sex › Year", "Columns Occupation"]
  tab.click(css(".suggestion", showing: "Smallest change"))
  expect outlines(tab) == "Region Sex Year / Occupation"
  expect verdict(tab) == "Fits on 3 pages" and tab.count(css(".page")) == 3
  expect tab.is_visible("It needs 111,3 mm, and the measure is 120 mm.")
}

test "the suggestions follow the arrangement" {
  tab = open_tab("/")
  wait(1s)
  tab.click(css(".suggestion", showing: "Fewest pages"))
  wait(1s)
  expect verdict(tab) == "Fits on 2 pages"
  expect Set.of(tab.texts(css(".suggestion strong"))).keys() == ["Narrower"]
}

test "each card's width, pages and parts are those of the verdict once it's taken" (
  draft: Draft,
  book: Book,
) {
  set_time_limit(5m)
  tab = open_job(Job(draft.source(), Caption { number: "Table 1", note: "Invented." }, book))
  wait(1s)
  for at, outcome in tab.texts(css(".suggestion .outcome")) {
    (width, some(rest)) = outcome.cut_text(" · ") else panic("a card has two figures")
    (pages, parts) = rest.cut_text(" · ")
    tab.click(css(".suggestion:nth-of-type({at + 1})"))
    if pages == "won't fit" {
      expect not verdict(tab).starts_with("Fits")
    } else {
      expect verdict(tab) == "Fits on {pages}{parts.map(it => ", in {it}") else ""}"
      expect tab.count(css(".page")).with_noun("page", "pages") == pages
    }

    if verdict(tab) != "The page is too shallow" {
      size = "It needs {width}, and the measure is {book.type_area().width} mm."
      is_hopeless = book.may_divide and verdict(tab).starts_with("Too wide")
      no_help = if is_hopeless {
        " Dividing won't help, since a column won't fit even alone."
      } else {
        ""
      }

      expect tab.is_visible(size + no_help)
    }

    tab.click("Undo")
    wait(1s)
  }
}

test "the last card divides a wide table, and that's undone and kept like any change" {
  set_time_limit(120s)
  tab = open_with(wide_census(40))
  wait(1s)
  expect verdict(tab) == "Too wide by 129,1 mm"
  expect tab.texts(css(".suggestion .title")).last()
    == "Divide into parts 101,8 mm · 3 pages · 3 parts"
  tab.click(css(".suggestion", showing: "Divide into parts"))
  wait(1s)
  expect verdict(tab) == "Fits on 3 pages, in 3 parts"
    and on_page(tab, 2, ".of-columns") == years(1861, 6)
  expect not tab.has_text(css(".advice"), "Divide into parts")
  tab.click("Undo")
  expect verdict(tab) == "Too wide by 129,1 mm"
  tab.click("Redo")
  tab.reload()
  tab.click(role(:tab, "Page"))
  expect verdict(tab) == "Fits on 3 pages, in 3 parts"
    and tab.is_checked("Divide a wide table into parts")
}

test "there's no card for dividing if a column won't fit alone" {
  tab = open_with(in_lines("County;A;B / Kent;1;{"1".repeat(80)}"))
  wait(1s)
  expect tab.has_text(css(".advice"), "No arrangement was found that fits")
  expect not tab.has_text(css(".advice"), "Divide into parts")
}

test "with the switch on, a card gives its parts if it has several, and leaves the switch on" {
  set_time_limit(120s)
  tab = open_with(wide_census(8, censuses: 50))
  flip_dividing(tab)
  tab.click(role(:tab, "Arrange"))
  wait(1s)
  expect tab.texts(css(".suggestion .title"))
    == ["Narrower 65,3 mm · 3 pages · 2 parts", "Narrower 27,9 mm · 10 pages"]
  tab.click(css(".suggestion", showing: "10 pages"))
  expect verdict(tab) == "Fits on 10 pages"
  tab.click(role(:tab, "Page"))
  expect tab.is_checked("Divide a wide table into parts")
}
