import test_tabs { css, open_tab, wait }
import ../helpers { open_job, outlines, verdict }
import ../job { Draft, Job }
import ../setting/book { Book }
import ../setting/layout { Caption }

with test_tabs

test "a suggestion sets as its card says" {
  tab = open_tab("/")
  wait(1s)
  expect tab.texts(css(".suggestion .title"))[1] == "Smallest change 111,3 mm · 3 pages"
  expect tab.texts(css(".suggestion .plan"))[2..4]
    == ["Rows Region › Sex › Year", "Columns Occupation"]
  tab.click(css(".suggestion", showing: "Smallest change"))
  expect outlines(tab) == "Region Sex Year / Occupation"
  expect verdict(tab) == "Fits on 3 pages" and tab.count(css(".page")) == 3
  expect tab.is_visible("It needs 111,3 mm, and the measure is 120 mm.")
}

test "the suggestions follow the arrangement" {
  tab = open_tab("/")
  wait(1s)
  tab.click(css(".suggestion", showing: "Fewest pages"))
  wait(1s)
  expect verdict(tab) == "Fits on 2 pages"
  expect Set.of(tab.texts(css(".suggestion strong"))).keys() == ["Narrower"]
}

test "each card's width and pages are those of the verdict once it's taken" (
  draft: Draft,
  book: Book,
) {
  set_time_limit(5m)
  tab = open_job(Job(draft.source(), Caption { number: "Table 1", note: "Invented." }, book))
  wait(1s)
  for at, outcome in tab.texts(css(".suggestion .outcome")) {
    (width, some(pages)) = outcome.cut_text(" · ") else panic("a card has two figures")
    tab.click(css(".suggestion:nth-of-type({at + 1})"))
    if pages == "won't fit" {
      expect not verdict(tab).starts_with("Fits")
    } else {
      expect verdict(tab) == "Fits on {pages}"
      expect tab.count(css(".page")).with_noun("page", "pages") == pages
    }

    if verdict(tab) != "The page is too shallow" {
      expect tab.is_visible("It needs {width}, and the measure is {book.type_area().width} mm.")
    }

    tab.click("Undo")
    wait(1s)
  }
}
