import test_tabs { BrowserTab, css, open_tab, role, wait }
import ../files/guess { guess_source }
import ../helpers {
  begin_new_table, census, open_fitted, open_job, open_with, print_as, show_labels,
}
import ../job { Job }
import ../setting/book { Book, HalfPoints }
import ../setting/layout { Caption }

with test_tabs

test "a table that fits is downloaded as LaTeX, with a float for each page" {
  tab = open_fitted()
  tab.click("Export")
  tab.click("Download as LaTeX")
  [file] = tab.downloads() else panic("there should be one")
  expect file.name == "table.tex"
  expect file.text().lines().count(line => line == `\begin{table}[p]`) == 2
  expect file.text().contains(`Manufacturing & 51 & ,2 & 59 & ,2 & 73 & ,6 & 89 & ,8 & 14 & ,9`)
}

test "a printout is just the pages, at the book's own size" {
  tab = open_fitted()
  tab.set_printing(true)
  expect not tab.is_visible("Table Heads That Span") and not tab.is_visible("Fits on 2 pages")

  // A millimeter is 96 / 25.4 pixels.
  sizes = tab.bounding_boxes(css(".page")).map(it => (it.x, it.width.round(), it.height.round()))
  expect sizes == [(0.0, 590.0, 884.0), (0.0, 590.0, 884.0)]
}

const unsaved = "Your changes couldn't be saved on this device."

test "the notice that saving has failed is on the screen, and not on paper" {
  set_time_limit(120s)
  lines = List.filled_by(60, at => "County {at};{at},5;2")
  tab = open_with("County;1900;1910\n{lines.join("\n")}")
  tab.set_storage_full(true)
  tab.click(role(:tab, "Page"))
  tab.type("Head and foot", "10")
  tab.click(role(:tab, "Caption"))
  tab.type("Title", "Output")
  expect tab.is_visible(unsaved)
  tab.set_printing(true)
  expect not tab.is_visible(unsaved)
  expect tab.count(css(".page")) == 2 and tab.count(css(".value")) == 120
}

type Distraction = unsaved | menu | tooltip | dialog | question | followed | held_back | too_wide

fn Distraction.bring_on(self, tab: BrowserTab) {
  match self {
    :unsaved => {
      tab.set_storage_full(true)
      tab.click("Swap")
    }
    :menu => tab.click("Export")
    :tooltip => tab.hover("Undo")
    :dialog => begin_new_table(tab, census)
    :question => {
      begin_new_table(tab, census)
      tab.press_in("Cancel", "escape")
    }
    :followed => tab.click(css(".value", text: "12"))
    :held_back => {
      show_labels(tab, "Region")
      print_as(tab, "North", "South")
    }
    :too_wide => tab.click("Undo")
  }

  wait(1s)
}

test "whatever is on the screen, all that's printed is the pages of a table that fits" {
  set_time_limit(120s)
  distraction = each(Distraction.all)
  tab = open_with(census)
  distraction.bring_on(tab)
  others = css("body :not(.page, .page *, :has(.page))")
  expect tab.is_visible(others)
  tab.set_printing(true)
  expect tab.texts(others) == [] and not tab.is_visible(others)
  expect tab.texts(css(".value")).size == if distraction == :too_wide { 0 } else { 5 }

  // Any room that's kept for something hidden would be one more sheet.
  expect tab.bounding_box(css("html")).height.round()
    == if distraction == :too_wide { 0.0 } else { 884.0 }
}

test "a table that's too wide can't be exported or printed" {
  tab = open_tab("/")
  tab.click("Export")
  expect tab.is_disabled("Download as LaTeX") and tab.is_disabled("Print, or save as PDF…")
  tab.press("escape")
  expect tab.is_visible(css(".desk")) and tab.is_visible("Too wide by 88,4 mm")
  tab.set_printing(true)
  expect not tab.is_visible(css(".desk")) and not tab.is_visible("Too wide by 88,4 mm")
}

// The size of the type in points, by how far apart the lines of a full page are printed.
fn printed_type_size(book: Book) -> F64 {
  lines = List.filled_by(100, at => "Parish {at};1")
  tab = open_job(Job(guess_source("Parish;Souls\n{lines.join("\n")}"), Caption {}, book))
  tab.set_printing(true)
  boxes = tab.bounding_boxes(css(".page[aria-label='Page 1'] .value"))
  pixels = (boxes[boxes.size - 1].y - boxes[0].y) / F64(boxes.size - 1)
  pixels * 0.75 / 1.25
}

test "a full page with a narrow foot isn't shrunk when it's printed" {
  size = printed_type_size(Book { height: 104, end_margin: 5, type_size: 24 })
  expect size.to_fixed(2) == "12.00"
}

test "the type is printed at its own size, however large it is and whichever way the page is turned" {
  set_time_limit(120s)
  type_size: HalfPoints = each(12, 19, 24)
  book = Book {
    width: 104,
    height: 104,
    side_margin: 5,
    end_margin: 5,
    type_size,
    is_turned: each(false, true),
  }

  expect printed_type_size(book).to_fixed(2) == (F64(type_size) / 2.0).to_fixed(2)
}
