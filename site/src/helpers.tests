// What tests of several files share, most of it to work the page and to read its screen.
import json
import test_tabs { BrowserTab, css, open_blank_tab, open_tab, role, wait }
import ./job { Job }
import ./saved_job { SavedJob, read_saved_job }

// The outlines, as in "Region Year / Sex".
pub fn outlines(tab: BrowserTab) -> Text {
  rows = tab.texts(css(".outline.of-rows .level strong"))
  columns = tab.texts(css(".outline.of-columns .level strong"))
  "{rows.join(" ")} / {columns.join(" ")}"
}

pub fn verdict(tab: BrowserTab) -> Text { tab.texts(css(".verdict strong")).join("") }

// Whether the verdict gives just this width, and this measure.
pub fn needs(tab: BrowserTab, width: Str, measure: Int = 120) -> Bool {
  tab.is_visible("It needs {width} mm, and the measure is {measure} mm.")
}

// The data dialog's warnings, or its refusal.
pub fn warnings(tab: BrowserTab) -> List<Text> { tab.texts(css(".data .alert")) }

// What matches a selector on one page, counting from 1.
pub fn on_page(tab: BrowserTab, page: Int, selector: Str) -> List<Text> {
  tab.texts(css(".page[aria-label='Page {page}'] {selector}"))
}

// The first sample, rearranged so that it fits on two pages.
pub fn open_fitted() -> BrowserTab {
  tab = open_tab("/")
  tab.click("Move Year to the columns")
  tab.click("Move Occupation to the rows")
  tab
}

pub const census = """
  Region;Year;Men;Women
  North;1900;1234,5;0,125
  North;1910;12;
  South;1900;-3,50*;7,25
  """

pub fn begin_new_table(tab: BrowserTab, text: Str) {
  tab.click("Table")
  tab.click("Paste or open a table…")
  tab.paste("The table's text", text)
}

pub fn open_with(text: Str) -> BrowserTab {
  tab = open_tab("/")
  begin_new_table(tab, text)
  tab.click("Set this table")
  tab
}

pub fn begin_correction(tab: BrowserTab) {
  tab.click("Table")
  tab.click("Edit this table's data…")
}

pub fn retype(tab: BrowserTab, text: Str) { tab.type("The table's text", in_lines(text)) }

pub fn edit_data(tab: BrowserTab, text: Str) {
  begin_correction(tab)
  retype(tab, text)
  tab.click("Set this table")
}

// Exports the table, and returns the file's text.
pub fn latex_of(tab: BrowserTab) -> Text {
  tab.click("Export")
  tab.click("Download as LaTeX")
  tab.downloads().last()?.text() else panic("nothing was downloaded")
}

// Opens the page as if an earlier visit had left this in the browser's storage.
pub fn open_stored(text: Str) -> BrowserTab {
  tab = open_blank_tab()
  tab.store(:local, "job", text)
  tab.visit("/")
  tab
}

pub fn open_saved(left: SavedJob) -> BrowserTab { open_stored(json.encode(left)) }

pub fn open_job(job: Job) -> BrowserTab { open_saved(SavedJob.of(job)) }

// A table that's written on one line, with " / " between its lines.
pub fn in_lines(text: Str) -> Text { text.replace(" / ", "\n") }

// A cell as a CSV file has it, whatever it holds.
pub fn quoted(cell: Str) -> Text { "\"{cell.replace("\"", "\"\"")}\"" }

pub fn flip_dividing(tab: BrowserTab) {
  tab.click(role(:tab, "Page"))
  tab.click("Divide a wide table into parts")
}

// The years of some censuses, which are taken every ten.
pub fn years(first: Int, count: Size) -> List<Text> {
  List.filled_by(count, at => "{first + 10 * at}")
}

// A census from 1801. Seven of its columns fit beside its labels on the default page.
pub fn wide_census(counties: Size, censuses: Size = 16) -> Text {
  rows = List.filled_by(counties, at => "County {at + 1}{";1234567".repeat(censuses)}")
  "County;{years(1801, censuses).join(";")}\n{rows.join("\n")}"
}

pub fn open_divided(text: Str) -> BrowserTab {
  tab = open_with(text)
  flip_dividing(tab)
  tab
}

pub fn field(label: Str) -> Text { "Print as, for {label}" }

pub fn show_labels(tab: BrowserTab, level: Str) {
  tab.click(role(:tab, "Labels"))
  tab.type("Level", level)
}

pub fn print_as(tab: BrowserTab, label: Str, words: Str) {
  tab.type(field(label), words)
  tab.press("enter")
}

pub fn drag_label(tab: BrowserTab, label: Str, onto: Str) {
  tab.drag(css(".labels .label", text: label), css(".labels .label", text: onto))
  wait(1s)
}

pub fn stored_job(tab: BrowserTab) -> Job? {
  (try read_saved_job(try tab.stored(:local, "job"))).job()
}
