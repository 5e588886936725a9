# Table Heads That Span

A web page for setting a scholarly table that's too wide for its book. The table's headings are two
outlines, one for the rows and one for the columns. Drag a level from one to the other, and the page
regroups the values, builds the spanning headings, lines up the decimal commas and breaks the table
into pages. It runs in the browser, with no server, and keeps your work there.

It's written in Stet, whose pages are experimental. It has only been tried in Chromium.

    stet run --watch    # serves it at http://127.0.0.1:8080, with Node 22.15 or later
    stet test           # runs the tests, some of which need Chromium
    stet prove          # proves the claims
    stet release        # writes the site to site/dist

## Using it

- **Arrange.** Drag a level, and the pages follow while you hold it. Its arrow sends it to the other
  outline, and the keys move it from its handle. Or take a suggestion, which gives its width and its
  number of pages. Ctrl+Z undoes any change.
- **Labels, Page and Caption** set the order of a level's labels, the book's size and type, and the
  words round the table.
- **Check it.** Point at a value to see its headings, or at a heading to see what it spans. Click a
  value to follow it through a rearrangement. Enter and the arrow keys do that too.
- **Table** takes cells pasted from a spreadsheet, or a UTF-8 CSV file, with up to 6 levels and 5,000
  values. That may be a list with one value to a line, or a table with merged headings. The page
  shows how it read the text before it replaces anything. The samples' figures are invented.
- **Export** prints the pages at the book's size, or writes them as LaTeX, once the table fits.

## The rules

**Every value stays attached to the same labels, and appears exactly once.** It's proved that each
level is in just one outline, that the headings of a value's row and column are its own labels, that
no two values share a cell, and that each is on exactly one page. Reading the labels from your text,
and putting them in order, are only tested. Once they're read, it's proved that the list of labels
with no values has all of those and no others. Its order, and the dialog's sentence, are only tested.

**A heading spans precisely its own descendants.** It's proved that the span found for a heading has
all the rows or columns under it and no others, and that the lines indented under a row heading are
its descendants. It's also proved that a lone column's heading is laid out above all the others, and
spans every column of figures. Finding it in your text, and its words and width, are only tested.

**Digits are never rounded or cut.** A value is text, and is never turned into a number. It's proved
that it keeps all its digits in order, that it's whole inside its column by the widths of Times, that
columns don't overlap, and that none passes the measure in a table that's said to fit. The choice of
decimal mark, where the comma and the minus go, the widths of the letters, that a table is said to fit
when it does, and refusing to print one that doesn't are only tested.

**No page ends with a stranded heading, and long tables break between groups.** It's proved that a
page's lines begin with all the headings of its first row, and end with a row of figures. Given the
rows' heights, it's proved that no page is too deep, and that the smallest group round a break is one
that no page could hold. Working out those heights is only tested.

Drawing the pages from that layout is only tested. The tests generate tables, arrangements and page
sizes, and read each value's headings back by where the ink is. The suggestions, the saving and the
controls are only tested too. The LaTeX is compared with the text that's expected, but has never been
through TeX.

## How a text is read

**The decimal mark.** Each number in a cell of values is judged by itself. A number settles the mark
if it makes sense with just one of the two, as 0.021, 2.5 and 1,234.5 do. One that makes sense with
both (1.234) or neither (12.03.1901) settles nothing, and nor does a cell that begins with a letter.
The first number that settles it decides, reading along each line. If none does, it's the point in a
text whose cells are parted by commas, and otherwise the comma. You can overrule the choice, and a
table keeps its mark when you edit its data. Digits that are joined only by commas, points or the
spaces between thousands count as one number. So `1 234.567` settles it, and `0.1,0.9` doesn't.

**A lone column of values** has a heading that isn't a level, and isn't in the outlines. It's printed
above all the columns of figures, in every arrangement, on every page and in the LaTeX. It wraps like
other column headings, and counts toward the table's width and depth. With several rows of headings,
that column's filled cells are joined with ", ". If they're all blank, there's no heading.

**The order of labels.** A level has one order. A group is the labels that come under the same outer
labels in the text, in the order that they're first met there. The level's order agrees with every
group, and where that leaves a choice of next label, it takes the one met first in the text. If no
order agrees with them all, that level's labels stay as they're first met. An order that you've set
under Labels wins, and any labels that you add later follow it. A blank in a row or column that has no
values isn't a label.

**Labels with no values** aren't printed. The dialog names them before you set the table, level by
level in order, and past twelve it says how many more there are. A line with only a label may just be
a row with no data, so it's never taken for a heading over the lines below it. **A group's heading
needs a column of its own,** to the left of its members:

    Sex;Occupation;1900;1910
    Men;Farm;1;2
    ;Mill;3;4

**A minus.** A hyphen directly before a number is a minus when it begins the cell, or follows an opening
bracket or a space. So `(-1.96)` gets one, and `1.5-2.5` keeps its hyphen. A hyphen that begins a cell
is also a minus if anything follows the units of the cell's first number, as in `-$5.50`.

## What the brief left open

- Type is Times. The widths in site/src/setting/times are those of Liberation Serif, which matches it.
  A device without either has its own serif held to those widths. A character that Times lacks is
  allowed one em.
- Figures get a decimal comma, a true minus, and thin spaces between thousands. Marks such as `*`
  hang to the right. A sign that isn't the chosen decimal mark or a thousands separator is left alone.
- A blank cell has no value, and stays blank. A row or column with no values isn't printed. A blank
  label repeats the one before it, or is a dash under a new heading. Two values with the same labels
  are refused.
- Row headings stand on lines of their own, and are indented. A table that's too wide is shown running
  off its page, and is never shrunk or split sideways for you.
- The suggestions try each division of the levels, with each choice of innermost ones. They don't
  reorder the outer levels, so they can miss a slightly better arrangement.
- There's one table at a time, which all of a browser's tabs share. Undo lasts until a reload, or a
  change in another tab.

## The code

| In site/src | |
|-|-|
| table/ | The values, the outlines, the grid and the spans, with no measurements |
| setting/ | Widths, page breaks, the composed sheets and the suggestions |
| files/ | Reading a table, the samples, and writing LaTeX |
| job.stet, desk.stet, tracing.stet | What has been chosen, its history, and what's being pointed at |
| views/ | The screen |

It uses Stet's look, sortable, undo, code_view, uploads, icons, dialog, menus, tabs, tooltips and
shortcuts. It leaves these parts:

- data_table, since the table here is a typeset page with spanning heads, and isn't sorted or filtered.
- tree_view, since an outline is a chain of levels with no branches, and they move between two lists.
- zoomable, since it frames one picture, and the proofs are a run of pages to scroll through.
- panes, since the tools need a fixed width, and the pages scale to whatever is left.
