# Table Heads That Span

A web page for setting a scholarly table that's too wide for its book. The table's headings are two
outlines, one for the rows and one for the columns. Drag a level from one to the other, and the page
regroups the values, builds the spanning headings, lines up the decimal commas and breaks the table
into pages. It runs in the browser, with no server, and keeps your work there.

A table that's still too wide can be divided into parts, each with its row labels.

It's written in Stet, whose pages are experimental. It has only been tried in Chromium.

    stet run --watch    # serves it at http://127.0.0.1:8080, with Node 22.15 or later
    stet test           # runs the tests, some of which need Chromium and Liberation Serif
    stet prove          # proves the claims
    stet release        # writes the site to site/dist

## Using it

- **Arrange.** Drag a level, and the pages follow while you hold it. Its arrow sends it to the other
  outline, and the keys move it from its handle. Or take a suggestion, which gives its width, its
  number of pages and any parts. Ctrl+Z undoes any change.
- **Labels, Page and Caption** set the order of a level's labels, the book's size and type, and the
  words round the table. Labels also lets you reword a label for print, and Page has the switch that
  divides a wide table into parts.
- **Check it.** Point at a value to see its headings, or at a heading to see what it spans. Click a
  value to follow it through a rearrangement. On the pages, Enter and the arrow keys go from value to
  value, and H goes through that value's headings.
- **Table** takes cells pasted from a spreadsheet, or a UTF-8 CSV file, with up to 6 levels and 5,000
  values. That may be a list with one value to a line, or a table with merged headings. The page
  shows how it read the text before it replaces anything, and asks before Escape or a reload discards
  it. Tab is typed into the text, unless it follows Escape. The samples' figures are invented.
- **Export** prints the pages at the book's size, or writes them as LaTeX, once the table fits. Only the
  book's pages are printed, whatever is on the screen. So if you print a table that doesn't fit from the
  browser's own menu, you get a blank sheet.

## The rules

The proofs begin once your text is split into cells, and end with the layout, which says what goes in
each row, column and page. Splitting the text is only tested. So is putting each heading and figure in
its place on the page, in print and in the LaTeX. No proof rules out the program stopping with an error.
REVIEWS.md has the known bugs.

**Every value stays attached to the same labels, and appears exactly once.**

- Proved of reading: each filled cell of values becomes one value, with its own figure and the labels
  of its own row and column, merged ones included, whatever you choose in the dialog. There are no
  other values. Curling leaves no straight quote in a label, and changes only its quotes. The list
  of labels with no values has all of those and no others.
- Proved of arranging: each level is in just one outline, and the headings of a value's row and column
  are its own labels. No two values share a cell, and each is on exactly one page.
- Only tested: guessing where the headings end, that a sound table isn't refused, which way a quote
  faces, the levels' names, the order of labels, and the dialog's warnings.

**A heading spans precisely its own descendants.**

- Proved: each column is under just one heading of each level in the columns. That heading spans all
  the columns under it and no others, and has its own label's words, whole and in order, however it's
  wrapped. A lone column's heading has the words of its cells, and is above all the others, across
  every column of figures. A row's labels have their own words too, and the lines indented under a row
  heading are its descendants. In a divided table, all that holds of each part and its own columns.
- Only tested: that a heading's words are no wider than its columns.

**Digits are never rounded or cut.** A value is text, and is never turned into a number.

- Proved: a figure keeps all its digits, signs and other characters in order. Only its commas, points,
  spaces and apostrophes can change, and a hyphen can become a minus, by the rule below. In a value
  that doesn't suit the mark, only the minus can change. No value suits it that has a number's sign
  straight after a comma, or digits after two points. In one that does suit, every number is printed with
  just its own units, and then a comma and its own decimals, and the first number lines up at its
  units. A figure is whole inside its column by the widths of Times, and columns don't overlap. A
  table is called too wide just when the least width that's found for it passes the measure, and no
  column passes the measure in one that's said to fit.
- Where that stops: the proof about units and decimals needs thousands to be in threes. It leaves out
  two numbers with only commas, points, a space or an apostrophe between them. It also leaves out a
  number straight after a point or comma that isn't its decimal mark. There `c.1900` is tested.
- Only tested: the choice of decimal mark, and that the dialog names each value that doesn't suit it,
  such as `1234,567` in a table of points. Also the widths of the letters, that the caption and the
  note stay inside the measure, and refusing to print a table that doesn't fit.

**No page ends with a stranded heading, and long tables break between groups.**

- Proved: a page's lines begin with all the headings of its first row, and end with a row of figures.
  It has just its own rows' values. In a table that's said to fit, no page is too deep, counting its
  caption, headings, spaces and note, and the smallest group that a break falls in is one that no page
  could hold. A page is only called too shallow if some row won't go on it by itself.
- Only tested: which place is chosen for a break when several would do, and that all the type is inside
  the page's depth.

**A divided table has each column in one part, and each value with all its labels.**

- Proved: the parts take the columns in order, each just once. Each value is whole in the part that has
  its column, under its own labels there, and on exactly one page. No part has a row without a value.
  A level's heading over the columns says "(continued)" just when it goes on from the part before. A
  table is only divided if the switch is on and it's too wide whole. If it's said to fit, no part is
  wider than the measure, and a part is only broken if no page could hold it.
- Where to divide is chosen from a quick reckoning of each part's width. By that reckoning, it's proved
  that a heading's columns are never divided if they'd fit as a part, that every part fits, and that
  dividing is only given up if some column won't fit alone. It's only tested that the reckoning gives
  the width that the part really needs.
- Only tested, against trying every division: that a table which can be divided is, at the places that
  "Where to divide" gives below. Also only tested: that a part looks just as a table of its columns
  would, that parts share a page which has room, and their left edges.

**A reworded label is printed as if the author had sent those words.** The pages are set from a copy of
the table that has the wordings in it, so the rules above hold of those words.

- Proved: that copy has the same values, names and lone heading, and each label in its own place. With
  no wordings, it's the author's table. A label has its wording, unless another label of its level looks
  like that, and then it has the author's words. Nothing is held back in a level with no clash. Two
  labels of a level only look alike if both are as the author sent them. Typing a wording that has
  nothing to see leaves none, and typing any changes nothing else that's saved, such as the author's
  text or another wording.
- Where that stops: a label with no values counts in a clash, though it isn't printed. Letters of
  different alphabets, such as a Latin and a Cyrillic "a", don't count as alike.
- Only tested: what counts as looking alike, that a wording is read just as a label is, finding it by its
  own level and label, which of two that clash is held back and the notice of it, and that the pages, the
  LaTeX, the suggestions and the readout all use the copy.

**After an edit, what you set on a level is on the level that's paired with it, or is dropped.**

- Proved: no level is paired with two, or with one that has nothing in common with it. Two levels that
  have something in common are paired, unless one of them is in a pair that ranks higher. Given that
  pairing, a level gets just the name and the order that were saved for its partner, and just those of its
  wordings whose labels it has. Where the outlines are kept, it has its partner's place in them.
- Only tested, against the rule on drawn edits: finding each level's labels, heading and place in the
  text, how pairs are ranked by those, when the outlines are kept, and which levels are said to have
  moved. Only tested by example: that the dialog and mending use the pairing, and that a name follows its
  level while the dialog is open.

**What's printed is the book's pages and nothing else.** That's only tested, with a notice, a menu, a
tooltip, a dialog or a followed value on the screen.

**A suggestion does what it says.**

- Proved: laying the table out as a suggestion says, divided or not, gives the width, the pages and
  the parts that it promised.
- Only tested, on drawn tables and books: that the card and the verdict show those figures, that the
  table or its widest part can be set in that width and no less, and that a suggestion has the merit
  that it names.

**What's drawn and exported is only tested,** as are the saving and the controls. The tests generate
tables, arrangements and page sizes, and read each value's headings back by where the ink is. They
measure what Chromium draws for every character of Times, and for drawn labels and figures, so a
character that it drops is seen. The LaTeX is read back by a small model of how TeX trims cells and
joins characters. Another model adds up each float's depth by the documented rules of TeX and booktabs,
in a book with the usual spaces and in one with more of each, and finds none deeper than its page on
the screen. It takes the type to be Times, and the book not to have redefined LaTeX's own commands.

## How a wide table is divided

**The switch,** "Divide a wide table into parts", is off at first, and in a table that was saved before
it existed. A table that fits the measure whole is never divided.

**A part** is a run of whole columns, set as a table of just those columns would be. It has its own
widths, row labels and headings, and leaves out the rows that have no values in it. A level's heading
whose columns are divided is printed in each of their parts. After the first it adds "(continued)",
which wraps with it and counts toward width and depth. A lone column's heading is repeated as it is.

**Where to divide,** in this order:

1. Never among a heading's columns, if they'd fit as a part by themselves.
2. Into as few parts as possible.
3. With as few columns as possible in the fullest part.
4. With the most columns in the first part, then in the second, and so on.

If some column won't fit as a part even alone, nothing is divided, and the verdict says that dividing
won't help. A column that's alone has any "(continued)" that it would be printed under. So that word
can stop a division, even where the column would have fitted beside the rest of its heading's.

**Pages.** Each part runs through all its rows before the next begins, and counts as a group above all
the others. So it's broken only if no page could hold it. Parts that share a page have a line of space
between them, and start at the left edge of the widest, which is centered. Each page has one caption.
The note comes after the last part, and is as wide as the widest. Only the last part ends with a heavy
rule, so that a reader can see that there's more. The width that the table needs is the most that any
part needs.

**Suggestions.** With the switch off, the last card is "Divide into parts" if that would make the table
fit as it's arranged. With it on, every arrangement is judged as it would then be set. A tie in pages
goes to fewer parts, even a tie with the arrangement that you have.

**Checking.** A heading is one heading in all its parts, so pointing at it marks it in each, and counts
all that it spans. Pointing at a value marks the headings in its own part. The keys move as they would
in the undivided table, so Enter follows a row through all the parts before it begins the next.

## How a label is reworded

**"Print as"** is a field beside each label under Labels, and is empty at first. What you type takes
effect on Enter or on leaving the field, as one step of Undo. Emptying it, or leaving only spaces and
characters that aren't drawn, brings back the author's words. The dash for a blank label can be reworded
too. A level's name, a lone column's heading and the values can't. While you're in the field, Ctrl+Z
undoes your typing, as in any field.

**A wording** is read as a label is, with its spaces tidied and its quotes curled, and applies to its own
level only. It's used on the pages, in the LaTeX, in the outlines and where labels are read out. Widths,
parts, page breaks and suggestions all go by it. The label keeps its place in the order, and a followed
value stays followed. Labels and the data dialog go on showing the author's words.

**No wording makes two labels of a level look alike,** since a reader couldn't tell whose values were
whose. That's so under different headings too, since a level can be moved. "Alike" is as in "Labels that
look alike", below. So a wording is held back while it looks like another label of its level, as that is
printed, and the author's words are printed in its place. Of two wordings that look alike, the later is
held back. It stays in its field, the page says why it isn't printed, and it takes effect as soon as the
words are free. So two labels can change words with each other.

**Wordings are saved with the table.** A new table, a sample and a table that was saved earlier start
with none. When you edit the data, a wording stays so long as its level still has the author's label,
and is otherwise dropped for good.

## What an edit keeps

**The old levels are paired with the new** by one rule, whether you change the text, the shape or the
separator, open a file, or mend a saved table. The pair that shares the most of the author's labels is
taken first. A tie goes to a pair with the same heading in the text, then to one in the same place
there, then to the earlier. Levels with none of those in common aren't paired. A place is a column of
labels, counted from the left, or a row of headings, counted from the top. A typed name isn't a heading,
and two levels that have no heading don't share one. The dash for a blank label counts as a label.

**A level's wordings, order and typed name go with it,** and are dropped if it isn't paired. Its place in
the outlines goes with it too, if the shape and the number of levels are unchanged. A new level that isn't
paired then fills the place that's left. Otherwise the outlines are as the table came. A name that you
type before you've finished with the text follows its level by the same rule, in a new table too.

**The dialog names each level that it takes to have moved,** which is one that's paired with a level in
another place.

**Where the pairing can be wrong.** The text can't always say which level is which, so check the names
and labels in the dialog, and then the pages.

- Two levels with the same labels and no headings are taken to have stayed, even if you swapped them.
  The dialog then says nothing. If they do have headings, swapping just those is taken for a move.
- A level that replaces another in its place, or under its heading, is taken for it, and gets its name.
- Labels count before headings. So where From and To share labels, an edit that gives To more of
  From's old labels than From keeps can be taken for a move.
- A level that's moved, and has all its labels and its heading changed too, isn't recognized.
- If a saved text can't be read as far as its labels, mending knows its levels only by their places.

## How a text is read

**The separator** is a tab, a semicolon, a comma or a bar, as you choose in the dialog. It starts on a
guess, which is the first of a tab, a semicolon and a comma that splits every row, into no more cells
than the first row has. That's passed over if in that row it always comes before a space or between
digits, as punctuation does. Failing that, it's whichever of the four suits most rows. Choosing another
has the shape and the mark guessed afresh from the new cells. In a new table it clears the names that
you typed, as choosing a shape does. A table keeps its separator when you edit its data, but a file that
you open gets its own guess.

**A cell** may have several lines. Each line end or run of plain spaces in it becomes one space. A soft
hyphen directly before a number is read as a hyphen, since it would otherwise print as nothing. The
caption and the levels' names are read in the same way.

**Two ditto marks** can't be told from the quotes round a cell, and would run cells or lines together. So
the dialog names the first line of any quoted cell that holds the separator, and also holds a line end
or begins with a space of any width. It also names the first line of a row in which a quoted cell has
the separator or a line end at each edge. That's a warning, and can be wrong both ways. A sound cell such
as an address of two lines, with a comma, is named in a text that's parted by commas. And cells are
still run together without a word where two marks are on one line, and the first has no space after it,
as in `";Essex ";2`. So are two lines, where the marks are in the last cell of one and the first of the
next, have words between them, and leave a row that's no longer than the headings.

**Straight quotes are curled,** single and double, in labels, levels' names, a lone column's heading,
the caption and the note, but not in values. One opens at the start of its text, or after a space, an
opening bracket or an opening quote. Any other closes. Labels that then read the same are one label.

**The decimal mark.** Each number in a cell of values is judged by itself. A number settles the mark
if it makes sense with just one of the two, as 0.021, 2.5 and 1,234.5 do. One that makes sense with
both (1.234) or neither (12.03.1901) settles nothing, and nor does a cell that begins with a letter.
The first number that settles it decides, reading along each line. If none does, it's the point in a
text whose cells are parted by commas, and otherwise the comma. The dialog then says that it's a guess,
if some value would print differently with the other mark, and shows the first such value both ways.
That notice stays whichever you choose. You can overrule the mark, and a table keeps its mark when you
edit its data. Digits that are joined only by commas, points or the spaces between thousands count as
one number. So `1 234.567` settles it, and `0.1,0.9` doesn't. A mark that follows a letter of any
alphabet ends an abbreviation, as in `c.1900`.

**Numbers of four digits** get a thin space, unless you choose "as typed" in the dialog, as you would
for years. Then `1914` stays `1914`, but `7 500` and `12000` are spaced as ever. The choice is for the
whole table, and stays with it.

**A lone column of values** has a heading that isn't a level, and isn't in the outlines. It's printed
above all the columns of figures, in every arrangement, on every page and in the LaTeX. It wraps like
other column headings, and counts toward the table's width and depth. With several rows of headings,
that column's filled cells are joined with ", ". If they're all blank, there's no heading.

**A level's name** is the one that you type in the dialog, or else the heading over its column of
labels. The names of the rows' levels are printed over the labels, joined with ", ". A level with no
name is left out there, and only the controls call it "Level 1". No name is printed over the columns.

**The order of labels.** A level has one order. A group is the labels that come under the same outer
labels in the text, in the order that they're first met there. The level's order agrees with every
group, and where that leaves a choice of next label, it takes the one met first in the text. If no
order agrees with them all, that level's labels stay as they're first met. An order that you've set
under Labels wins, and any labels that you add later follow it. A blank in a row or column that has no
values isn't a label.

**Labels that look alike,** but differ in their spaces, in how an accent is typed or by a character that
isn't drawn, are different labels. The dialog names them before you set the table.

**Labels with no values** aren't printed. The dialog names them before you set the table, level by
level in order, and past twelve it says how many more there are. A line with only a label may just be
a row with no data, so it's never taken for a heading over the lines below it. **A group's heading
needs a column of its own,** to the left of its members:

    Sex;Occupation;1900;1910
    Men;Farm;1;2
    ;Mill;3;4

**A minus.** A hyphen directly before a number is a minus when it begins the cell, or follows an
opening bracket, a space, a comma or a semicolon. So `(-1.96)` gets one, and `1.5-2.5` keeps its hyphen.
A hyphen that begins a cell is also a minus if anything follows the units of the cell's first number, as
in `-$5.50`, unless a space and an opening bracket follow it. So `- (0,5)` keeps its hyphen, for nil.

**A value suits neither mark** if a number's sign comes straight after a comma, as in `[-0.5,-0.2]`, or
its digits straight after two or more points, as in `....512`. A sign is a hyphen, a minus, an en dash,
`+` or `±`. Such a value is left as typed, but for its minuses, and the dialog names it. That has no
bearing on how the mark is guessed.

**Where a comma can still mislead,** with no warning, in a table of points. `[85,120]` can't be told from
thousands, and is printed as `[85 120]`. Leaders with spaces or an ellipsis, as in `. . .512` and `….512`,
still make a decimal. A comma before a bracket or a currency sign, as in `1.5,(2.5)`, is left beside the
decimal commas. And with either mark, the hyphen in a range of round prices, `5,-6,-`, becomes a minus,
though that value is named.

## Settled limits

- Ditto marks and labels that look alike get a warning, and aren't mended for you.
- The shape is a guess that you can overrule. That's so for a list whose values have no heading too.
- A saved table keeps its decimal mark, which isn't guessed again unless you change its separator.
- Six levels aren't searched in full. The suggestions try each division, with each choice of innermost
  ones, so they can miss a slightly better arrangement. With up to five, they try every one.
- A quote is curled by what comes before it. So `'s-Hertogenbosch` and minutes of arc must be typed as
  they're wanted, with `’` or `′`.
- There's no job file for now. There's one table, in the browser's storage. Once a sample or a new
  table has replaced it, only Undo brings it back, and not after a reload.
- The LaTeX hasn't been through TeX.

## What the brief left open

- Type is Times. The widths in site/src/setting/times are those of Liberation Serif, which matches it.
  A device without either has its own serif held to those widths. A character that Times lacks is
  allowed one em. If that's too little, as for an emoji, its line is squeezed into its room.
- Figures get a decimal comma, a true minus, and thin spaces between thousands. Marks such as `*`
  hang to the right. A value with any number that doesn't suit the chosen mark, such as `12.03.1901`,
  or `1.234 (0.021)` in a table of commas, is left just as it came, but for its minuses. A figure's
  numbers run from left to right, even beside a Hebrew or Arabic word.
- The LaTeX has the page's own characters, so `--` stays two hyphens and a value's straight quote
  stays straight. TeX is told to stop at a character that its font lacks. Each page is a float, and
  there's a `\clearpage` after every 30, since LaTeX can't hold many more.
- Each float sets all its own vertical spaces, and breaks its caption and note where the page does.
  Each part on its page is a tabular of its own.
  Text that isn't plain ASCII is in a `\smash`, so that a tall accent can't deepen its line.
- A blank cell has no value, and stays blank. A row or column with no values isn't printed. A blank
  label repeats the one before it, or is a dash under a new heading. Two values with the same labels
  are refused.
- Row headings stand on lines of their own, and are indented. A table that's too wide is shown running
  off its page. It's never shrunk, and is only divided if you ask. If its pages would repeat over 10,000
  column headings, only its first pages are drawn.
- There's one table at a time, which all of a browser's tabs share. Undo lasts until a reload, or a
  change in another tab. If another tab changes the data while you're editing it, the dialog says so.
- A saved table is read again from its text on each visit. If it's refused, as when curling gives two
  values the same labels, the dialog opens on it so that it can be mended, and does so on each visit
  until something else is saved. Mending keeps its caption, and all that any other edit would.

## The code

| In site/src | |
|-|-|
| table/ | The values, the wordings, the pairing of levels, the outlines, the grid and the spans, with no measurements |
| setting/ | Widths, parts, page breaks, the composed sheets and the suggestions |
| files/ | Reading a table, the warnings about it, the samples, and writing LaTeX |
| job.stet, desk.stet, tracing.stet | What has been chosen, its history, and what's being pointed at |
| views/ | The screen |
| table/printing.stet, table/magnitude.stet, setting/depth.stet, files/meaning.stet | What the claims compare the code with. None of it runs |

It uses Stet's look, sortable, undo, code_view, uploads, icons, dialog, menus, tabs, tooltips and
shortcuts. It leaves these parts:

- data_table, since the table here is a typeset page with spanning heads, and isn't sorted or filtered.
- tree_view, since an outline is a chain of levels with no branches, and they move between two lists.
- zoomable, since it frames one picture, and the proofs are a run of pages to scroll through.
- panes, since the tools need a fixed width, and the pages scale to whatever is left.
