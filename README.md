# Table Heads That Span

This is a web page for setting a scholarly table that's too wide for its book. It shows the table's
headings as two outlines, one for the rows and one for the columns. Each entry in them is a *level*, such
as Sex, which has *labels*, such as Men and Women. When you move a level from one outline to the other,
the page regroups the values, builds the spanning headings, lines up the decimal commas and breaks the
table into pages. Once the table fits, you can print it or download it as LaTeX.

The page runs in your browser, with no server, and keeps your work there. It's written in Stet, whose
pages are experimental. To start it, you need Stet and Node 22.15 or later. Run this in the project's
folder, and then open http://127.0.0.1:8080.

    stet run --watch

## A first table

The page opens on a sample, whose figures are invented. These steps replace it with a small table of your
own. They take the book's page to be as it is on a first visit.

1. Open the **Table** menu, choose **Paste or open a table…**, and paste this text.

   ```
   ;Men;;;;Women;;;
   County;Agriculture;Manufacturing;Transport;Professions;Agriculture;Manufacturing;Transport;Professions
   Kent;41.5;28.25;9;3.1;6.5;12.75;0.4;2.4
   Essex;38;31.5;11.25;2.85;5.25;14;0.35;1.9
   ```

   The dialog says "16 values in 3 levels. The first is 41,5, for Kent, Men, Agriculture."
2. The text gives no names to two of the levels. Type `Sex` in the field beside Men and Women, and
   `Occupation` in the field below it. Then press **Set this table**.
3. The verdict above the pages is "Too wide by 30,7 mm". It adds "It needs 150,7 mm, and the measure is
   120 mm." The *measure* is the width of the page between its margins. You can't export the table yet.
4. Press the arrow beside Sex, which sends it to the rows. Men and Women now stand under each county, and
   the verdict is "Fits on 1 page". It adds "It needs 83,6 mm, and the measure is 120 mm." Any of the
   suggestions below the outlines would have made it fit too.
5. Point at the value 12,75 to check it. The line below the pages says "12,75 Kent Women Manufacturing on
   page 1".
6. Open the **Caption** tab, and type `Workers in two counties` as the title.
7. Open the **Export** menu, and choose **Download as LaTeX**, which saves table.tex. For pages at the
   book's size, choose **Print, or save as PDF…** instead.

## What is proved, and what is only tested

The proofs begin once your text is split into cells, and end with the layout, which says what goes in
each row, column and page. Splitting the text is only tested. So is putting each heading and figure in
its place on the page, in print and in the LaTeX, and so are the saving and the controls. No proof rules
out the program stopping with an error.

**Every value stays attached to the same labels, and appears exactly once.**

- Proved of reading: each filled cell of values becomes one value, with its own figure and the labels
  of its own row and column, merged ones included, whatever you choose in the dialog. There are no
  other values. Curling leaves no straight quote in a label, and changes only its quotes. The list
  of labels with no values has all of those and no others.
- Proved of arranging: each level is in just one outline, and the headings of a value's row and column
  are its own labels. No two values share a cell, and each is on exactly one page.
- Only tested: guessing where the headings end, that a sound table isn't refused, which way a quote
  faces, the levels' names, the order of labels, and the dialog's warnings.

**A heading spans precisely its own descendants.**

- Proved: each column is under just one heading of each level in the columns. That heading spans all
  the columns under it and no others, and has its own label's words, whole and in order, however it's
  wrapped. A lone column's heading has the words of its cells, and is above all the others, across
  every column of figures. A row's labels have their own words too, and the lines indented under a row
  heading are its descendants. In a divided table, all that holds of each part and its own columns.
- Only tested: that a heading's words are no wider than its columns.

**Digits are never rounded or cut.** A value is text, and is never turned into a number.

- Proved: a figure keeps all its digits, signs and other characters in order. Only its commas, points,
  spaces and apostrophes can change, and a hyphen can become a minus, by the rule under "Figures". In a
  value that doesn't suit the decimal mark, only the minus can change, and no value with a run-on number
  suits it. In one that does suit, every number is printed with just its own units, and then a comma and
  its own decimals, and the first number lines up at its units. A figure is whole inside its column by
  the widths of Times, and columns don't overlap. A table is called too wide just when the least width
  that's found for it passes the measure, and no column passes the measure in one that's said to fit.
- Where that stops: the proof about units and decimals needs thousands to be in threes. It leaves out
  two numbers with only commas, points, a space or an apostrophe between them. It also leaves out a
  number straight after a point or comma that isn't its decimal mark. There `c.1900` is tested.
- Only tested: the choice of decimal mark, and that the dialog names each value that doesn't suit it,
  such as `1234,567` in a table of points. Also the widths of the letters, that the caption and the
  note stay inside the measure, and refusing to print a table that doesn't fit.

**No page ends with a stranded heading, and long tables break between groups.**

- Proved: a page's lines begin with all the headings of its first row, and end with a row of figures.
  It has just its own rows' values. In a table that's said to fit, no page is too deep, counting its
  caption, headings, spaces and note, and the smallest group that a break falls in is one that no page
  could hold. A page is only called too shallow if some row won't go on it by itself.
- Only tested: which place is chosen for a break when several would do, and that all the type is inside
  the page's depth.

**A divided table has each column in one part, and each value with all its labels.**

- Proved: the parts take the columns in order, each just once. Each value is whole in the part that has
  its column, under its own labels there, and on exactly one page. No part has a row without a value.
  A level's heading over the columns says "(continued)" just when it goes on from the part before. A
  table is only divided if the switch is on and it's too wide whole. If it's said to fit, no part is
  wider than the measure, and a part is only broken if no page could hold it.
- Where to divide is chosen from a quick reckoning of each part's width. By that reckoning, it's proved
  that a heading's columns are never divided if they'd fit as a part, that every part fits, and that
  dividing is only given up if some column won't fit alone.
- Only tested: that the reckoning gives the width that a part really needs, and, against trying every
  division, that a table which can be divided is, at the places that "Where to divide" gives. Also that
  a part looks just as a table of its columns would, that parts share a page which has room, and their
  left edges.

**A reworded label is printed as if the author had sent those words.** The pages are set from a copy of
the table that has the wordings in it, so all of the above holds of those words.

- Proved: that copy has the same values, names and lone heading, and each label in its own place. With
  no wordings, it's the author's table. A label has its wording, unless another label of its level looks
  like that, and then it has the author's words. Nothing is held back in a level with no clash. Two
  labels of a level only look alike if both are as the author sent them. Typing a wording that has
  nothing to see leaves none, and typing any changes nothing else that's saved, such as the author's
  text or another wording.
- Only tested: what counts as looking alike, that a wording is read just as a label is, finding it by its
  own level and label, which of two that clash is held back and the notice of it, and that the pages, the
  LaTeX, the suggestions and the readout all use the copy.

**After an edit, what you set on a level is on the level that's paired with it, or is dropped.**

- Proved: no level is paired with two, or with one that has nothing in common with it. Two levels that
  have something in common are paired, unless one of them is in a pair that ranks higher. Given that
  pairing, a level gets just the name and the order that were saved for its partner, and just those of its
  wordings whose labels it has. Where the outlines are kept, it has its partner's place in them.
- Only tested, against the rule on drawn edits: finding each level's labels, heading and place in the
  text, how pairs are ranked by those, that an edit carries all of these by the one pairing, when the
  outlines are kept, and which levels are said to have moved. Only tested by example: that the dialog and
  mending make such an edit, and that a name follows its level while the dialog is open.

**A suggestion does what it says.**

- Proved: laying the table out as a suggestion says, divided or not, gives the width, the pages and
  the parts that it promised.
- Only tested, on drawn tables and books: that the card and the verdict show those figures, that the
  table or its widest part can be set in that width and no less, and that a suggestion has the merit
  that it names.

**What's drawn, printed and exported is only tested.** The tests generate tables, arrangements and page
sizes, and read each value's headings back by where the ink is. They measure what Chromium draws for
every character of Times, and for drawn labels and figures, so a character that it drops is seen. They
print with a notice, a menu, a tooltip, a dialog or a followed value on the screen. The LaTeX is read
back by a small model of how TeX trims cells and joins characters. Another model adds up each float's
depth by the documented rules of TeX and booktabs, in a book with the usual spaces and in one with more
of each, and finds none deeper than its page on the screen. It takes the type to be Times, and the book
not to have redefined LaTeX's own commands.

## The rules

### Reading a text

**The dialog** takes cells pasted from a spreadsheet, or a UTF-8 CSV file of up to a megabyte. A table can
have up to 6 levels and 5,000 values. It may be a list with one value to a line, or have merged headings.
The dialog shows how it read the text before it replaces anything, and asks before Escape or a reload
discards it. Tab is typed into the text, unless it follows Escape.

**The separator** is a tab, a semicolon, a comma or a bar, as you choose. It starts on a guess, which is
the first of a tab, a semicolon and a comma that splits every row, into no more cells than the first row
has. That's passed over if in that row it always comes before a space or between digits, as punctuation
does. Failing that, it's whichever of the four suits most rows. Choosing another has the shape and the
decimal mark guessed afresh from the new cells.

**The shape** is how many rows of headings and columns of labels there are. It's a guess that you can
overrule, even for a list whose values have no heading. In a new table, choosing a shape or a separator
clears the names that you typed.

**A cell** may have several lines. Each line end or run of plain spaces in it becomes one space. A soft
hyphen directly before a number is read as a hyphen, since it would otherwise print as nothing. A blank
cell has no value, and stays blank. Two values with the same labels are refused.

**Two ditto marks** can't be told from the quotes round a cell, and would run cells or lines together. So
the dialog names the first line of any quoted cell that holds the separator, and also holds a line end
or begins with a space of any width. It also names the first line of a row in which a quoted cell has
the separator or a line end at each edge.

### Labels and names

**All words are read as a label is.** That covers labels, wordings, levels' names, a lone column's
heading, the caption and the note. They're tidied as a cell is, and their straight quotes are curled,
single and double. A quote opens at the start of its text, or after a space, an opening bracket or an
opening quote. Any other closes. Labels that then read the same are one label. Quotes in values aren't
curled.

**A blank label** repeats the one before it, or is a dash under a new heading. But a blank in a row or
column that has no values isn't a label.

**A row, column or label with no values** isn't printed. The dialog names such labels, level by level in
order, and past twelve it says how many more there are. A line with only a label may just be a row with
no data, so it's never taken for a heading over the lines below it. A group's heading needs a column of
its own, to the left of its members:

    Sex;Occupation;1900;1910
    Men;Farm;1;2
    ;Mill;3;4

**A level's name** is the one that you type in the dialog, or else the heading over its column of
labels. The names of the rows' levels are printed over the labels, joined with ", ". A level with no
name is left out there, and only the controls call it "Level 1". No name is printed over the columns.

**A lone column of values** has a heading that isn't a level, and isn't in the outlines. It's printed
above all the columns of figures, in every arrangement, on every page and in the LaTeX. It wraps like
other column headings, and counts toward the table's width and depth. With several rows of headings,
that column's filled cells are joined with ", ". If they're all blank, there's no heading.

**A level has one order.** A group is the labels that come under the same outer labels in the text, in
the order that they're first met there. The level's order agrees with every group, and where that leaves
a choice of next label, it takes the one met first in the text. If no order agrees with them all, the
labels stay as they're first met. An order that you set under Labels wins, and any labels that you add
later follow it.

### Wordings, and labels that look alike

**A wording** is what you type in "Print as", the field beside each label under Labels. It takes effect
on Enter or on leaving the field, as one step of Undo. While you're in the field, Ctrl+Z undoes your
typing, as in any field. Emptying it, or leaving only spaces and characters that aren't drawn, brings
back the author's words. The dash for a blank label can be reworded too. A level's name, a lone column's
heading and the values can't. A new table, a sample and a table that was saved before wordings existed
start with none.

**It applies to its own level only.** It's used on the pages, in the LaTeX, in the outlines and where
labels are read out. Widths, parts, page breaks and suggestions all go by it. The label keeps its place
in the order, and a followed value stays followed. Labels and the data dialog go on showing the author's
words.

**Words look alike** if they differ only in their spaces, in how an accent is typed or by a character
that isn't drawn. Letters of different alphabets, such as a Latin and a Cyrillic "a", don't count as
alike. A reader couldn't tell whose values were whose, so:

- Two of the author's labels that look alike stay different labels, and the dialog names them.
- A wording is held back while it looks like another label of its level, as that is printed, and the
  author's words are printed in its place. That's so under different headings too, since a level can be
  moved. Of two wordings that look alike, the later is held back. It stays in its field, the page says why
  it isn't printed, and it takes effect as soon as the words are free. So two labels can change words
  with each other.

### Figures

**A figure** gets a decimal comma, a true minus, and thin spaces between thousands. Marks such as `*` hang
to the right. Its numbers run from left to right, even beside a Hebrew or Arabic word. Numbers of four
digits get a thin space too, unless you choose "as typed" in the dialog, as you would for years. Then
`1914` stays `1914`, but `7 500` and `12000` are spaced as ever. That choice is for the whole table, and
stays with it.

**The author's decimal mark** is guessed, and you can overrule it. Each number in a cell of values is
judged by itself. A number settles the mark if it makes sense with just one of the two, as 0.021, 2.5 and
1,234.5 do. One that makes sense with both (1.234) or neither (12.03.1901) settles nothing, and nor does a
cell that begins with a letter. Digits that are joined only by commas, points or the spaces between
thousands count as one number. So `1 234.567` settles it, and `0.1,0.9` doesn't. A mark that follows a
letter of any alphabet ends an abbreviation, as in `c.1900`.

The first number that settles it decides, reading along each line. If none does, it's the point in a text
whose cells are parted by commas, and otherwise the comma. The dialog then says that it's a guess, if
some value would print differently with the other mark, and shows the first such value both ways. That
notice stays whichever you choose.

**A value that doesn't suit the mark** is left as typed, but for its minuses, and the dialog names it.
That's a value with any number that doesn't suit, such as `12.03.1901`, or `1.234 (0.021)` in a table of
commas. A *run-on number* suits neither mark, and being one has no bearing on the guess. Its sign comes
straight after a comma, as in `[-0.5,-0.2]`, or its digits straight after two or more points, as in
`....512`. A sign is a hyphen, a minus, an en dash, `+` or `±`.

**A minus.** A hyphen directly before a number is a minus when it begins the cell, or follows an
opening bracket, a space, a comma or a semicolon. So `(-1.96)` gets one, and `1.5-2.5` keeps its hyphen.
A hyphen that begins a cell is also a minus if anything follows the units of the cell's first number, as
in `-$5.50`, unless a space and an opening bracket follow it. So `- (0,5)` keeps its hyphen, for nil.

### Arranging and checking

**Arrange** has the outlines. Drag a level, and the pages follow while you hold it. Its arrow sends it to
the other outline, and the keys move it from its handle. Or take a suggestion, which gives its width, its
number of pages and any parts. With up to five levels, the suggestions try every arrangement.

**Page and Caption** set the book's size and type, and the words round the table. Row headings stand on
lines of their own, and are indented. A table that's too wide is shown running off its page, and is never
shrunk. If its pages would repeat over 10,000 column headings, only its first pages are drawn.

**The type is Times.** The widths in site/src/setting/times are those of Liberation Serif, which matches
it. A device without either has its own serif held to those widths. A character that Times lacks is
allowed one em. If that's too little, as for an emoji, its line is squeezed into its room.

**To check the table,** point at a value to see its headings, or at a heading to see what it spans. Click
a value to follow it through a rearrangement. On the pages, Enter and the arrow keys go from value to
value, and H goes through that value's headings. In a divided table, a value marks the headings in its
own part. A heading is marked in all its parts, and counts all that it spans. The keys move as they would
in the undivided table, so Enter follows a row through all the parts before it begins the next.

### Dividing a wide table

**The switch** under Page, "Divide a wide table into parts", is off at first, and in a table that was
saved before it existed. A table is only divided if it's on, and never if the table fits the measure
whole.

**A part** is a run of whole columns, set as a table of just those columns would be. It has its own
widths, row labels and headings, and leaves out the rows that have no values in it. A level's heading
whose columns are divided is printed in each of their parts. After the first it adds "(continued)",
which wraps with it and counts toward width and depth. A lone column's heading is repeated as it is.

**Where to divide,** in this order:

1. Never among a heading's columns, if they'd fit as a part by themselves.
2. Into as few parts as possible.
3. With as few columns as possible in the fullest part.
4. With the most columns in the first part, then in the second, and so on.

If some column won't fit as a part even alone, nothing is divided, and the verdict says that dividing
won't help. A column that's alone has any "(continued)" that it would be printed under. So that word
can stop a division, even where the column would have fitted beside the rest of its heading's.

**On the pages,** each part runs through all its rows before the next begins, and counts as a group above
all the others. So it's broken only if no page could hold it. Parts that share a page have a line of
space between them, and start at the left edge of the widest, which is centered. Each page has one
caption. The note comes after the last part, and is as wide as the widest. Only the last part ends with a
heavy rule, so that a reader can see that there's more. The width that the table needs is the most that
any part needs.

**In the suggestions,** with the switch off, the last card is "Divide into parts" if that would make the
table fit as it's arranged. With it on, every arrangement is judged as it would then be set. A tie in
pages goes to fewer parts, even a tie with the arrangement that you have.

### Editing the data

**An edit** begins with "Edit this table's data…" under Table. The table keeps its separator and its
decimal mark, unless you choose others. A file that you open gets its own guesses.

**The old levels are paired with the new** by one rule, whether you change the text, the shape or the
separator, open a file, or mend a saved table. The pair that shares the most of the author's labels is
taken first. A tie goes to a pair with the same heading in the text, then to one in the same place
there, then to the earlier. Levels with none of those in common aren't paired. A place is a column of
labels, counted from the left, or a row of headings, counted from the top. A typed name isn't a heading,
and two levels that have no heading don't share one. The dash for a blank label counts as a label. The
dialog names each level that it takes to have moved, which is one that's paired with a level in another
place.

**What you set on a level goes with it,** and is dropped if it isn't paired.

- Its order and its typed name always go. A name that you type before you've finished with the text
  follows its level by the same rule, in a new table too.
- A wording goes so long as the level still has the author's label, and is otherwise dropped for good.
- Its place in the outlines goes if the shape and the number of levels are unchanged. A new level that
  isn't paired then fills the place that's left. Otherwise the outlines are as the table came.

### Saving and Undo

**There's one table at a time.** It's saved in the browser's storage with all that you've set, and all of
the browser's tabs share it. If another tab changes the data while you're editing it, the dialog says so.
Ctrl+Z undoes any change. Undo lasts until a reload, or a change in another tab.

**A saved table** is read again from its text on each visit, with the decimal mark that was saved. If it's
refused, as when curling gives two values the same labels, the dialog opens on it so that it can be
mended, and does so on each visit until something else is saved. Mending keeps its caption, and all that
any other edit would.

### Printing and LaTeX

**Export** prints the pages at the book's size, or writes them as LaTeX, once the table fits. Only the
book's pages are printed, whatever is on the screen. So if you print a table that doesn't fit from the
browser's own menu, you get a blank sheet.

**The LaTeX** has the page's own characters, so `--` stays two hyphens and a value's straight quote stays
straight. TeX is told to stop at a character that its font lacks. Each page is a float, and there's a
`\clearpage` after every 30, since LaTeX can't hold many more. Each float sets all its own vertical
spaces, and breaks its caption and note where the page does. Each part on its page is a tabular of its
own. Text that isn't plain ASCII is in a `\smash`, so that a tall accent can't deepen its line.

## Limits

- The page has only been tried in Chromium, and the LaTeX hasn't been through TeX.
- There's no job file for now. A sample replaces the table without asking. Once a sample or a new table
  has replaced it, only Undo brings it back, and not after a reload.
- Undo stops at 100 steps, and each step of a page size is one.
- The guessed shape can take values for labels or headings. A cell past the last heading can take that
  heading.
- Ditto marks and labels that look alike get a warning, and aren't mended for you.
- The warning of dittos can be wrong both ways. A sound cell such as an address of two lines, with a
  comma, is named in a text that's parted by commas. Cells are still run together without a word where
  two marks are on one line, and the first has no space after it, as in `";Essex ";2`. So are two lines,
  where the marks are in the last cell of one and the first of the next, have words between them, and
  leave a row that's no longer than the headings.
- A quote is curled by what comes before it. So `'s-Hertogenbosch` and minutes of arc must be typed as
  they're wanted, with `’` or `′`.
- All the dashes of a level are one label, so a wording for one is printed for them all.
- Groups that disagree on their order can put a total above its members. A respelled label goes last in
  an order that you set.
- A label with no values can hold back a wording, though it isn't printed itself.
- Ctrl+Z in a wording's field, after Enter, empties the field and leaves the pages as they are.
- A comma can still mislead, with no warning, in a table of points. `[85,120]` can't be told from
  thousands, and is printed as `[85 120]`. Leaders with spaces or an ellipsis, as in `. . .512` and
  `….512`, still make a decimal. A comma before a bracket or a currency sign, as in `1.5,(2.5)`, is left
  beside the decimal commas.
- With either mark, the hyphen in a range of round prices, `5,-6,-`, becomes a minus, though that value
  is named.
- A saved table's decimal mark isn't guessed again unless you change its separator, or open a file in an
  edit. Either guesses it afresh, even if you had chosen it.
- An edit's pairing can be wrong, since the text can't always say which level is which. So check the
  names and labels in the dialog, and then the pages.
  - Two levels with the same labels and no headings are taken to have stayed, even if you swapped them.
    The dialog then says nothing. If they do have headings, swapping just those is taken for a move.
  - A level that replaces another in its place, or under its heading, is taken for it, and gets its name.
  - Labels count before headings. So where From and To share labels, an edit that gives To more of
    From's old labels than From keeps can be taken for a move.
  - A level that's moved, and has all its labels and its heading changed too, isn't recognized.
  - If a saved text can't be read as far as its labels, mending knows its levels only by their places.
- A followed value can be lost, or taken for another, when an edit moves levels.
- Six levels aren't searched in full. The suggestions try each way of sharing them between the outlines,
  with each choice of innermost ones, so they can miss a slightly better arrangement.
- A word in the note that's wider than the measure stops the export, until you type a space into it.

## The code

    stet test       # runs the tests, some of which need Chromium and Liberation Serif
    stet prove      # proves the claims
    stet release    # writes the site to site/dist

| In site/src | |
|-|-|
| files/ | Reading a table, the warnings about it, the samples, and writing LaTeX |
| table/ | The values, the wordings, the pairing of levels, the outlines, the grid and the spans, with no measurements |
| setting/ | Widths, parts, page breaks, the composed sheets and the suggestions |
| job.stet, desk.stet, tracing.stet | What has been chosen, its history, and what's being pointed at |
| editing.stet | What an edit of the data keeps |
| saved_job.stet, files/older_saves.stet | What's saved, and the allowances for what an older page saved |
| views/ | The screen |
| table/printing.stet, table/magnitude.stet, setting/depth.stet, files/meaning.stet | What the claims compare the code with. None of it runs |
| helpers.tests, texts.tests | What the tests share, to work the page and to draw texts from |

A module's tests are beside it. Those that follow one subject through the whole page, such as
printed_figures.tests, are at the top of site/src.

The page uses Stet's look, sortable, undo, code_view, uploads, icons, dialog, menus, tabs, tooltips and
shortcuts. It leaves these parts:

- data_table, since the table here is a typeset page with spanning heads, and isn't sorted or filtered.
- tree_view, since an outline is a chain of levels with no branches, and they move between two lists.
- zoomable, since it frames one picture, and the proofs are a run of pages to scroll through.
- panes, since the tools need a fixed width, and the pages scale to whatever is left.
