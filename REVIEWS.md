# Reviews

**Still open** are bug 5 of the first review and bug 4 of the second. The other bugs are fixed. Of the
gaps, these are settled as README.md now says: wordings that look alike or are shared, `[-0.5,-0.2]` and
`[85,120]`, and typed names that were forgotten when a file was opened or the shape changed in an edit.

One more is known, and is only on the screen. After an edit moves levels, a followed value is let go, or
if those levels have the same labels, another value is followed in its place.

## 2027-01-09, at 74688b3

I read the code and its claims, built the page, and drove it in Chromium. Below, a slash parts the lines
of a text, and "edit" is "Edit this table's data…".

**Tried, and found sound:** widths from the ticket's cases 1 and 2; a wording that's still being typed
at Export; keys in its field; Undo during a drag; two tabs that reword and edit at once; full storage;
page sizes out of range; a byte order mark and bare carriage returns; and a divided table printed to PDF
in all seven formats, upright and turned, for its size and its number of pages. Six shapes of table with
5,000 values were set, divided and swapped in under 3 s each. The slowest suggestions took 31 s, for a
sparse list in five levels with dividing on. I read one LaTeX file, but there's no TeX here.

### Bugs, worst first

**1. After an edit swaps two rows of headings, a wording is printed over the wrong values.**

- Input: paste `;Men;;Total; / County;Town;Total;Town;Total / Kent;1;2;3;4`. In Level 2, print Men as
  `Males` and Total as `Both sexes`. Edit the text to
  `;Town;;Total; / County;Men;Total;Men;Total / Kent;1;3;2;4`, which is the same table.
- Right: "Town" and "Total" on top, each over "Males" and "Both sexes". A wording applies to its own
  level only, and README.md says that a moved level is known "by the labels that it has kept".
- Seen: "Town" and "Both sexes" on top, each over "Men" and "Total". So the 2, which is all men, is
  printed under "Both sexes" and "Men", and `Males` is gone. There's no notice, and it's saved so.

**2. One ditto mark and a later inch mark lose a value, with no warning.**

- Input: paste `Goods;Tons / Rope;1 / ";2 / Pipe 5";3`.
- Right: a warning that names line 3, or a refusal. Every value has to appear once, and README.md says
  that ditto marks get a warning. Two dittos do get one.
- Seen: no warning. The table has two values, and its rows are "Rope" and ";2 Pipe 5".

**3. Correcting the headings over the labels drops their wordings.**

- Input: paste `Parish;County;1900;1910 / Kent;Dover;1;2 / ;Deal;3;4 / Essex;Epping;5;6`. Print Kent as
  `K.` and Dover as `Dov.` Edit just the first line, so that it begins `County;Parish`.
- Right: "K." and "Dov." stay. No level has moved, and the ticket says that a wording stays so long as
  its level still has the author's label.
- Seen: "Kent" and "Dover", with both wordings gone and no notice. The same happens when `County;Place`
  becomes `Region;County`.

**4. An edit that adds a level loses the order that was set under Labels.**

- Input: paste `County;1900;1910 / Kent;1;2 / Essex;3;4`, and drag Essex above Kent. Edit the text to
  `Region;County;1900;1910 / South;Kent;1;2 / ;Essex;3;4`, with two columns of labels.
- Right: Essex is still first. README.md says "An order that you've set under Labels wins".
- Seen: Kent is first, with no notice, though a wording for Kent is kept.

**5. A label that isn't printed holds back a wording.**

- Input: paste `County;1900;1910 / Kent;1;2 / Essex;3;4 / Total;; / All counties;4;6`. The dialog says
  that Total won't be printed. Print All counties as `Total`.
- Right: the last row is "Total", as if the author had sent that. README.md holds a wording back only
  "while another label of its level is printed in those words".
- Seen: the row stays "All counties", and the notice says that another label has those words.

**6. A whole number after a row of dots becomes a decimal.**

- Input: paste `County;V / Kent;2.5 / Essex;....512`, as from a scan with leaders.
- Right: `....512`, or a warning that the value doesn't suit the mark. The author wrote no decimal.
- Seen: `...,512`, with no warning.

### For the owner to decide

- **Replaced work is easily lost for good.** A sample replaces the table without asking. After a reload,
  or any change in another tab, Undo can't bring back its text, order, wordings or caption.
- **Opening a file during an edit forgets the chosen mark and the typed names.** Set
  `Region;Count / North;987 / South;1,234` with the point, and then open a corrected file in an edit.
  `1 234` goes back to `1,234`. The dialog does say that the mark is a guess.
- **A wording that only looks like another label isn't held back or named.** If the author's "New York"
  has a no-break space, another label can be printed as "New York", and two rows look the same. A
  wording of just a zero-width space prints a row with no label.
- **Two labels under different headings can't share a wording,** which is README.md's open question.
  With Male servants and Female servants both as `Servants`, only the first is printed so.
- **All the dashes of a level are one label.** In `;Men;;All;Share / County;1900;1910;; / Kent;1;2;3;4`,
  printing the dash as `Total` puts it under both All and Share.
- **The guessed shape can turn values into labels, with no warning.** Standard errors on lines of their
  own, as in `County;1900;1910 / Kent;1,5;2,5 / ;(0,1);(0,2) / Essex;3,5;4,5 / ;(0,3);(0,4)`, make the
  figures for 1900 into labels. The dialog does list them as a level.
- **Ctrl+Z in a wording's field, after Enter,** empties the field and leaves the pages as they are. A
  click on Undo then just puts the wording back in its field, so it seems to do nothing.

## 2027-01-09, at 662bfe5

A second review of the same code, looking where the first didn't. I built the page and drove it in
Chromium. The bugs above aren't repeated, and texts are written in the same way.

**Tried, and found sound:** 841 random tables of up to five levels, with wordings, orders, other scripts
and random books. In the 769 that fitted, 183 of them divided, I read each value's labels back from where
Chromium drew it. None was lost or mislabeled, and no type overlapped or left the type area. 520 random
clicks, keys, drags and edits gave no error, and the pages were the same after each reload. Also sound:
Ctrl+Z after each kind of control and inside the dialog; Escape pressed over and over; Back to a tab that
had missed a change; another tab replacing the table during a drag; and printing in dark mode, or with a
menu, a tooltip or the dialog open. Files padded with 65,000 blank rows or 16,000 blank columns opened in
under 2 s. Suggestions for 5,000 values in six levels took 6 s, or 30 s with dividing on. I didn't try
the LaTeX, since there's no TeX here.

### Bugs, worst first

**1. Two ditto marks that have words beside them lose a row, with no warning.**

- Input: paste `Goods;Tons / Wheat, English;1 / " foreign;2 / Barley ";3 / Oats;4`. The first ditto stands
  for "Wheat", and the second for "foreign". Cells parted by tabs do the same.
- Right: a warning that names line 3, or a refusal. README.md says that the dialog names the lines that
  may have two ditto marks. This is like bug 2 above, but both marks here are dittos.
- Seen: no warning. There are three values, and the 3 is labeled "foreign;2 Barley".

**2. The notice that saving has failed is printed on every page, and can hide figures.**

- Input: paste `County;1900;1910` with sixty lines, from `County 0;0,5;2` to `County 59;59,5;2`. Fill the
  browser's storage for the site. Set "Head and foot" to 10 mm and the title to `Output`. Leave the notice
  up, and print to PDF.
- Right: the two pages that the verdict gives, with every value and nothing else. That's what is printed
  once the notice has been dismissed.
- Seen: three pages, the last with no table. Each has a box, "Your changes couldn't be saved on this
  device." On page 1 it hides the row for County 48, and cuts through the figures for County 47. With the
  usual margins it hides nothing, but the box and the extra page are still there.

**3. After an edit moves a level, its typed name is printed over another level's labels.**

- Input: paste `County;Men;;Women; / ;Town;Country;Town;Country / Kent;1;2;3;4`, and name levels 2 and 3
  `Sex` and `Place`. Move Sex to the rows. Edit the text to
  `County;Town;;Country; / ;Men;Women;Men;Women / Kent;1;3;2;4`, which is the same table.
- Right: "County, Sex" still stands over Kent, Men and Women, or else the page says that the names need
  checking. README.md knows a moved level by its labels, and a name shouldn't head labels that aren't its.
- Seen: "County, Sex" is printed over Kent, Town and Country. Men and Women have gone to the columns, as
  "Place". There's no warning, though the dialog does list each name beside its new labels.

**4. Stepping the page's size uses up Undo, and a replaced table is then gone.**

- Input: paste `County;1900;1910 / Kent;1;2`, and then take a sample. In "Page width", press the up arrow
  110 times, as holding it down would, from 156 to 266 mm. Leave the field, and undo as far as it goes.
- Right: the pasted table comes back. README.md says that Ctrl+Z undoes any change, and that Undo lasts
  until a reload or a change in another tab. It gives no limit.
- Seen: Undo goes back a millimeter at a time, and stops after 100 steps, at 166 mm with the sample.

### For the owner to decide

- **A column with no heading can turn the first row of values into headings, with no warning.** In
  `County;1900;1910; / Kent;1;2;3 / Essex;4;5;9 / Surrey;6;7;13`, the last column is a total. The guess is
  two rows of headings, so Kent's 1, 2 and 3 head the columns, and "Kent" stands over Essex and Surrey.
  `County,1900,1910 / Kent,1,5,2 / Essex,3,5,4 / Surrey,5,5,6` goes the same way, and never gets the
  refusal "Is a decimal comma splitting a value?"
- **A cell past the last heading can take that heading.** `County;1900;1910 / Kent;1;2 / Essex;3;;7` is
  refused. But with a `;` at the end of the first line, as a spreadsheet writes it, the 7 is printed under
  1910 with no warning. The same rule puts the total of both sexes under "Women" in
  `;Men;;Women;; / County;Town;Country;Town;Country;Total / Kent;1;2;3;4;10`.
- **Two numbers with just a comma between them can become one,** where README.md says that the proof
  stops. In a table of points, the interval `[85,120]` is printed as `[85 120]`, and `F(1,250)` as
  `F(1 250)`. `[-0.5,-0.2]` becomes `[−0,5,-0,2]`, with one minus and one hyphen. None gets a warning.
- **Groups that disagree on their order can put a total above some of its members,** with no warning.
  `Year;Port;Tons / 1900;Dover;5 / ;Deal;3 / ;Total;8 / 1910;Deal;6 / ;Rye;5 / ;Dover;4 / ;Total;15` is
  ranked by size in each year. Under 1910 it's printed as Dover, Deal, Total, Rye.
- **Once a level has been put in order, a label whose spelling is corrected goes last.** Take
  `County;1900;1910 / Knet;1;2 / Essex;3;4 / Surrey;1;1 / Total;5;7`, drag Essex to the top, and correct
  "Knet". Kent is then printed below Total.
- **Changing the shape in an edit forgets choices that still apply.** In the Occupations sample, choose
  three columns of labels and then two again. The names Sex and Occupation are gone, and are no longer
  printed over the rows. Giving a lone column a second row of headings puts the outlines back as they
  came, though the levels are the same.
- **A long web address in the note stops the export, and can mislead the suggestions.** It can only be
  broken by typing a space into it. With one wider than the measure in the Occupations sample, they say
  "No arrangement was found that fits", beside a card of "40,6 mm · won't fit". Nothing points to the
  note until the table itself is narrow enough.
