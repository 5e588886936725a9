# Reviews

## 2027-01-09, at 74688b3

I read the code and its claims, built the page, and drove it in Chromium. Below, a slash parts the lines
of a text, and "edit" is "Edit this table's data…".

**Tried, and found sound:** widths from the ticket's cases 1 and 2; a wording that's still being typed
at Export; keys in its field; Undo during a drag; two tabs that reword and edit at once; full storage;
page sizes out of range; a byte order mark and bare carriage returns; and a divided table printed to PDF
in all seven formats, upright and turned, for its size and its number of pages. Six shapes of table with
5,000 values were set, divided and swapped in under 3 s each. The slowest suggestions took 31 s, for a
sparse list in five levels with dividing on. I read one LaTeX file, but there's no TeX here.

### Bugs, worst first

**1. After an edit swaps two rows of headings, a wording is printed over the wrong values.**

- Input: paste `;Men;;Total; / County;Town;Total;Town;Total / Kent;1;2;3;4`. In Level 2, print Men as
  `Males` and Total as `Both sexes`. Edit the text to
  `;Town;;Total; / County;Men;Total;Men;Total / Kent;1;3;2;4`, which is the same table.
- Right: "Town" and "Total" on top, each over "Males" and "Both sexes". A wording applies to its own
  level only, and README.md says that a moved level is known "by the labels that it has kept".
- Seen: "Town" and "Both sexes" on top, each over "Men" and "Total". So the 2, which is all men, is
  printed under "Both sexes" and "Men", and `Males` is gone. There's no notice, and it's saved so.

**2. One ditto mark and a later inch mark lose a value, with no warning.**

- Input: paste `Goods;Tons / Rope;1 / ";2 / Pipe 5";3`.
- Right: a warning that names line 3, or a refusal. Every value has to appear once, and README.md says
  that ditto marks get a warning. Two dittos do get one.
- Seen: no warning. The table has two values, and its rows are "Rope" and ";2 Pipe 5".

**3. Correcting the headings over the labels drops their wordings.**

- Input: paste `Parish;County;1900;1910 / Kent;Dover;1;2 / ;Deal;3;4 / Essex;Epping;5;6`. Print Kent as
  `K.` and Dover as `Dov.` Edit just the first line, so that it begins `County;Parish`.
- Right: "K." and "Dov." stay. No level has moved, and the ticket says that a wording stays so long as
  its level still has the author's label.
- Seen: "Kent" and "Dover", with both wordings gone and no notice. The same happens when `County;Place`
  becomes `Region;County`.

**4. An edit that adds a level loses the order that was set under Labels.**

- Input: paste `County;1900;1910 / Kent;1;2 / Essex;3;4`, and drag Essex above Kent. Edit the text to
  `Region;County;1900;1910 / South;Kent;1;2 / ;Essex;3;4`, with two columns of labels.
- Right: Essex is still first. README.md says "An order that you've set under Labels wins".
- Seen: Kent is first, with no notice, though a wording for Kent is kept.

**5. A label that isn't printed holds back a wording.**

- Input: paste `County;1900;1910 / Kent;1;2 / Essex;3;4 / Total;; / All counties;4;6`. The dialog says
  that Total won't be printed. Print All counties as `Total`.
- Right: the last row is "Total", as if the author had sent that. README.md holds a wording back only
  "while another label of its level is printed in those words".
- Seen: the row stays "All counties", and the notice says that another label has those words.

**6. A whole number after a row of dots becomes a decimal.**

- Input: paste `County;V / Kent;2.5 / Essex;....512`, as from a scan with leaders.
- Right: `....512`, or a warning that the value doesn't suit the mark. The author wrote no decimal.
- Seen: `...,512`, with no warning.

### For the owner to decide

- **Replaced work is easily lost for good.** A sample replaces the table without asking. After a reload,
  or any change in another tab, Undo can't bring back its text, order, wordings or caption.
- **Opening a file during an edit forgets the chosen mark and the typed names.** Set
  `Region;Count / North;987 / South;1,234` with the point, and then open a corrected file in an edit.
  `1 234` goes back to `1,234`. The dialog does say that the mark is a guess.
- **A wording that only looks like another label isn't held back or named.** If the author's "New York"
  has a no-break space, another label can be printed as "New York", and two rows look the same. A
  wording of just a zero-width space prints a row with no label.
- **Two labels under different headings can't share a wording,** which is README.md's open question.
  With Male servants and Female servants both as `Servants`, only the first is printed so.
- **All the dashes of a level are one label.** In `;Men;;All;Share / County;1900;1910;; / Kent;1;2;3;4`,
  printing the dash as `Total` puts it under both All and Share.
- **The guessed shape can turn values into labels, with no warning.** Standard errors on lines of their
  own, as in `County;1900;1910 / Kent;1,5;2,5 / ;(0,1);(0,2) / Essex;3,5;4,5 / ;(0,3);(0,4)`, make the
  figures for 1900 into labels. The dialog does list them as a level.
- **Ctrl+Z in a wording's field, after Enter,** empties the field and leaves the pages as they are. A
  click on Undo then just puts the wording back in its field, so it seems to do nothing.
