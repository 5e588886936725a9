// These read the sheets of a divided table as a person would, by where the ink is.
import ../table/arrangement { arranged }
import ../table/dataset { Dataset }
import ../table/grid { dataset_of }
import ../table/spans { Span }
import ./book { Extent }
import ./compose {
  Case, compose, expect_inside, expect_no_overprinting, ink, label_of, labels_seen,
}
import ./frame { Frame, continued }
import ./layout { Caption, Layout, leading }
import ./metrics { em }
import ./sheet { Sheet }

type Percent = Int where 55 <= it <= 99

// A drawn table, on a page that has only some of the width that it needs.
pub data Cramped { case: Case, share: Percent }

pub fn Cramped.room(self) -> Extent {
  needed = Frame(@case.dataset(), @case.arrangement(), 0).width
  Extent { width: needed * @share / 100, height: @case.height * em }
}

pub fn Cramped.layout(self) -> Layout {
  Layout(@case.dataset(), @case.arrangement(), @case.caption(), @room(), may_divide: true)
}

fn Cramped.sheets(self) -> List<Sheet> { compose(@case.dataset(), @layout(), @room().width) }

// Cuts a sheet into its tables. Each ends at the first rule after the light one under its headings.
pub fn tables_on(sheet: Sheet) -> List<Sheet> {
  var tables = List<Sheet>(), first = 0
  for at, rule in sheet.rules {
    if rule.weight != :light { continue }
    (top, bottom) = (sheet.rules[first].y, sheet.rules[at + 1].y)
    tables.push(Sheet {
      folio: sheet.folio,
      words: sheet.words.filter(it => top < it.y < bottom),
      rules: sheet.rules[first..at + 2],
      headings: sheet.headings.filter(it => top < it.words[0].y < bottom),
      values: sheet.values.filter(it => top < it.y < bottom),
      right: rule.right,
      bottom,
    })

    first = at + 2
  }

  tables
}

test "each value is printed once, whole, with all its labels in its own part" (cramped: Cramped) {
  dataset = cramped.case.dataset()
  var printed = List<Int>()
  for table in cramped.sheets().flat_map(tables_on) {
    for value in table.values {
      var labels = dataset.labels_of(value.fact)
      if dataset.heading is some(heading) { labels.push(heading) }
      expect labels_seen(table, value).sorted() == labels.sorted()
      expect value.figure == dataset.facts[value.fact].figure
      printed.push(value.fact)
    }

    // So no row is empty, and neither a part nor a page ends with a heading.
    expect not table.values.is_empty()
    for heading in table.headings.filter(it => it.side == :rows) {
      expect table.values.any(it => heading.reach.top < it.y < heading.reach.bottom)
    }
  }

  expect printed.sorted() == List.filled_by(dataset.facts.size, at => at)
}

test "parts start at one edge, a line apart, and stay inside the type area" (cramped: Cramped) {
  (layout, room, sheets) = (cramped.layout(), cramped.room(), cramped.sheets())
  for sheet in sheets {
    tables = tables_on(sheet)
    for at in 1..tables.size {
      expect tables[at].rules[0].left == tables[0].rules[0].left
      expect tables[at].rules[0].y == tables[at - 1].bottom + leading
    }

    expect sheet.right == tables.map(it => it.right).max()
    expect_no_overprinting(sheet)
    if layout.fit == :fits { expect_inside(sheet, room) }
  }

  closing = sheets.flat_map(tables_on).map(it => it.rules[it.rules.size - 1].weight)
  expect closing.find(:heavy) == closing.size - 1
}

test "a column heading is over just its own values, and is continued if an earlier part has some" (
  cramped: Cramped,
) {
  (dataset, stack) = (cramped.case.dataset(), cramped.layout().stack)
  outline = cramped.case.arrangement().columns
  for table in cramped.sheets().flat_map(tables_on) {
    part = stack.part_at(stack.cells[table.values[0].fact].row)
    for heading in table.headings.filter(it => it.side == :columns) {
      expect heading.words.all(
        it => heading.area.left <= it.left() and it.right() <= heading.area.right
      )
      levels = outline[..(heading.depth else -1) + 1]
      path = stack.grid.columns.paths[heading.span.first][..levels.size]
      own = List
        .filled_by(dataset.facts.size, at => at)
        .filter(fact => levels.map(it => dataset.facts[fact].labels[it]) == path)
      expect table.values.all(
        it => own.has(it.fact) == (heading.area.left <= it.x <= heading.area.right)
      )

      is_continued =
        not levels.is_empty() and own.any(it => stack.part_at(stack.cells[it].row) < part)
      marks =
        heading.words.filter(it => it.text.contains(continued)).map(it => (it.text[..], it.style))
      expect marks == if is_continued { [(continued, :italic)] } else { [] }
    }
  }
}

test "each heading knows all that it spans in the whole table" (cramped: Cramped) {
  grid = cramped.layout().stack.grid
  dataset = cramped.case.dataset()
  for table in cramped.sheets().flat_map(tables_on) {
    for heading in table.headings {
      reach = heading.reach
      value = table.values.first_where(
        it => reach.left <= it.x <= reach.right and reach.top < it.y < reach.bottom
      ) else continue
      levels = cramped.case.arrangement().outline(heading.side)[..(heading.depth else -1) + 1]
      for fact, cell in grid.cells {
        is_own =
          levels.all(it => dataset.facts[fact].labels[it] == dataset.facts[value.fact].labels[it])
        expect heading.span.has(if heading.side == :rows { cell.row } else { cell.column })
          == is_own
      }
    }
  }
}

// Where its words and figures are, from its top left corner.
fn drawing(table: Sheet) -> List<(Int, Int, Text)> {
  ink(table).map(it => (it.left() - table.rules[0].left, it.y - table.rules[0].y, it.text))
}

test "a part that continues no heading is set just as a table of its values would be" (
  cramped: Cramped,
) {
  (dataset, arrangement) = (cramped.case.dataset(), cramped.case.arrangement())
  room = Extent { ..cramped.room(), height: 9000 * em }
  layout = Layout(dataset, arrangement, Caption {}, room, may_divide: true)
  for table in tables_on(compose(dataset, layout, room.width)[0]) {
    if ink(table).any(it => it.text == continued) { continue }
    own = Dataset(dataset.levels, table.values.map(it => dataset.facts[it.fact]), dataset.heading)
    alone = compose(own, Layout(own, arrangement, Caption {}, room), room.width)[0]
    expect drawing(table) == drawing(tables_on(alone)[0])
  }
}

test "a part is broken only if no page could hold it, and shares a page that has room" (
  cramped: Cramped,
) {
  (layout, room, sheets) = (cramped.layout(), cramped.room(), cramped.sheets())
  if layout.fit != :fits { return }

  // The depth of each part is taken from a page that's deep enough for them all.
  dataset = cramped.case.dataset()
  deep = Layout(
    dataset,
    cramped.case.arrangement(),
    cramped.case.caption(),
    Extent { ..room, height: 9000 * em },
    may_divide: true,
  )
  [whole] = compose(dataset, deep, room.width) else panic("there's one page")
  tables = tables_on(whole)
  for at, table in tables {
    depth = (if at + 1 == tables.size { whole.bottom } else { table.bottom }) - table.rules[0].y
    homes =
      sheets.filter(sheet => sheet.values.any(it => table.values.any(own => own.fact == it.fact)))
    expect (homes.size == 1) == (layout.caption_height(is_first: at == 0) + depth <= room.height)
    opens_page = table.values.any(it => it.fact == tables_on(homes[0])[0].values[0].fact)
    if at > 0 and opens_page {
      expect sheets[homes[0].folio - 2].bottom + leading + depth > room.height
    }
  }
}

test "parts of one row with no labels fill their page, as any groups do" {
  lines = List.filled_by(5, at => "{at} 1234567890")
  dataset = dataset_of(lines.map(line => line[..]))

  // The caption is 1950 deep, and each part is 3900.
  room = Extent { width: 7 * em, height: 1950 + 4 * 3900 + 3 * leading }
  layout = Layout(dataset, arranged([], [0]), Caption {}, room, may_divide: true)
  expect layout.pages == [Span { first: 0, end: 4 }, Span { first: 4, end: 5 }]
  shallower = Extent { ..room, height: room.height - 1 }
  expect Layout(dataset, arranged([], [0]), Caption {}, shallower, may_divide: true).pages[0].end
    == 3
}
