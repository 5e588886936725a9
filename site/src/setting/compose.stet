// Turns a layout into sheets, by working down each page as a compositor would.
import ../table/arrangement { Arrangement }
import ../table/dataset { Dataset }
import ../table/spans { Span, group_around, shared_headings }
import ../table/stub { Line, are_in_sequence, figures_depth, is_continued, page_lines }
import ./book { Extent }
import ./depth {
  body_depth, caption_depth, following_depth, head_depth, label_depth, lines_depth, note_depth,
  page_depth, space_depth,
}
import ./frame { Frame, continued, continued_width, indent, stub_style }
import ./layout { Caption, Layout, clearance, leading, tier_height }
import ./metrics { Style, width_of, word_space_width }
import ./sheet { Anchor, Area, Heading, Rule, Sheet, Value, Weight, Words }

part proofs/compose

// From the top of a line to its baseline.
const ascent = 930

pub fn compose(
  dataset: Dataset,
  layout: Layout,
  measure: Size,
  most_pages: Size? = none,
) -> List<Sheet> {
  claim result.size == min(layout.pages.size, most_pages else layout.pages.size)

  // A sheet is as deep as its page was reckoned to be, and as wide as the table.
  claim every at, sheet in result { sheet.bottom == page_depth(layout, layout.pages[at]) }
  claim every sheet in result { sheet.right <= max(measure, layout.frame.width) }

  // It has each value of its rows once, and no others.
  claim every at, sheet in result { has_values(sheet, dataset, layout, layout.pages[at]) }

  List.filled_by(min(layout.pages.size, most_pages else layout.pages.size), at => {
    left = max(measure - layout.frame.width, 0) / 2
    sheet = Sheet { folio: at + 1, right: left + layout.frame.width }
    var galley = Galley { layout, page: layout.pages[at], measure, left, sheet }
    galley.set_caption()
    galley.set_head()
    galley.set_body(dataset)
    galley.set_foot()
    galley.sheet
  })
}

// No sheet of a table that's said to fit is wider or deeper than the type area.
pub proof fn sheets_that_fit_are_inside_the_room(
  dataset: Dataset,
  arrangement: Arrangement,
  caption: Caption,
  room: Extent,
) {
  require arrangement.level_count() == dataset.levels.size
  claim if Layout(dataset, arrangement, caption, room) returns layout and layout.fit is :fits {
    if compose(dataset, layout, room.width) returns sheets {
      every sheet in sheets { sheet.right <= room.width and sheet.bottom <= room.height }
    }
  }
}

spec fn has_values(sheet: Sheet, dataset: Dataset, layout: Layout, page: Span) -> Bool {
  cells = layout.frame.grid.cells
  sheet.values.map(value => value.fact)
      == range_list(0, cells.size).filter(at => page.has(cells[at].row))
    and every value in sheet.values {
      dataset.facts.get(value.fact) is some(fact) and value.figure == fact.figure
    }
}

// A sheet that's being filled. The table's left edge is at `left`, and `sheet.bottom` is how far
// down the page is set.
type Galley { layout: read Layout, page: Span, measure: Size, left: Int, sheet: Sheet }

spec fn Galley.is_same_page(self, before: Galley) -> Bool {
  identical(@layout, before.layout) and @page == before.page and @sheet.right == before.sheet.right
}

fn Galley.set_caption(edit self) {
  claim @is_same_page(old self)
  claim @sheet.bottom == caption_depth(@layout, is_first: @page.first == 0)

  is_first = @page.first == 0
  middle = @measure / 2
  var words = stacked(@layout.number, middle, 0, :bold, :middle)
  if is_first {
    words.append(stacked(@layout.title, middle, words.size * leading, :roman, :middle))
  } else if edit words.last() is some(last) {
    last.x -= continued_width() / 2
    words.push(continued_after(last))
  } else {
    words = stacked([continued], middle, 0, :italic, :middle)
  }

  @sheet.words.append(words)
  @sheet.bottom = @layout.caption_height(is_first)
}

fn Galley.set_head(edit self) {
  claim @is_same_page(old self)
  claim @sheet.bottom == old @sheet.bottom + head_depth(@layout.frame)

  frame = @layout.frame
  @rule_across(:heavy)
  foot = @sheet.bottom + @layout.head_height()
  stub_top = foot - clearance - frame.stub_head.size * leading
  @sheet.words.append(stacked(frame.stub_head, @left, stub_top, :roman, :start))

  var top = foot - frame.tiers.sum(tier_height)
  for tier in frame.tiers {
    bottom = top + tier_height(tier)
    for heading in tier {
      area = @across(heading.span, top, bottom)
      first_line = bottom - clearance - heading.lines.size * leading
      words = stacked(heading.lines, (area.left + area.right) / 2, first_line, :roman, :middle)
      @sheet.headings.push(Heading {
        side: :columns,
        depth: heading.depth,
        span: heading.span,
        words,
        area,
        reach: area,
      })

      if bottom < foot {
        @sheet.rules.push(Rule { left: area.left, right: area.right, y: bottom, weight: :hair })
      }
    }

    top = bottom
  }

  @sheet.bottom = foot
  @rule_across(:light)
}

fn Galley.set_body(edit self, dataset: Dataset) {
  claim @is_same_page(old self)
  claim @sheet.bottom
    == old @sheet.bottom + 2 * clearance + body_depth(@layout.frame, @page.first, @page.end)
  claim has_values(@sheet, dataset, @layout, @page)

  rows = @layout.frame.grid.rows
  var row_bottoms = List<Int>()
  @sheet.bottom += clearance
  lines = page_lines(rows, @page)
  for at, line in lines {
    invariant @sheet.bottom
      == old @sheet.bottom
        + clearance
        + if at == 0 { 0 } else { depth_through(@layout.frame, @page.first, lines[at - 1]) }
    invariant at == 0 or lines[at - 1].row >= @page.first

    proof if at > 0 {
      next_line_adds_its_depth(@layout.frame, @page.first, lines, at)
    }

    if at > 0 and lines[at - 1].row < line.row { @sheet.bottom += @layout.space_above(line) }
    if not rows.levels.is_empty() { @sheet.headings.push(@row_heading(line)) }
    @sheet.bottom += @layout.line_height(line)
    if line.depth == figures_depth(rows) { row_bottoms.push(@sheet.bottom) }
  }

  for edit heading in @sheet.headings {
    end = if heading.side == :rows { min(heading.span.end, @page.end) } else { @page.end }
    heading.reach.bottom = row_bottoms[end - 1 - @page.first]
  }

  @sheet.values = @layout.facts_on(@page).map(fact => {
    cell = @layout.frame.grid.cells[fact]
    @value(dataset, fact, cell.column, row_bottoms[cell.row - @page.first])
  })

  @sheet.bottom += clearance
}

fn Galley.row_heading(self, line: Line) -> Heading {
  rows = @layout.frame.grid.rows
  (left, top) = (@left + line.depth * indent, @sheet.bottom)
  lines = @layout.frame.label_lines(line)
  var words = stacked(lines, left, top, stub_style(rows, line.depth), :start)
  for edit later in words[1..] { later.x += indent }
  if is_continued(rows, line) { words.push(continued_after(words[words.size - 1])) }

  right = words.map(it => it.right()).max() else left
  area = Area { left, top, right, bottom: top + lines.size * leading }
  span = group_around(rows, line.row, line.depth + 1)
  Heading {
    side: :rows,
    depth: line.depth,
    span,
    words,
    area,
    reach: Area { ..area, right: @sheet.right },
  }
}

// A row's figures stand on the last line of its label.
fn Galley.value(self, dataset: Dataset, fact: Int, column: Size, row_bottom: Int) -> Value {
  top = row_bottom - leading
  Value {
    fact,
    figure: dataset.facts[fact].figure,
    x: @left + @layout.frame.columns_start + @layout.frame.columns[column].comma,
    y: top + ascent,
    cell: @across(Span { first: column, end: column + 1 }, top, row_bottom),
  }
}

// Only the last page is closed with a heavy rule, so that a reader can see whether there's more.
fn Galley.set_foot(edit self) {
  claim @is_same_page(old self) and identical(@sheet.values, old @sheet.values)
  claim @sheet.bottom == old @sheet.bottom + note_depth(@layout, @page.end)

  is_last = @page.end == @layout.frame.grid.rows.size()
  @rule_across(if is_last { :heavy } else { :hair })
  if not is_last or @layout.note.is_empty() { return }
  left = (@measure - @layout.note_width) / 2
  @sheet.words.append(stacked(@layout.note, left, @sheet.bottom + clearance, :roman, :start))
  @sheet.bottom += clearance + @layout.note.size * leading
}

fn Galley.rule_across(edit self, weight: Weight) {
  @sheet.rules.push(Rule { left: @left, right: @sheet.right, y: @sheet.bottom, weight })
}

fn Galley.across(self, span: Span, top: Int, bottom: Int) -> Area {
  (start, columns) = (@left + @layout.frame.columns_start, @layout.frame.columns[..])
  Area {
    left: start + columns[span.first].left,
    top,
    right: start + columns[span.end - 1].right,
    bottom,
  }
}

fn stacked(lines: [Text], x: Int, top: Int, style: Style, anchor: Anchor) -> List<Words> {
  List.filled_by(lines.size, at => {
    Words { x, y: top + at * leading + ascent, text: lines[at], style, anchor }
  })
}

fn continued_after(words: Words) -> Words {
  Words { x: words.right() + word_space_width, y: words.y, text: continued, style: :italic }
}
