// Turns a layout into sheets, by working down each page as a compositor would.
import ../table/arrangement { Arrangement }
import ../table/dataset { Dataset }
import ../table/grid { Cell }
import ../table/spans { Span, group_around, shared_headings, spans_are_in_order }
import ../table/stub { Line, are_in_sequence, figures_depth, is_continued, page_lines }
import ./book { Extent }
import ./depth {
  body_depth, caption_depth, following_depth, head_depth, label_depth, lines_depth, note_depth,
  page_depth, space_depth, stack_depth,
}
import ./frame { Frame, continued, continued_width, indent, stub_style }
import ./layout {
  Caption, Layout, between_parts, clearance, head_height, leading, line_height, space_above,
  tier_height,
}
import ./metrics { Style, width_of, word_space_width }
import ./sheet { Anchor, Area, Heading, Rule, Sheet, Value, Weight, Words }
import ./stack { Portion, Stack }

part proofs/compose

// From the top of a line to its baseline.
const ascent = 930

pub fn compose(
  dataset: Dataset,
  layout: Layout,
  measure: Size,
  most_pages: Size? = none,
) -> List<Sheet> {
  claim result.size == min(layout.pages.size, most_pages else layout.pages.size)

  // A sheet is as deep as its page was reckoned to be, and as wide as the table.
  claim every at, sheet in result { sheet.bottom == page_depth(layout, layout.pages[at]) }
  claim every sheet in result { sheet.right <= max(measure, layout.stack.width()) }

  // It has each value of its rows once, and no others.
  claim every at, sheet in result { has_values(sheet, dataset, layout, layout.pages[at]) }

  List.filled_by(min(layout.pages.size, most_pages else layout.pages.size), at => {
    width = layout.stack.width_on(layout.pages[at])
    left = max(measure - width, 0) / 2
    sheet = Sheet { folio: at + 1, right: left + width }
    var galley = Galley { layout, page: layout.pages[at], measure, left, sheet }
    galley.set_caption()
    galley.set_parts()
    galley.set_values(dataset)
    galley.set_note()
    galley.sheet
  })
}

// No sheet of a table that's said to fit is wider or deeper than the type area.
pub proof fn sheets_that_fit_are_inside_the_room(
  dataset: Dataset,
  arrangement: Arrangement,
  caption: Caption,
  room: Extent,
  may_divide: Bool,
) {
  require arrangement.level_count() == dataset.levels.size
  claim if Layout(dataset, arrangement, caption, room, may_divide) returns layout
      and layout.fit is :fits {
    if compose(dataset, layout, room.width) returns sheets {
      every sheet in sheets { sheet.right <= room.width and sheet.bottom <= room.height }
    }
  }
}

spec fn has_values(sheet: Sheet, dataset: Dataset, layout: Layout, page: Span) -> Bool {
  cells = layout.stack.cells
  sheet.values.map(value => value.fact)
      == range_list(0, cells.size).filter(at => page.has(cells[at].row))
    and every value in sheet.values {
      dataset.facts.get(value.fact) is some(fact) and value.figure == fact.figure
    }
}

// A sheet that's being filled. Each part's left edge is at `left`, `sheet.bottom` is how far down
// the page is set, and `row_bottoms` has the foot of each row so far.
type Galley {
  layout: read Layout,
  page: Span,
  measure: Size,
  left: Int,
  sheet: Sheet,
  row_bottoms: List<Int> = [],
}

spec fn Galley.is_same_page(self, before: Galley) -> Bool {
  identical(@layout, before.layout) and @page == before.page and @sheet.right == before.sheet.right
}

fn Galley.set_caption(edit self) {
  claim @is_same_page(old self)
  claim @sheet.bottom == caption_depth(@layout, is_first: @page.first == 0)

  is_first = @page.first == 0
  middle = @measure / 2
  var words = stacked(@layout.number, middle, 0, :bold, :middle)
  if is_first {
    words.append(stacked(@layout.title, middle, words.size * leading, :roman, :middle))
  } else if edit words.last() is some(last) {
    last.x -= continued_width() / 2
    words.push(continued_after(last))
  } else {
    words = stacked([continued], middle, 0, :italic, :middle)
  }

  @sheet.words.append(words)
  @sheet.bottom = @layout.caption_height(is_first)
}

fn Galley.set_parts(edit self) {
  claim @is_same_page(old self)
  claim @sheet.bottom == old @sheet.bottom + stack_depth(@layout.stack, @page.first, @page.end)

  portions = @layout.stack.portions(@page)
  for at, portion in portions {
    invariant @sheet.bottom
      == old @sheet.bottom
        + if at == 0 {
          0
        } else {
          stack_depth(@layout.stack, @page.first, @layout.stack.end_of(portions[at - 1]))
        }

    proof if at > 0 {
      next_part_adds_its_depth(@layout.stack, @page.first, portion)
    }

    if at > 0 { @sheet.bottom += between_parts }
    @set_portion(portion)
  }
}

fn Galley.set_portion(edit self, portion: Portion) {
  require portion.part < @layout.stack.parts.size
  require portion.rows.end <= @layout.stack.parts[portion.part].rows.size()
  claim @is_same_page(old self)
  claim @sheet.bottom
    == old @sheet.bottom + stack_depth(
      @layout.stack,
      @layout.stack.first_row_of(portion),
      @layout.stack.end_of(portion),
    )

  layout = @layout
  proof portion_is_as_deep_as_its_table(layout.stack, portion)
  part = layout.stack.parts[portion.part]
  earlier_headings = @sheet.headings.size
  @set_head(part.frame)
  @set_body(part.frame, portion.rows)
  @rule_across(part.frame, closing_weight(layout, portion))

  for edit heading in @sheet.headings[earlier_headings..] {
    end = if heading.side == :rows {
      min(heading.span.end, portion.rows.end)
    } else {
      portion.rows.end
    }

    heading.reach.bottom = @row_bottoms[part.rows.first + end - 1 - @page.first]
    heading.span = layout.stack.span_in_whole(part, heading.side, heading.depth, heading.span)
  }
}

// Only the last part is closed with a heavy rule, on its last page, so that a reader can see
// whether there's more.
pub fn closing_weight(layout: Layout, portion: Portion) -> Weight {
  if layout.stack.end_of(portion) == layout.stack.rows.size() { :heavy } else { :hair }
}

fn Galley.set_head(edit self, frame: Frame) {
  claim @is_same_page(old self)
  claim @sheet.bottom == old @sheet.bottom + head_depth(frame)

  @rule_across(frame, :heavy)
  foot = @sheet.bottom + head_height(frame)
  stub_top = foot - clearance - frame.stub_head.size * leading
  @sheet.words.append(stacked(frame.stub_head, @left, stub_top, :roman, :start))

  var top = foot - frame.tiers.sum(tier_height)
  for tier in frame.tiers {
    bottom = top + tier_height(tier)
    for heading in tier {
      area = @across(frame, heading.span, top, bottom)
      first_line = bottom - clearance - heading.lines.size * leading
      var words = stacked(heading.lines, (area.left + area.right) / 2, first_line, :roman, :middle)
      if heading.is_continued { italicize_continued(edit words) }
      @sheet.headings.push(Heading {
        side: :columns,
        depth: heading.depth,
        span: heading.span,
        words,
        area,
        reach: area,
      })

      if bottom < foot {
        @sheet.rules.push(Rule { left: area.left, right: area.right, y: bottom, weight: :hair })
      }
    }

    top = bottom
  }

  @sheet.bottom = foot
  @rule_across(frame, :light)
}

fn Galley.set_body(edit self, frame: Frame, own_rows: Span) {
  claim @is_same_page(old self)
  claim @sheet.bottom
    == old @sheet.bottom + 2 * clearance + body_depth(frame, own_rows.first, own_rows.end)

  rows = frame.grid.rows
  @sheet.bottom += clearance
  lines = page_lines(rows, own_rows)
  for at, line in lines {
    invariant @sheet.bottom
      == old @sheet.bottom
        + clearance
        + if at == 0 { 0 } else { depth_through(frame, own_rows.first, lines[at - 1]) }
    invariant at == 0 or lines[at - 1].row >= own_rows.first

    proof if at > 0 { next_line_adds_its_depth(frame, own_rows.first, lines, at) }

    if at > 0 and lines[at - 1].row < line.row { @sheet.bottom += space_above(frame, line) }
    if not rows.levels.is_empty() { @sheet.headings.push(@row_heading(frame, line)) }
    @sheet.bottom += line_height(frame, line)
    if line.depth == figures_depth(rows) { @row_bottoms.push(@sheet.bottom) }
  }

  @sheet.bottom += clearance
}

fn Galley.row_heading(self, frame: Frame, line: Line) -> Heading {
  rows = frame.grid.rows
  (left, top) = (@left + line.depth * indent, @sheet.bottom)
  lines = frame.label_lines(line)
  var words = stacked(lines, left, top, stub_style(rows, line.depth), :start)
  for edit later in words[1..] { later.x += indent }
  if is_continued(rows, line) { words.push(continued_after(words[words.size - 1])) }

  right = words.map(it => it.right()).max() else left
  area = Area { left, top, right, bottom: top + lines.size * leading }
  span = group_around(rows, line.row, line.depth + 1)
  Heading {
    side: :rows,
    depth: line.depth,
    span,
    words,
    area,
    reach: Area { ..area, right: @left + frame.width },
  }
}

fn Galley.set_values(edit self, dataset: Dataset) {
  claim @is_same_page(old self) and @sheet.bottom == old @sheet.bottom
  claim has_values(@sheet, dataset, @layout, @page)

  @sheet.values = @layout.facts_on(@page).map(fact => @value(dataset, fact))
}

// A row's figures stand on the last line of its label.
fn Galley.value(self, dataset: Dataset, fact: Int) -> Value {
  Cell { row, column } = @layout.stack.cells[fact]
  frame = @layout.stack.parts[@layout.stack.part_at(row)].frame
  bottom = @row_bottoms[row - @page.first]
  top = bottom - leading
  Value {
    fact,
    figure: dataset.facts[fact].figure,
    x: @left + frame.columns_start + frame.columns[column].comma,
    y: top + ascent,
    cell: @across(frame, Span { first: column, end: column + 1 }, top, bottom),
  }
}

fn Galley.set_note(edit self) {
  claim @is_same_page(old self) and identical(@sheet.values, old @sheet.values)
  claim @sheet.bottom == old @sheet.bottom + note_depth(@layout, @page.end)

  is_last = @page.end == @layout.stack.rows.size()
  if not is_last or @layout.note.is_empty() { return }
  left = (@measure - @layout.note_width) / 2
  @sheet.words.append(stacked(@layout.note, left, @sheet.bottom + clearance, :roman, :start))
  @sheet.bottom += clearance + @layout.note.size * leading
}

fn Galley.rule_across(edit self, frame: Frame, weight: Weight) {
  @sheet.rules.push(Rule { left: @left, right: @left + frame.width, y: @sheet.bottom, weight })
}

fn Galley.across(self, frame: Frame, span: Span, top: Int, bottom: Int) -> Area {
  (start, columns) = (@left + frame.columns_start, frame.columns[..])
  Area {
    left: start + columns[span.first].left,
    top,
    right: start + columns[span.end - 1].right,
    bottom,
  }
}

fn stacked(lines: [Text], x: Int, top: Int, style: Style, anchor: Anchor) -> List<Words> {
  List.filled_by(lines.size, at => {
    Words { x, y: top + at * leading + ascent, text: lines[at], style, anchor }
  })
}

// These lines end with "(continued)", which takes the same room in italics.
fn italicize_continued(edit words: List<Words>) {
  edit last = words[words.size - 1]
  label = last.text.strip_suffix(" {continued}") else {
    last.style = :italic
    return
  }

  last = Words { x: last.left(), y: last.y, text: label }
  words.push(continued_after(last))
}

fn continued_after(words: Words) -> Words {
  Words { x: words.right() + word_space_width, y: words.y, text: continued, style: :italic }
}
