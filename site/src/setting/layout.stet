// Sets a table down the page, and breaks it into as many pages as it needs.
import json { Json }
import ../table/arrangement { Arrangement }
import ../table/dataset { Dataset }
import ../table/spans { Span, are_kin, group_around, shared_headings, tile, whole_span }
import ../table/stub { Line, figures_depth, row_lines }
import ../table/tidying { read_as_label }
import ./book { Extent }
import ./breaks {
  Height, TooShallow, break_pages, can_be_paged, fits, height_of, is_fair_break,
  more_rows_are_longer, only_grows,
}
import ./depth {
  breaks_no_short_part, caption_depth, ends_between_groups, following_depth, head_depth,
  holds_each_row, label_depth, later_row_depth, top_row_depth, lines_depth, note_depth,
  opening_depth, page_depth, tier_depth,
}
import ./frame { ColumnHeading, Frame, continued_width }
import ./metrics { Style, em, least_width, width_of, wrap }
import ./stack { Stack, a_part_is_a_group }

part proofs/layout

// The distance from one line of type to the next.
pub const leading = 1250

// The space between a rule and the type beside it.
pub const clearance = 350

// From the last rule of one part to the first rule of the next.
pub const between_parts = leading

const narrowest_note = 24 * em
const most_headings_drawn = 10_000

// The words round a table. `number` is the whole of "Table 4.2", so it can be in any language.
pub data Caption is Json { number: Text = "", title: Text = "", note: Text = "" }

// Whether a table can be printed. `too_wide` has the excess, and `long_word` is in the caption.
pub type Fit = fits | too_wide(Size) | too_shallow | long_word(Text)

pub type Layout {
  pub readonly stack: Stack,
  pub readonly number: List<Text>,
  pub readonly title: List<Text>,
  pub readonly note: List<Text>,
  pub readonly note_width: Size,
  // The stack's rows on each page. If a page is too shallow for any, they all run off the foot of
  // one.
  pub readonly pages: List<Span>,
  pub readonly fit: Fit,
}
  claim tile(@pages, @stack.rows.size())

pub fn Layout.new(
  dataset: Dataset,
  arrangement: Arrangement,
  caption: Caption,
  room: Extent,
  may_divide: Bool = false,
) -> Layout {
  require arrangement.level_count() == dataset.levels.size
  claim identical(result.stack, Stack(dataset, arrangement, room.width, may_divide))
  claim result.stack.shows(dataset, arrangement)
  claim every part in result.stack.parts { part.frame.is_set_to(room.width) }

  // A table that's said to fit has no column beyond the measure, in any part.
  claim if result.fit is :fits {
    every part in result.stack.parts {
      every column in part.frame.columns { part.frame.columns_start + column.right <= room.width }
    }
  }

  // It's said to be too wide just when some part can't be set within the measure.
  claim (result.fit is :too_wide(_)) == (result.stack.least_width() > room.width)
  claim result.stack.least_width()
    <= result.stack.width()
    <= max(room.width, result.stack.least_width())

  // None of its pages is too deep, and each ends between groups if a page could hold the group.
  claim if result.fit is :fits {
    every page in result.pages {
      page_depth(result, page) <= room.height and ends_between_groups(result, page, room.height)
    }
  }

  // A part is only broken if no page could hold it.
  claim if result.fit is :fits {
    every page in result.pages { breaks_no_short_part(result, page, room.height) }
  }

  // A page is only said to be too shallow if there's a row that it can't hold by itself.
  claim if result.fit is :too_shallow { not holds_each_row(result, room.height) }

  stack = Stack(dataset, arrangement, room.width, may_divide)
  pages: List<Span> = [whole_span(stack.rows)]
  (number, title, note) =
    (read_as_label(caption.number), read_as_label(caption.title), read_as_label(caption.note))
  note_width = width_for_note(note, stack, room.width)
  var layout = Layout {
    number: paragraph(number, room.width - continued_width(), :bold),
    title: paragraph(title, room.width, :roman),
    note: paragraph(note, note_width, :roman),
    note_width,
    stack,
    pages,
    fit: :fits,
  }

  layout.fit = layout.fit_across(room.width)
  heights = layout.heights()
  layout.pages = break_pages(layout.stack.rows, heights, room.height) catch TooShallow(_) {
    if layout.fit is :fits { layout.fit = :too_shallow }
    proof rows_can_be_paged(heights, layout, room.height)
    return layout
  }

  proof pages_are_sound(heights, layout, room.height)
  prove every page in layout.pages { breaks_no_short_part(layout, page, room.height) } by {
    broken_part_is_too_deep(heights, layout, page, room.height)
  }

  layout
}

fn paragraph(text: Str, width: Int, style: Style) -> List<Text> {
  if text.is_blank() { [] } else { wrap(text, width, style) }
}

// A note is as wide as its table, unless that's very narrow or one of its words needs more.
fn width_for_note(note: Str, stack: Stack, measure: Size) -> Size {
  min(max(stack.width(), max(narrowest_note, least_width(note))), measure)
}

fn Layout.fit_across(self, measure: Size) -> Fit {
  if @stack.width() > measure { return :too_wide(@stack.width() - measure) }
  number_room = measure - continued_width()
  overlong = @number.first_where(line => width_of(line, :bold) > number_room)
    else (@title + @note).first_where(line => width_of(line) > measure)
    else return :fits
  :long_word(overlong)
}

// Each page repeats all the column headings. A table that's both long and far too wide has more of
// those than a browser can draw, so only its first pages are shown.
pub fn Layout.pages_to_draw(self) -> Size {
  claim 1 <= result <= @pages.size
  claim @fit is :too_wide(_) or result == @pages.size

  if @fit is not :too_wide(_) { return @pages.size }
  headings = max(@stack.parts.sum(part => part.frame.tiers.sum(tier => tier.size)), 1)
  (most_headings_drawn / headings).clamp(1, @pages.size)
}

// The values that a page prints, by their positions in the dataset.
pub fn Layout.facts_on(self, page: Span) -> List<Int> {
  claim result == range_list(0, @stack.cells.size).filter(at => page.has(@stack.cells[at].row))

  var facts = List<Int>()
  for at, cell in @stack.cells {
    if page.has(cell.row) { facts.push(at) }
  }

  facts
}

// Every value is on exactly one page.
pub proof fn each_value_is_printed_once(layout: Layout, fact: Size) {
  require fact < layout.stack.cells.size
  claim layout.pages.count(page => page.has(layout.stack.cells[fact].row)) == 1

  tiles_once(layout.pages, layout.stack.rows.size(), layout.stack.cells[fact].row)
}

proof fn tiles_once(spans: [Span], size: Int, position: Size) {
  require tile(spans, size)
  decreases spans.size
  claim spans.count(span => span.has(position)) == if position < size { 1 } else { 0 }

  if spans.last() is some(last) { tiles_once(spans[..spans.size - 1], last.first, position) }
}

fn Layout.heights(self) -> List<Height> {
  claim are_heights_of(result, self)

  heads = @stack.parts.map(part => head_height(part.frame))
  last_row = @stack.rows.size() - 1
  List.filled_by(last_row + 1, row => {
    at = @stack.part_at(row)
    part = @stack.parts[at]
    own_row = row - part.rows.first
    foot = if row == last_row { @note_height() } else { 0 }
    under_head = heads[at] + 2 * clearance + row_height(part.frame, own_row, is_opening: true)
    following = if own_row == 0 {
      between_parts + under_head
    } else {
      row_height(part.frame, own_row, is_opening: false)
    }

    Height {
      following: following + foot,
      opening: @caption_height(is_first: row == 0) + under_head + foot,
    }
  })
}

fn row_height(frame: Frame, row: Size, is_opening: Bool) -> Size {
  claim result == if is_opening { opening_depth(frame, row) } else { following_depth(frame, row) }

  lines = row_lines(frame.grid.rows, row, is_opening)
  space = if is_opening { 0 } else { space_above(frame, lines[0]) }
  space + lines.sum(line => line_height(frame, line))
}

pub fn line_height(frame: Frame, line: Line) -> Size {
  claim result == label_depth(frame, line.row, line.depth)

  max(frame.label_lines(line).size, 1) * leading
}

// The space that parts a group from the row above it, when this is the group's first line.
pub fn space_above(frame: Frame, line: Line) -> Size {
  if line.depth == figures_depth(frame.grid.rows) { 0 } else if line.depth == 0 { 550 } else { 250 }
}

// A later page has the table's number, or at least a line to say that it's continued.
pub fn Layout.caption_height(self, is_first: Bool) -> Size {
  lines = @number.size + if is_first { @title.size } else { 0 }
  max(lines, 1) * leading + 2 * clearance
}

// From the top rule to the one under the headings.
pub fn head_height(frame: Frame) -> Size {
  claim result == head_depth(frame)

  max(frame.tiers.sum(tier_height), frame.stub_head.size * leading + 2 * clearance)
}

pub fn tier_height(tier: [ColumnHeading]) -> Size {
  claim result == tier_depth(tier)

  (tier.map(heading => heading.lines.size).max() else 0) * leading + 2 * clearance
}

fn Layout.note_height(self) -> Size {
  if @note.is_empty() { 0 } else { clearance + @note.size * leading }
}
