// How deep a page is. Nothing here runs: the layout is proved to break its pages by these depths.
import ../table/spans { Span, group_around, shared_headings }
import ../table/stub { figures_depth }
import ./frame { ColumnHeading, Frame }
import ./layout { Layout, clearance, leading }
import ./stack { Stack }

// From the top of the caption to the last rule, or to the foot of the note on the last page.
pub spec fn page_depth(layout: Layout, page: Span) -> Int {
  caption_depth(layout, is_first: page.first == 0)
    + stack_depth(layout.stack, page.first, page.end)
    + note_depth(layout, page.end)
}

// From the first rule over some of the stack's rows to the last rule under them.
pub spec fn stack_depth(stack: Stack, first: Int, end: Int) -> Int {
  top_row_depth(stack, first) + range_list(first + 1, end).sum(row => later_row_depth(stack, row))
}

// The top row of a page or of a part comes with that part's column headings and rules.
pub spec fn top_row_depth(stack: Stack, row: Int) -> Int {
  if not (0 <= row < stack.rows.size()) { return 0 }
  part = stack.parts[stack.part_at(row)]
  head_depth(part.frame) + 2 * clearance + opening_depth(part.frame, row - part.rows.first)
}

// There's a line of space above a part that follows another.
pub spec fn later_row_depth(stack: Stack, row: Int) -> Int {
  if not (0 <= row < stack.rows.size()) { return 0 }
  part = stack.parts[stack.part_at(row)]
  if row == part.rows.first { return leading + top_row_depth(stack, row) }
  following_depth(part.frame, row - part.rows.first)
}

// The smallest group that has the rows on both sides of a break must be too deep for any page.
pub spec fn ends_between_groups(layout: Layout, page: Span, depth: Size) -> Bool {
  rows = layout.stack.rows
  if page.end >= rows.size() { return page.end == rows.size() }
  page_depth(layout, group_around(rows, page.end, shared_headings(rows, page.end))) > depth
}

pub spec fn breaks_no_short_part(layout: Layout, page: Span, depth: Size) -> Bool {
  every part in layout.stack.parts {
    if part.rows.first < page.end < part.rows.end { page_depth(layout, part.rows) > depth }
  }
}

// Whether each row would fit on a page by itself, under all its headings.
pub spec fn holds_each_row(layout: Layout, depth: Size) -> Bool {
  every row in 0..layout.stack.rows.size() {
    page_depth(layout, Span { first: Size(row), end: Size(row + 1) }) <= depth
  }
}

pub spec fn caption_depth(layout: Layout, is_first: Bool) -> Int {
  max(layout.number.size + (if is_first { layout.title.size } else { 0 }), 1) * leading
    + 2 * clearance
}

pub spec fn head_depth(frame: Frame) -> Int {
  max(frame.tiers.sum(tier => tier_depth(tier)), frame.stub_head.size * leading + 2 * clearance)
}

pub spec fn tier_depth(tier: [ColumnHeading]) -> Int {
  (tier.map(heading => heading.lines.size).max() else 0) * leading + 2 * clearance
}

pub spec fn note_depth(layout: Layout, end: Int) -> Int {
  has_note = end == layout.stack.rows.size() and layout.note.size > 0
  if has_note { clearance + layout.note.size * leading } else { 0 }
}

pub spec fn body_depth(frame: Frame, first: Int, end: Int) -> Int {
  opening_depth(frame, first) + range_list(first + 1, end).sum(row => following_depth(frame, row))
}

// A page's first row has all its headings above it.
pub spec fn opening_depth(frame: Frame, row: Int) -> Int {
  lines_depth(frame, row, 0, figures_depth(frame.grid.rows) + 1)
}

// A later row has only its new headings, and a space above those.
pub spec fn following_depth(frame: Frame, row: Int) -> Int {
  rows = frame.grid.rows
  if not (0 < row < rows.size()) { return 0 }
  outermost = shared_headings(rows, Size(row))
  space_depth(frame, outermost) + lines_depth(frame, row, outermost, figures_depth(rows) + 1)
}

pub spec fn space_depth(frame: Frame, depth: Int) -> Int {
  if depth == figures_depth(frame.grid.rows) { 0 } else if depth == 0 { 550 } else { 250 }
}

// A row's labels, from one depth of the outline up to another.
pub spec fn lines_depth(frame: Frame, row: Int, outermost: Int, end: Int) -> Int {
  range_list(outermost, end).sum(depth => label_depth(frame, row, depth))
}

pub spec fn label_depth(frame: Frame, row: Int, depth: Int) -> Int {
  claim result >= leading

  path = frame.grid.rows.paths.get(row) else return leading
  label = path.get(depth) else return leading
  lines = frame.stub_labels.get((Size(depth), label)) else return leading
  max(lines.size, 1) * leading
}
