// Why the heights that the pages are broken by add up to their depths.
part of layout

spec fn are_heights_of(heights: [Height], layout: Layout) -> Bool {
  heights.size == layout.stack.rows.size() and every row, height in heights {
    height.opening
        == caption_depth(layout, row == 0)
          + top_row_depth(layout.stack, row)
          + note_depth(layout, row + 1)
      and height.following == later_row_depth(layout.stack, row) + note_depth(layout, row + 1)
  }
}

proof fn heights_add_up(heights: [Height], layout: Layout, page: Span) {
  require are_heights_of(heights, layout) and page.end <= heights.size
  decreases page.end
  claim height_of(heights, page) == page_depth(layout, page)

  if page.end > page.first + 1 {
    heights_add_up(heights, layout, Span { first: page.first, end: page.end - 1 })
  }
}

proof fn pages_are_sound(heights: [Height], layout: Layout, depth: Size) {
  require are_heights_of(heights, layout)
  require every page in layout.pages {
    fits(heights, page, depth) and is_fair_break(layout.stack.rows, heights, depth, page.end)
  }

  claim every page in layout.pages {
    page_depth(layout, page) <= depth and ends_between_groups(layout, page, depth)
  } by {
    heights_add_up(heights, layout, page)
  }
}

// The group round a break is within its part, so the part is at least as deep.
proof fn broken_part_is_too_deep(heights: [Height], layout: Layout, page: Span, depth: Size) {
  require are_heights_of(heights, layout) and ends_between_groups(layout, page, depth)
  claim breaks_no_short_part(layout, page, depth)

  rows_can_be_paged(heights, layout, depth)
  spec rows = layout.stack.rows
  prove every at, part in layout.stack.parts {
    if part.rows.first < page.end < part.rows.end { page_depth(layout, part.rows) > depth }
  } by {
    a_part_is_a_group(layout.stack, Size(at), page.end)
    spec group = group_around(rows, page.end, shared_headings(rows, page.end))
    more_rows_are_longer(heights, group, part.rows)
    heights_add_up(heights, layout, group)
  }
}

proof fn rows_can_be_paged(heights: [Height], layout: Layout, depth: Size) {
  require are_heights_of(heights, layout)
  claim only_grows(heights)
  claim if holds_each_row(layout, depth) { can_be_paged(heights, depth) }

  prove every row in 1..heights.size {
    heights[row].opening <= heights[row - 1].opening + heights[row].following
  } by {
    part = layout.stack.parts[layout.stack.part_at(row)]
    if row > part.rows.first {
      repeated_headings_are_as_deep(part.frame, Size(row - part.rows.first))
    }
  }
}

// The headings that a row repeats at the top of a page are those of the row before it.
proof fn repeated_headings_are_as_deep(frame: Frame, row: Size) {
  require 0 < row < frame.grid.rows.size()
  claim opening_depth(frame, row) <= opening_depth(frame, row - 1) + following_depth(frame, row)

  shared = shared_headings(frame.grid.rows, row)

  prove lines_depth(frame, row, 0, shared) == lines_depth(frame, row - 1, 0, shared)
}
