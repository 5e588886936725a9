// Breaks a long table into pages. A break only ever comes before a row, and a row's height includes
// the headings that stand above it, so a heading can't be parted from its row.
import ../table/axis { Axis }
import ../table/spans { Span, are_kin, group_around, shared_headings, tile }

part proofs/breaks

// The room that a row takes after the one before it, and at the top of a page, where it also needs
// the caption, the column headings and all of its own headings.
pub data Height { following: Size, opening: Size }

// A page is too shallow for this row and its headings.
pub data TooShallow { row: Size }

pub spec fn height_of(heights: [Height], rows: Span) -> Int {
  require rows.end <= heights.size

  heights[rows.first].opening + heights[rows.first + 1..rows.end].sum(height => height.following)
}

pub fn break_pages(axis: Axis, heights: [Height], depth: Size) -> List<Span> fails TooShallow {
  require heights.size == axis.size()

  // Every row is on one page, and they stay in order.
  claim if succeeds { tile(result, axis.size()) }
  claim if succeeds {
    every page in result { fits(heights, page, depth) }
  }

  // A page ends between groups, unless the group that it ends in is too long for any page.
  claim if succeeds {
    every page in result { is_fair_break(axis, heights, depth, page.end) }
  }

  // There's always a way, if each row fits on a page by itself.
  claim if can_be_paged(heights, depth) { succeeds }

  var pages = List<Span>(), first: Size = 0
  while first < axis.size() {
    end = choose_end(axis, heights, depth, first) else fail TooShallow { row: first }
    pages.push(Span { first, end })
    first = end
  }

  pages
}

pub spec fn fits(heights: [Height], rows: Span, depth: Size) -> Bool {
  rows.end <= heights.size and height_of(heights, rows) <= depth
}

// Whether a page may end just before this row. The smallest group that has the rows on both sides
// must be one that no page could hold.
pub spec fn is_fair_break(axis: Axis, heights: [Height], depth: Size, row: Size) -> Bool {
  row == axis.size()
    or (0 < row < axis.size() and not fits(heights, group_across(axis, row), depth))
}

pub spec fn can_be_paged(heights: [Height], depth: Size) -> Bool {
  (every height in heights { height.opening <= depth }) and only_grows(heights)
}

// A page doesn't get longer by leaving off its first row.
pub spec fn only_grows(heights: [Height]) -> Bool {
  every row in 1..heights.size {
    heights[row].opening <= heights[row - 1].opening + heights[row].following
  }
}

fn group_across(axis: Axis, row: Size) -> Span {
  require 0 < row < axis.size()

  group_around(axis, row, shared_headings(axis, row))
}

fn choose_end(axis: Axis, heights: [Height], depth: Size, first: Size) -> Size? {
  require first < heights.size and heights.size == axis.size()
  claim if result is some(end) {
    first < end
      and fits(heights, Span { first, end }, depth)
      and is_fair_break(axis, heights, depth, end)
  }

  claim if can_be_paged(heights, depth) { result is not none }

  limit = furthest_end(heights, depth, first)
  if limit == axis.size() { return limit }
  var ends = List.filled_by(limit - first, at => Size(first + 1 + at))
  prove if can_be_paged(heights, depth) {
    any end in ends { is_fair_break(axis, heights, depth, end) }
  } by {
    spec fair = shallowest_break(axis, first, limit)
    shallowest_is_fair(axis, heights, depth, first, limit)
    prove ends[fair - first - 1] == fair
  }

  ends.sort_by(end => awkwardness(axis, first, limit, end))
  ends.first_where(end => {
    group = group_across(axis, end)
    furthest_end(heights, depth, group.first) < group.end
  })
}

// Where a page that begins with this row would end if it were filled.
fn furthest_end(heights: [Height], depth: Size, first: Size) -> Size {
  require first < heights.size
  claim first <= result <= heights.size
  claim every end in first + 1..=heights.size {
    fits(heights, Span { first, end: Size(end) }, depth) == (end <= result)
  }

  if heights[first].opening > depth { return first }
  var end = first + 1, used = heights[first].opening
  while end < heights.size and heights[end].following <= depth - used {
    used += heights[end].following
    end += 1
  }

  end
}

// Ranks the places where a page could end, best first. It should be at least two thirds full, end
// between the largest groups that it can, and not part one row from the rest of its group.
fn awkwardness(axis: Axis, first: Size, limit: Size, end: Size) -> (Bool, Int, Bool, Int) {
  is_short = (end - first) * 3 < (limit - first) * 2
  if is_short { return (true, 0, false, -end) }
  shared = shared_headings(axis, end)
  is_last_of_group = end + 1 == axis.size() or shared_headings(axis, end + 1) < shared
  is_second_of_group = end == 1 or shared_headings(axis, end - 1) < shared
  parts_one_row = shared + 1 == axis.levels.size and (is_last_of_group or is_second_of_group)
  (false, shared, parts_one_row, -end)
}
