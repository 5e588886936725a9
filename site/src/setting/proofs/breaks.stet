// Why there's always a fair place to end a page.
part of breaks

// Of the breaks after row `first`, up to `limit`, one that's between the largest groups.
spec fn shallowest_break(axis: Axis, first: Size, limit: Size) -> Size {
  require first < limit < axis.size()
  decreases limit
  claim first < result <= limit
  claim every row in first..=limit { are_kin(axis, result, row, shared_headings(axis, result)) }

  if limit == first + 1 { return limit }
  earlier = shallowest_break(axis, first, limit - 1)
  if shared_headings(axis, limit) < shared_headings(axis, earlier) { limit } else { earlier }
}

// That break's group has all of these rows, which are too many for a page.
proof fn shallowest_is_fair(axis: Axis, heights: [Height], depth: Size, first: Size, limit: Size) {
  require first < limit < axis.size() and heights.size == axis.size()
  require can_be_paged(heights, depth) and not fits(heights, Span { first, end: limit + 1 }, depth)
  claim is_fair_break(axis, heights, depth, shallowest_break(axis, first, limit))

  group = group_across(axis, shallowest_break(axis, first, limit))
  prove group.has(first) and group.has(limit)
  more_rows_are_longer(heights, Span { first, end: limit + 1 }, group)
}

pub proof fn more_rows_are_longer(heights: [Height], part: Span, whole: Span) {
  require only_grows(heights)
  require whole.first <= part.first and part.end <= whole.end <= heights.size
  decreases part.first
  claim height_of(heights, part) <= height_of(heights, whole)

  if whole.first < part.first {
    more_rows_are_longer(heights, Span { first: part.first - 1, end: part.end }, whole)
  }
}
