import ./axis { Axis, Labels }

// The rows or columns from `first` up to `end`, which isn't one of them.
pub data Span { first: Size, end: Size } where first < end

pub fn Span.size(self) -> Size { @end - @first }

pub fn Span.has(self, position: Int) -> Bool { @first <= position < @end }

pub fn whole_span(axis: Axis) -> Span { Span { first: 0, end: axis.size() } }

// The spans follow each other from 0 to `size`, with no gap and no overlap.
pub spec fn tile(spans: [Span], size: Int) -> Bool {
  if spans.is_empty() { return size == 0 }
  spans[0].first == 0
    and spans[spans.size - 1].end == size
    and every at in 1..spans.size { spans[at].first == spans[at - 1].end }
}

pub proof fn spans_are_in_order(spans: [Span], size: Int) {
  require tile(spans, size)
  decreases spans.size
  claim every later, span in spans {
    span.end <= size and every earlier in 0..later { spans[earlier].end <= span.first }
  }

  if spans.last() is some(last) { spans_are_in_order(spans[..spans.size - 1], last.first) }
}

// Which of some spans that tile has this position.
pub spec fn span_with(spans: [Span], size: Int, position: Int) -> Int {
  require tile(spans, size) and 0 <= position < size
  decreases spans.size
  claim 0 <= result < spans.size and spans[result].has(position)

  last = spans.size - 1
  if spans[last].has(position) {
    last
  } else {
    span_with(spans[..last], spans[last].first, position)
  }
}

// Whether two rows or columns have the same labels at their `count` outermost levels.
pub spec fn are_kin(axis: Axis, a: Int, b: Int, count: Int) -> Bool {
  require 0 <= a < axis.paths.size and 0 <= b < axis.paths.size and 0 <= count <= axis.levels.size

  axis.paths[a][..count] == axis.paths[b][..count]
}

// How many of its outer headings a row or column has in common with the one before it.
pub fn shared_headings(axis: Axis, position: Size) -> Size {
  require 0 < position < axis.size()
  claim result < axis.levels.size
  claim every count in 0..=axis.levels.size {
    are_kin(axis, position - 1, position, count) == (count <= result)
  }

  axis.paths[position - 1].common_prefix(axis.paths[position]).size
}

// How many headings go on over a division that's just before this column.
pub fn carried_headings(axis: Axis, position: Size) -> Size {
  require position < axis.size()

  if position == 0 { 0 } else { shared_headings(axis, position) }
}

// The group that a row or column is in at the `count` outermost levels. For 0, that's all of them.
pub fn group_around(axis: Axis, position: Size, count: Size) -> Span {
  require position < axis.size() and count <= axis.levels.size
  claim result.end <= axis.size()
  claim every other in 0..axis.size() { result.has(other) == are_kin(axis, position, other, count) }

  var first = position, end = position + 1
  while first > 0 and shared_headings(axis, first) >= count {
    invariant every other in first..=position { are_kin(axis, position, other, count) }

    first -= 1
  }

  while end < axis.size() and shared_headings(axis, end) >= count {
    invariant every other in position..end { are_kin(axis, position, other, count) }

    end += 1
  }

  // An axis is in order, so a group's members are all together, and there are none further on.
  prove every other in end..axis.size() { not are_kin(axis, position, other, count) }

  Span { first, end }
}

// The headings at one depth of an axis, in order.
pub fn heading_spans(axis: Axis, depth: Size) -> List<Span> {
  require depth < axis.levels.size
  claim tile(result, axis.size())

  // A heading spans all of its descendants, and nothing else.
  claim every span in result { spans_its_descendants(axis, depth, span) }

  var spans = List<Span>(), next: Size = 0
  while next < axis.size() {
    invariant tile(spans, next) and next <= axis.size()
    invariant every span in spans { spans_its_descendants(axis, depth, span) }

    span = group_around(axis, next, depth + 1)
    next = span.end
    spans.push(span)
  }

  spans
}

pub spec fn spans_its_descendants(axis: Axis, depth: Size, span: Span) -> Bool {
  depth < axis.levels.size and span.end <= axis.size() and every other in 0..axis.size() {
    span.has(other) == are_kin(axis, span.first, other, depth + 1)
  }
}
