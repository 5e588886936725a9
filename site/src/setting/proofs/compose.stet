// Why setting a page's lines one by one comes to the depth of its rows.
part of compose

// From the top of a page's body to the foot of this line.
spec fn depth_through(frame: Frame, first: Size, line: Line) -> Int {
  rows = frame.grid.rows
  if not (first < line.row < rows.size()) { return lines_depth(frame, first, 0, line.depth + 1) }
  outermost = shared_headings(rows, line.row)
  body_depth(frame, first, line.row)
    + space_depth(frame, outermost)
    + lines_depth(frame, line.row, outermost, line.depth + 1)
}

proof fn next_line_adds_its_depth(frame: Frame, first: Size, lines: [Line], at: Size) {
  require are_in_sequence(frame.grid.rows, lines) and 0 < at < lines.size
  require lines[0] == Line { row: first, depth: 0 }

  spec before = lines[at - 1]
  spec line = lines[at]
  claim depth_through(frame, first, line)
    == depth_through(frame, first, before)
      + (if before.row < line.row { space_depth(frame, line.depth) } else { 0 })
      + label_depth(frame, line.row, line.depth)

  rows = frame.grid.rows
  prove every other in 0..lines.size {
    lines[other].row == first
      or (lines[other].row > first
        and lines[other].depth >= shared_headings(rows, lines[other].row))
  }
}

proof fn portion_is_as_deep_as_its_table(stack: Stack, portion: Portion) {
  require portion.part < stack.parts.size
    and portion.rows.end <= stack.parts[portion.part].rows.size()
  decreases portion.rows.end

  spec frame = stack.parts[portion.part].frame
  claim stack_depth(stack, stack.first_row_of(portion), stack.end_of(portion))
    == head_depth(frame) + 2 * clearance + body_depth(frame, portion.rows.first, portion.rows.end)

  spans_are_in_order(stack.parts.map(part => part.rows), stack.rows.size())
  prove stack.part_at(stack.end_of(portion) - 1) == portion.part
  if portion.rows.size() > 1 {
    portion_is_as_deep_as_its_table(stack, Portion {
      ..portion,
      rows: Span { ..portion.rows, end: portion.rows.end - 1 },
    })
  }
}

proof fn next_part_adds_its_depth(stack: Stack, first: Size, portion: Portion) {
  require portion.part < stack.parts.size and portion.rows.first == 0
  require first < stack.first_row_of(portion)

  spec start = stack.first_row_of(portion)
  claim stack_depth(stack, first, stack.end_of(portion))
    == stack_depth(stack, first, start) + leading + stack_depth(stack, start, stack.end_of(portion))
}
