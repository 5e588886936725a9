// Why setting a page's lines one by one comes to the depth of its rows.
part of compose

// From the top of a page's body to the foot of this line.
spec fn depth_through(frame: Frame, first: Size, line: Line) -> Int {
  rows = frame.grid.rows
  if not (first < line.row < rows.size()) { return lines_depth(frame, first, 0, line.depth + 1) }
  outermost = shared_headings(rows, line.row)
  body_depth(frame, first, line.row)
    + space_depth(frame, outermost)
    + lines_depth(frame, line.row, outermost, line.depth + 1)
}

proof fn next_line_adds_its_depth(frame: Frame, first: Size, lines: [Line], at: Size) {
  require are_in_sequence(frame.grid.rows, lines) and 0 < at < lines.size
  require lines[0] == Line { row: first, depth: 0 }

  spec before = lines[at - 1]
  spec line = lines[at]
  claim depth_through(frame, first, line)
    == depth_through(frame, first, before)
      + (if before.row < line.row { space_depth(frame, line.depth) } else { 0 })
      + label_depth(frame, line.row, line.depth)

  rows = frame.grid.rows
  prove every other in 0..lines.size {
    lines[other].row == first
      or (lines[other].row > first
        and lines[other].depth >= shared_headings(rows, lines[other].row))
  }
}
