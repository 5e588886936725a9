// The stub is a table's left column. Each row heading has a line of its own there, with its
// descendants indented below it, and the innermost label shares a line with the row's figures.
import ./axis { Axis }
import ./spans { Span, are_kin, shared_headings }

// The label that a row has at one depth.
pub data Line { row: Size, depth: Size }

// With no levels there's still one line of figures, which has no label.
pub fn figures_depth(axis: Axis) -> Size { max(axis.levels.size, 1) - 1 }

// Whether this line repeats a heading from an earlier page.
pub fn is_continued(axis: Axis, line: Line) -> Bool {
  line.row > 0 and line.depth < shared_headings(axis, line.row)
}

pub fn page_lines(axis: Axis, page: Span) -> List<Line> {
  require page.end <= axis.size()

  // A page opens with every heading of its first row, and ends with figures, never with a heading.
  claim result.first() == Line { row: page.first, depth: 0 }
  claim result.last() == Line { row: page.end - 1, depth: figures_depth(axis) }
  claim are_in_sequence(axis, result)

  var lines = List<Line>()
  for row in page.first..page.end {
    invariant lines.is_empty() == (row == page.first)
    invariant row == page.first or lines[0] == Line { row: page.first, depth: 0 }
    invariant row == page.first
      or lines[lines.size - 1] == Line { row: row - 1, depth: figures_depth(axis) }

    lines.append(row_lines(axis, row, is_opening: row == page.first))
  }

  lines
}

// A row's line, after those of the headings that it needs. That's all of them if it opens a page,
// and otherwise those that the row before it didn't have.
pub fn row_lines(axis: Axis, row: Size, is_opening: Bool) -> List<Line> {
  require row < axis.size() and (is_opening or row > 0)

  outermost = if is_opening { 0 } else { shared_headings(axis, row) }
  List.filled_by(figures_depth(axis) + 1 - outermost, at => Line { row, depth: outermost + at })
}

// A heading is followed at once by its child. A row of figures is followed by the next row's first
// new heading. So no row is left out or repeated.
pub spec fn are_in_sequence(axis: Axis, lines: [Line]) -> Bool {
  (every line in lines { line.row < axis.size() and line.depth <= figures_depth(axis) })
    and every at in 1..lines.size { follows(axis, lines[at - 1], lines[at]) }
}

spec fn follows(axis: Axis, line: Line, next: Line) -> Bool {
  require line.row < axis.size() and next.row < axis.size()

  if line.depth < figures_depth(axis) {
    return next.row == line.row and next.depth == line.depth + 1
  }

  next.row == line.row + 1 and next.depth == shared_headings(axis, next.row)
}

// A reader takes a heading to cover the lines below it, up to the next that's no further indented.
// Those are all its descendants, and the line that ends them isn't one.
pub proof fn a_heading_covers_its_descendants(axis: Axis, lines: [Line], heading: Size, at: Size) {
  require are_in_sequence(axis, lines)
  require heading < at < lines.size and lines[heading].depth < figures_depth(axis)
  require every between in heading + 1..at { lines[between].depth > lines[heading].depth }
  decreases at
  claim are_kin(axis, lines[heading].row, lines[at].row, lines[heading].depth + 1)
    == (lines[at].depth > lines[heading].depth)

  if at > heading + 1 {
    a_heading_covers_its_descendants(axis, lines, heading, at - 1)
  }
}
