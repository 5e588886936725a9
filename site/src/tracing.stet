// Which value or heading the person is looking at, so that they can check what belongs to what.
import ./desk
import ./table/arrangement { Side }
import ./table/grid { Grid }
import ./table/spans { Span, group_around, whole_span }
import ./table/stepping { Direction, next_value, value_after }

pub type Subject = value(fact: Int) | heading(side: Side, depth: Size?, span: Span)

// What's under the pointer. A table can be set again under a pointer that's still, so this only
// counts for as long as the grid, and the heading over it, are those that it was found in.
data Pointed { subject: Subject, grid: Grid, heading: Text? }

var pointed: Pointed? = none

// The value that's being followed. It's known by the author's labels, so it's the same one after
// the data has been corrected or reworded, and there's none once another table is on the desk.
var followed_labels: List<Text>? = none

pub live followed: Int? = if @followed_labels is some(labels) {
  desk.as_sent.find(labels)
} else {
  none
}

pub live subject: Subject? = if @pointed is some(pointed)
    and pointed.grid == desk.layout.stack.grid
    and pointed.heading == desk.dataset.heading {
  pointed.subject
} else {
  @followed.map(fact => Subject.value(fact))
}

pub fn point_at(subject: Subject?) {
  @pointed = subject.map(it => Pointed {
    subject: it,
    grid: desk.layout.stack.grid,
    heading: desk.dataset.heading,
  })
}

pub fn follow(fact: Int?) {
  @followed_labels = fact.map(it => desk.as_sent.labels_of(it))
  @pointed = none
}

pub fn step(direction: Direction) {
  fact = @followed else return
  if next_value(desk.layout.stack.grid, fact, direction) is some(next) { follow(next) }
}

pub fn follow_next() {
  fact = @followed else return follow(desk.sheets[0].values[0].fact)
  follow(value_after(desk.layout.stack.grid, fact))
}

// Points at each heading of the followed value in turn, and then at none.
pub fn point_at_next_heading() {
  headings = headings_over(@followed else return)
  shown = headings.find_where(heading => heading == @subject)
  point_at(headings.get(if shown is some(at) { at + 1 } else { 0 }))
}

fn headings_over(fact: Int) -> List<Subject> {
  grid = desk.layout.stack.grid
  cell = grid.cells[fact]
  var headings = List<Subject>()
  for (side, axis, position) in [
    (Side.rows, grid.rows, cell.row),
    (Side.columns, grid.columns, cell.column),
  ] {
    for depth in 0..axis.levels.size {
      headings.push(:heading(side, depth, group_around(axis, position, depth + 1)))
    }
  }

  if desk.dataset.heading is not none {
    headings.push(:heading(:columns, none, whole_span(grid.columns)))
  }

  headings
}
