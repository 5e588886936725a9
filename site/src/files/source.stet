// Reads the author's table. It has headings along the top and labels down the left, and a plain
// list with one value to a line is just the case where there's one column of values.
import json { Json }
import ../table/arrangement { Arrangement, Side }
import ../table/dataset { Dataset, Fact, Level, SameLabels }
import ../table/figure { DecimalMark, Figure, FourDigits }
import ../table/pairing { TextLevel }
import ../table/tidying { read_as_label }
import ./cells { Row, Separator, read_rows }
import ./meaning {
  Place, are_facts_of, filled_in_row, filled_places, has_curled_words, has_heading_of,
  has_lone_column, has_no_repeats, has_values_of, is_fact_of, is_joined_heading, label_at, row_size,
  written_label,
}
import ./older_saves
import ./order { agreed_order }

part proofs/source

pub const most_levels = 6
pub const most_values = 5000

// This stands for a label that's blank where there's none to repeat, as under a "Total".
const no_label = "–"

pub type HeadingRows = Int where 1 <= it <= most_levels
pub type LabelColumns = Int where 0 <= it <= most_levels

// Where the headings end and the values begin.
pub data Shape is Json { heading_rows: HeadingRows, label_columns: LabelColumns }

// Where each level is in the text. The columns of labels come first, and then the rows of headings.
fn Shape.places(self) -> List<(Side, Int)> {
  List.filled_by(@label_columns, column => (Side.rows, column))
    + List.filled_by(@heading_rows, row => (Side.columns, row))
}

// A table as it came, and how to read it. `names` and `orders` are by level, and replace the name
// and the order of labels that the text gives.
pub data Source is Json {
  text: Text,
  // Only an older saved table has none, so read this by `older_saves.separator_of`.
  separator: Separator? = none,
  shape: Shape,
  mark: DecimalMark,
  four_digits: FourDigits = :spaced,
  names: List<Text> = [],
  orders: List<List<Text>> = [],
}

pub data Received { dataset: Dataset, arrangement: Arrangement }

pub type Problem =
  | bad_quotes(line: Int)
  | extra_cell(line: Int)
  | same_labels(earlier: Int, line: Int, labels: Text)
  | no_values
  | no_levels
  | too_many_levels(Int)
  | too_many_values

pub fn Problem.message(self) -> Text {
  match self {
    :bad_quotes(line) => "Line {line} has a quotation mark or a line break out of place."
    :extra_cell(line) =>
      "Line {line} has more cells than the headings. Is a decimal comma splitting a value?"
    :same_labels(earlier, line, labels) if earlier == line =>
      "Line {line} has two values for {labels}."
    :same_labels(earlier, line, labels) =>
      "Lines {earlier} and {line} both have a value for {labels}."
    :no_values => "There are no values below the headings and to the right of the labels."
    :no_levels => "The values need labels. Add a column of them on the left."
    :too_many_levels(count) => "That makes {count} levels, and {most_levels} is the most."
    :too_many_values => "There are more than {most_values} values. Divide the table first."
  }
}

pub fn Problem.line(self) -> Int? {
  match self {
    :bad_quotes(line) | :extra_cell(line) | :same_labels(_, line, _) => line
    else => none
  }
}

pub fn Source.read(self) -> Received fails Problem {
  claim if succeeds {
    @rows() returns rows
      and has_values_of(result.dataset, rows, @shape, @mark, @four_digits)
      and has_heading_of(result.dataset, rows, @shape)
  }

  // A level has each label once, so values that have the same words come under the same heading.
  claim if succeeds {
    every level in result.dataset.levels { has_no_repeats(level.labels) }
  }

  rows = @rows()
  cells = Cells(rows, @shape)
  Cells { head, body, row_labels, column_labels, .. } = cells
  levels = @as_chosen(cells.levels())
  positions = label_positions(levels)

  var facts = List<Fact>(), lines = List<Int>()
  for at, row in body {
    invariant are_facts_of(
      facts,
      levels,
      filled_places(rows, @shape, at),
      rows,
      @shape,
      @mark,
      @four_digits,
    )

    proof blanks_add_no_places(rows, @shape, at, column_labels.size)
    for column, column_path in column_labels {
      invariant are_facts_of(
        facts,
        levels,
        filled_places(rows, @shape, at) + filled_in_row(rows, @shape, at, column),
        rows,
        @shape,
        @mark,
        @four_digits,
      )

      value = row.cell(@shape.label_columns + column)
      if value.is_empty() { continue }
      if facts.size == most_values { fail Problem.too_many_values }
      path = row_labels[at] + column_path
      labels = List.filled_by(path.size, level => positions[(level, path[level])])
      fact = Fact { labels, figure: Figure.read(value, @mark, @four_digits) }
      prove is_fact_of(fact, levels, Place { row: at, column }, rows, @shape, @mark, @four_digits)
      facts.push(fact)
      lines.push(row.line)
    }
  }

  heading = if column_labels is [[]] { joined_heading(head, @shape.label_columns) } else { none }
  Received {
    dataset: checked(levels, facts, heading, lines),
    arrangement: @as_it_came(levels.size),
  }
}

// The levels as the text has them, whatever has been set on them. If it's refused before its labels
// are found, as a saved table may be, they're known only by their places.
pub fn Source.text_levels(self) -> List<TextLevel> {
  Cells(@rows(), @shape).levels() catch _ {
    @shape.places().map(place => TextLevel { place, heading: none, labels: Set() })
  }
}

// Quotes are curled before any labels are compared, so those that then read the same are one.
fn Source.rows(self) -> List<Row> fails Problem {
  claim if succeeds {
    read_rows(@text, older_saves.separator_of(self)) returns typed
      and has_curled_words(result, typed, @shape)
  }

  typed = read_rows(@text, older_saves.separator_of(self)) catch error {
    fail Problem.bad_quotes(error.line)
  }

  List.filled_by(typed.size, at => {
    row = typed[at]
    row.curled_up_to(if at < @shape.heading_rows { row.cells.size } else { @shape.label_columns })
  })
}

// A text's rows, parted by its shape, and the labels of each row and each column of values.
data Cells {
  shape: Shape,
  head: [Row],
  body: [Row],
  row_labels: List<List<Text>>,
  column_labels: List<List<Text>>,
}

fn Cells.new(rows: [Row], shape: Shape) -> Cells fails Problem {
  if rows.size <= shape.heading_rows { fail Problem.no_values }
  (head, body) = (rows[..shape.heading_rows], rows[shape.heading_rows..])
  width = used_width(head, body)
  if width <= shape.label_columns { fail Problem.no_values }

  row_labels = labels_of_rows(body, shape.label_columns)
  column_labels = labels_of_columns(head, shape.label_columns, width)
  proof labels_are_meant(rows, shape, width, row_labels, column_labels)
  Cells { shape, head, body, row_labels, column_labels }
}

// How many columns the table has. A cell that's beyond the headings would have no label.
fn used_width(head: [Row], body: [Row]) -> Int fails Problem {
  claim if succeeds {
    every row in head + body { is_blank_from(row, result) }
  }

  claim if succeeds {
    result == 0 or any row in head + body {
      row.cells.get(result - 1) is some(cell) and not cell.is_empty()
    }
  }

  width = head.map(row => row.cells.size).max() else 0
  if body.first_where(row => filled_width(row) > width) is some(row) {
    fail Problem.extra_cell(row.line)
  }

  (head + body).map(filled_width).max() else 0
}

pub fn filled_width(row: Row) -> Int {
  last = row.cells.find_last_where(cell => not cell.is_empty()) else return 0
  last + 1
}

pub fn labels_of_rows(body: [Row], label_columns: Int) -> List<List<Text>> {
  claim are_filled_in(result, written_rows(body, label_columns))

  fill_merged(written_rows(body, label_columns))
}

fn written_rows(body: [Row], label_columns: Int) -> List<List<Text>> {
  body.map(row => List.filled_by(label_columns, column => Text(row.cell(column))))
}

// The heading over a lone column of values tells no values apart, so it isn't a level.
pub fn labels_of_columns(head: [Row], first: Int, end: Int) -> List<List<Text>> {
  claim if end - first == 1 {
    result.size == 1 and result[0].is_empty()
  } else {
    are_filled_in(result, written_columns(head, first, end))
  }

  if end - first == 1 { return [[]] }
  fill_merged(written_columns(head, first, end))
}

fn written_columns(head: [Row], first: Int, end: Int) -> List<List<Text>> {
  List.filled_by(end - first, at => head.map(row => Text(row.cell(first + at))))
}

fn joined_heading(head: [Row], column: Int) -> Text? {
  claim is_joined_heading(result, head, column)

  cells = head.map(row => row.cell(column)).filter(cell => not cell.is_empty())
  if cells.is_empty() { none } else { cells.join(", ") }
}

// A spreadsheet writes a merged heading once, and leaves its other cells blank. So a blank repeats
// the label before it, unless a label further out has changed.
fn fill_merged(take paths: List<List<Text>>) -> List<List<Text>> {
  claim are_filled_in(result, old paths)

  for at in 0..paths.size {
    invariant every done in 0..at { is_filled_in(paths[done], old paths, done) }
    invariant every later in at..paths.size { paths[later] == (old paths)[later] }

    spec before = paths
    var has_same_parents = at > 0
    for depth in 0..paths[at].size {
      // The outer labels of this path are filled in, and the inner ones are still as written.
      invariant every outer in 0..depth { paths[at][outer] == filled_label(old paths, at, outer) }
      invariant every inner in depth..paths[at].size { paths[at][inner] == before[at][inner] }
      invariant has_same_parents
        == (at > 0 and every outer in 0..depth {
          filled_label(old paths, at, outer) == filled_label(old paths, at - 1, outer)
        })

      if paths[at][depth].is_empty() {
        paths[at][depth] = if has_same_parents { paths[at - 1][depth] } else { no_label }
      }

      has_same_parents = has_same_parents and paths[at][depth] == paths[at - 1][depth]
    }
  }

  paths
}

// A lone column has no labels, so then the rows of headings aren't levels.
fn Cells.levels(self) -> List<TextLevel> fails Problem {
  count = @row_labels[0].size + @column_labels[0].size
  if count == 0 { fail Problem.no_levels }
  if count > most_levels { fail Problem.too_many_levels(count) }
  @shape.places()[..count].map(((side, depth)) => match side {
    :rows => @level_in_column(depth)
    :columns => @level_in_row(depth)
  })
}

fn Cells.level_in_column(self, column: Int) -> TextLevel {
  labels = labels_at(column, @row_labels, row => {
    @body[row].cell(column).is_empty() and filled_width(@body[row]) <= @shape.label_columns
  })

  heading = @head.map(row => row.cell(column)).last_where(cell => not cell.is_empty())
  TextLevel { place: (:rows, column), heading: heading.map(it => Text(it)), labels }
}

fn Cells.level_in_row(self, row: Int) -> TextLevel {
  labels = labels_at(row, @column_labels, at => {
    column = @shape.label_columns + at
    @head[row].cell(column).is_empty() and @body.all(it => it.cell(column).is_empty())
  })

  TextLevel { place: (:columns, row), heading: none, labels }
}

// `is_idle_blank` says which paths were blank at this depth, and have no values either. The blank
// beside a heading that has a line to itself isn't a label of the author's.
fn labels_at(depth: Int, paths: [List<Text>], is_idle_blank: fn(Int) -> Bool) -> Set<Text> {
  var listed = List<List<Text>>()
  for at, path in paths {
    if not is_idle_blank(at) { listed.push(path[..=depth]) }
  }

  Set.of(agreed_order(listed))
}

// The text's levels, with the names and the orders that the person has chosen.
fn Source.as_chosen(self, levels: [TextLevel]) -> List<Level> {
  claim every level in result { has_no_repeats(level.labels) }

  List.filled_by(levels.size, at => Level {
    name: @typed_name(at) else levels[at].heading,
    labels: @in_order(at, levels[at].labels),
  })
}

// The labels that the person has put in order come first, and then the rest.
fn Source.in_order(self, level: Int, labels: Set<Text>) -> List<Text> {
  claim has_no_repeats(result)

  chosen = older_saves.order_of(self, level).filter(label => labels.has(label))
  Set.of(chosen + labels.keys()).keys()
}

fn Source.typed_name(self, level: Int) -> Text? {
  typed = read_as_label(try @names.get(level))
  if typed.is_empty() { none } else { typed }
}

// The position of each label in its level.
fn label_positions(levels: [Level]) -> Map<(Int, Text), Int> {
  claim every key, at in result {
    levels.get(key.0) is some(level) and level.labels.get(at) == key.1
  }

  var positions = Map<(Int, Text), Int>()
  for depth, level in levels {
    for at, label in level.labels { positions[(depth, label)] = at }
  }

  positions
}

fn checked(levels: [Level], facts: [Fact], heading: Text?, lines: [Int]) -> Dataset fails Problem {
  if facts.is_empty() { fail Problem.no_values }
  Dataset(levels, facts, heading) catch SameLabels { earlier, later } {
    labels = List.filled_by(levels.size, at => levels[at].labels[facts[later].labels[at]])
    fail Problem.same_labels(lines[earlier], lines[later], labels.join(", "))
  }
}

fn Source.as_it_came(self, level_count: Size) -> Arrangement {
  levels = List.filled_by(level_count, level => level)
  Arrangement.of(levels[..@shape.label_columns], levels[@shape.label_columns..], level_count)
    else panic("each level is on one side")
}
