import ../table/arrangement { arranged }
import ../table/grid { dataset_of }
import ./compose { Case }
import ./division { division_by_trial }
import ./metrics { em }

// Two of these columns fit beside the labels.
fn towns(measure: Size, may_divide: Bool) -> Stack {
  lines: [Str] = ["N Ely a 1", "N Ely b 2", "N Ely c 3", "N Ely d 4", "S Rye c 5", "S Rye d 6"]
  dataset = dataset_of(lines.map(line => "{line}000000").map(line => line[..]))
  Stack(dataset, arranged([0, 1], [2]), measure, may_divide)
}

test "each part has just the rows with values in it, and they follow those of the part before" {
  stack = towns(13 * em, may_divide: true)
  expect stack.parts.map(it => (it.columns.first, it.columns.end)) == [(0, 2), (2, 4)]
  expect stack.rows.paths == [[0, 0, 0], [1, 0, 0], [1, 1, 1]]
  expect stack.cells.map(it => (it.row, it.column))
    == [(0, 0), (0, 1), (1, 0), (1, 1), (2, 0), (2, 1)]
  expect stack.portions(Span { first: 0, end: 2 }).map(it => (it.part, it.rows.first, it.rows.end))
    == [(0, 0, 1), (1, 0, 1)]
  expect stack.portions(Span { first: 2, end: 3 }).map(it => (it.part, it.rows.first, it.rows.end))
    == [(1, 1, 2)]
}

test "a table is only divided if that's asked for, it's too wide, and each column fits" {
  whole = towns(0, may_divide: false).least_width()
  expect towns(whole - 1, may_divide: false).parts.size == 1
  expect towns(whole, may_divide: true).parts.size == 1
  expect towns(whole - 1, may_divide: true).parts.size == 2
  expect towns(em, may_divide: true).least_width() == whole
}

test "a drawn table is divided by the rules, and its parts have its columns in order" (case: Case) {
  (dataset, arrangement, measure) = (case.dataset(), case.arrangement(), case.width * em / 2)
  stack = Stack(dataset, arrangement, measure, may_divide: true)
  columns = stack.grid.columns
  expect stack.parts.flat_map(part => part.frame.grid.columns.paths) == columns.paths
  if Frame(dataset, arrangement, measure).width <= measure {
    expect stack.parts.size == 1
  } else if columns.size() <= 14 {
    runs = division_by_trial(dataset, arrangement, measure) else [whole_span(columns)]
    expect stack.parts.map(part => part.columns) == runs
  }

  if stack.parts.size > 1 { expect stack.parts.all(part => part.frame.width <= measure) }
}
