import ../helpers { in_lines }

fn source(lines: [Text], heading_rows: HeadingRows, label_columns: LabelColumns) -> Source {
  Source { text: lines.join("\n"), shape: Shape { heading_rows, label_columns }, mark: :comma }
}

// Each value with its labels, as in "North 1900: 12,5".
pub fn listed(dataset: Dataset) -> List<Text> {
  List.filled_by(dataset.facts.size, at => {
    "{dataset.labels_of(at).join(" ")}: {dataset.facts[at].figure.text()}"
  })
}

test "a list has a level for each column but the last" {
  received = source(["Region;Year;Workers", "North;1900;12,5", " South ;1900;7"], 1, 2).read()
  expect listed(received.dataset) == ["North 1900: 12,5", "South 1900: 7"]
  expect received.dataset.levels.map(level => level.name) == ["Region", "Year"]
  expect received.arrangement.rows == [0, 1] and received.arrangement.columns == []
}

test "merged headings and labels are carried along, and a blank cell is no value" {
  lines: List<Text> = [
    "\t\tMen\t\tWomen", "Region\tYear\tFarm\tMill\tFarm", "North\t1900\t1\t2\t3", "\t1910\t\t5",
  ]
  received = Source { ..source(lines, 2, 2), names: ["", "", "Sex"] }.read()
  expect listed(received.dataset) == [
    "North 1900 Men Farm: 1",
    "North 1900 Men Mill: 2",
    "North 1900 Women Farm: 3",
    "North 1910 Men Mill: 5",
  ]
  expect received.dataset.levels.map(level => level.name) == ["Region", "Year", "Sex", none]
  expect received.arrangement.columns == [2, 3]
}

test "a blank under a new heading doesn't take its neighbor's label" {
  received = source([";1900;;Total", "Region;Men;Women;", "North;1;2;3"], 2, 1).read()
  expect listed(received.dataset)[2] == "North Total –: 3"
}

test "labels can be put in another order, and each value keeps its own" {
  plain = source(["Region;Men;Women", "North;1;2", "South;3;4", "East;5;6"], 1, 1)
  ordered = Source { ..plain, orders: [["South", "Gone"], ["Women", "Men"]] }.read().dataset
  expect ordered.levels.map(level => level.labels.join(" ")) == ["South North East", "Women Men"]
  expect listed(ordered) == listed(plain.read().dataset)
}

// The order of the last column of labels, in a list that's given without its headings.
fn innermost_order(body: Str, label_columns: LabelColumns) -> Text {
  head = "Label;".repeat(label_columns) + "Workers"
  levels = source([head, in_lines(body)], 1, label_columns).read().dataset.levels
  levels[label_columns - 1].labels.join(" ")
}

test "a level's order agrees with every group, or else is as its labels are first met" {
  expect innermost_order("North;Farm;1 / North;Total;1 / South;Fishing;2 / South;Total;2", 2)
    == "Farm Fishing Total"
  expect innermost_order("North;Farm;1 / North;Mill;2 / South;Mill;3 / South;Farm;4", 2)
    == "Farm Mill"
}

test "a group is under all the same outer labels, even if its lines are apart" {
  expect innermost_order("N;Men;Mill;1 / S;Men;Farm;2 / N;Women;Farm;3 / N;Women;Mill;4", 3)
    == "Farm Mill"
  expect innermost_order("N;Total;1 / S;Farm;2 / E;Mill;3 / S;Total;4", 2) == "Farm Total Mill"
}

test "a blank that has no values has no say in the order, but one that's printed keeps its place" {
  expect innermost_order("N;Farm;1 / S;Mill;2 / E;; / ;Farm;3", 2) == "Farm Mill"
  expect innermost_order("N;Farm;1 / E;;5 / ;Farm;3", 2) == "– Farm"
  spaced = source([";Men;;Women;;", "Region;Farm;Mill;;Farm;Mill", "North;1;2;;3;4"], 2, 1)
  expect spaced.read().dataset.levels[2].labels == ["Farm", "Mill"]
}

test "labels that I haven't put in order follow mine, in an order that suits the groups" {
  body = in_lines("N;Farm;1 / N;Total;1 / S;Fishing;2 / S;Total;2 / S;Rest;3")
  ordered = Source {
    ..source(["Region;Trade;Workers", body], 1, 2),
    orders: [[], ["Rest", "Farm"]],
  }

  expect ordered.read().dataset.levels[1].labels == ["Rest", "Farm", "Fishing", "Total"]
}

test "a lone column's filled headings are joined, and several columns' are levels" {
  lone = source(["Workers in 1900;", ";Women", ";", "Region;Mill", "North;1"], 3, 1).read().dataset
  expect lone.heading == "Women, Mill" and lone.levels.size == 1
  expect source(["Region;", "North;1"], 1, 1).read().dataset.heading is none
  expect source(["Region;Men;Women", "North;1;"], 1, 1).read().dataset.heading is none
}

test "empty columns at the right are ignored" {
  expect listed(source(["Region;Workers;;", "North;1;;"], 1, 1).read().dataset) == ["North: 1"]
}

test "a value that decimal commas have split is refused, and not cut short" {
  expect source(["Region,Workers", "North,12", "South,7,5"], 1, 1).read() fails Problem.extra_cell(
    3
  )
}

test "two values for the same labels are refused, with their lines" {
  expect source(["Region;Workers", "North;1", "", "South;2", "North;3"], 1, 1)
    .read() fails Problem.same_labels(2, 5, "North")
}

test "a table needs values and labels, and not too many" {
  expect source([], 1, 1).read() fails Problem.no_values
  expect source(["Region;Workers", "North;"], 1, 1).read() fails Problem.no_values
  expect source(["Workers", "12"], 1, 0).read() fails Problem.no_levels
  expect source(["a;b;c;d;e;f;g;h", "a;b;c;d;e;f;1;2"], 1, 6).read() fails Problem.too_many_levels(
    7
  )
  expect source(["Region;Workers", "\"North;1"], 1, 1).read() fails Problem.bad_quotes(2)

  lines = List.filled_by(most_values + 2, at => "Parish {at};1")
  expect source(lines, 1, 1).read() fails Problem.too_many_values
  expect source(lines[1..], 1, 1).read().dataset.facts.size == most_values
}

type Cell = blank | a | b | figure

test "every cell of the body becomes one value, or else the table is refused" (
  cells: List<List<Cell>>,
  shape: Shape,
) {
  lines = cells.map(row => row.map(cell => if cell == :blank { "" } else { cell.name }).join(";"))
  received = source(lines, shape.heading_rows, shape.label_columns).read() catch _ { return }
  body = cells.filter(row => row.any(cell => cell != :blank))[shape.heading_rows..]
  values = body.sum(row => row[min(shape.label_columns, row.size)..].count(cell => cell != :blank))
  expect received.dataset.facts.size == values
}
