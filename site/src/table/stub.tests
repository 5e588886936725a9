import ./grid { dataset_of }

fn printed(first: Size, end: Size) -> List<Text> {
  require first < end

  dataset = dataset_of(["N 1900 Men 1", "N 1900 Women 2", "N 1910 Men 3", "S 1910 Men 4"])
  axis = Axis(dataset, [0, 1, 2])
  page_lines(axis, Span { first, end }).map(line => {
    mark = if is_continued(axis, line) { "…" } else { "" }
    "{"-".repeat(line.depth)}{axis.label(dataset, line.row, line.depth)}{mark}"
  })
}

test "a heading is printed once, above its descendants" {
  expect printed(0, 4)
    == ["N", "-1900", "--Men", "--Women", "-1910", "--Men", "S", "-1910", "--Men"]
}

test "a later page repeats just the headings that its first row is still under" {
  expect printed(1, 2) == ["N…", "-1900…", "--Women"]
  expect printed(2, 3) == ["N…", "-1910", "--Men"]
  expect printed(3, 4) == ["S", "-1910", "--Men"]
}

test "with no levels in the rows there's one line" {
  axis = Axis(dataset_of(["N 1", "S 2"]), [])
  expect page_lines(axis, Span { first: 0, end: 1 }) == [Line { row: 0, depth: 0 }]
}
