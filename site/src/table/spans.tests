import ./grid { dataset_of }

fn ends(spans: [Span]) -> List<(Size, Size)> { spans.map(span => (span.first, span.end)) }

fn ragged() -> Axis {
  lines = ["North 1900 Men 1", "North 1910 Men 2", "North 1910 Women 3", "South 1910 Women 4"]
  Axis(dataset_of(lines), [0, 1, 2])
}

test "a heading spans only the columns that it has" {
  expect ends(heading_spans(ragged(), 0)) == [(0, 3), (3, 4)]
}

test "neighbors with one label and different parents get a heading each" {
  expect ends(heading_spans(ragged(), 1)) == [(0, 1), (1, 3), (3, 4)]
  expect ends(heading_spans(ragged(), 2)) == [(0, 1), (1, 2), (2, 3), (3, 4)]
}

test "a row is in one group at each depth" {
  groups = [0, 1, 2, 3].map(count => group_around(ragged(), 2, count))
  expect ends(groups) == [(0, 4), (0, 3), (1, 3), (2, 3)]
}
