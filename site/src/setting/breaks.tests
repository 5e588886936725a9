import ../table/grid { dataset_of }

// An axis with a group for each of these sizes.
fn groups_of(sizes: [Int]) -> Axis {
  var lines = List<Text>()
  for group, size in sizes {
    for row in 0..size { lines.push("g{group} r{row} 1") }
  }

  Axis(dataset_of(lines.map(line => line[..])), [0, 1])
}

// Each row and each heading is one line high.
fn heights_of(axis: Axis) -> List<Height> {
  levels = axis.levels.size
  List.filled_by(axis.size(), row => {
    shared = if row == 0 { 0 } else { shared_headings(axis, row) }
    Height { following: levels - shared, opening: levels }
  })
}

fn page_ends(axis: Axis, depth: Size) -> List<Size> {
  break_pages(axis, heights_of(axis), depth).map(page => page.end)
}

test "a group that won't fit in what's left moves whole to the next page" {
  expect page_ends(groups_of([3, 3, 3]), 12) == [9]
  expect page_ends(groups_of([3, 3, 3]), 11) == [6, 9]
  expect page_ends(groups_of([1, 9]), 10) == [1, 10]
}

test "a group that no page could hold begins at once, and doesn't leave a page nearly empty" {
  expect page_ends(groups_of([1, 12]), 10) == [8, 13]
}

test "a page that's two thirds full ends before such a group" {
  expect page_ends(groups_of([6, 12]), 11) == [6, 16, 18]
}

test "a group's last row isn't sent over by itself" {
  expect page_ends(groups_of([10]), 10) == [8, 10]
}

test "a page has to hold a row and its headings" {
  expect page_ends(groups_of([2]), 2) == [1, 2]
  expect page_ends(groups_of([2]), 1) fails TooShallow { row: 0 }
}

type Label = a | b | c
type SpareLines = Int where 0 <= it <= 12

test "no group that a page could hold is split, at any depth" (
  paths: List<(Label, Label, Label)>,
  spare: SpareLines,
) {
  if paths.is_empty() { return }
  lines = Set.of(paths).keys().map(path => "{path.0.name} {path.1.name} {path.2.name} 1")
  axis = Axis(dataset_of(lines.map(line => line[..])), [0, 1, 2])
  depth = 3 + spare
  for end in page_ends(axis, depth) {
    for count in 0..3 {
      members = axis.paths.filter(path => path[..count] == axis.paths[end - 1][..count])
      subgroups = Set.of(members.flat_map(path => [1, 2, 3].map(size => path[..size].list())))
      is_split = axis.paths.get(end) is some(next) and members.has(next)
      if is_split { expect subgroups.size > depth }
    }
  }
}
