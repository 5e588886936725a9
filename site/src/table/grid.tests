import ./arrangement { arranged }
import ./dataset { Level }
import ./figure { Figure }

// Builds a dataset from lines such as "North 1900 Men 12,5". The levels are called A, B, C and so
// on.
pub fn dataset_of(lines: [Str], heading: Text? = none) -> Dataset {
  var levels = List<Level>(), facts = List<Fact>()
  for line in lines {
    words = line.words().list()
    var labels = List<Int>()
    for at, word in words[..words.size - 1] {
      if at == levels.size {
        levels.push(Level { name: "ABCDEF"[at..at + 1], labels: [] })
      }

      label = word.replace("_", " ")
      levels[at].labels.push_unique(label)
      labels.push(levels[at].labels.find(label) else panic("it was just added"))
    }

    facts.push(Fact { labels, figure: Figure.read(words[words.size - 1], :comma) })
  }

  Dataset(levels, facts, heading) catch _ { panic("two lines have the same labels") }
}

fn census() -> Dataset {
  dataset_of(["South 1910 Men 1", "North 1900 Women 2", "South 1900 Women 3", "South 1910 Women 4"])
}

test "values are regrouped under their labels, which keep the author's order" {
  grid = Grid(census(), arranged([2, 0], [1]))
  expect grid.rows.paths == [[0, 0], [1, 0], [1, 1]]
  expect grid.rows.label(census(), 2, 0) == "Women" and grid.rows.label(census(), 2, 1) == "North"
  expect grid.columns.label(census(), 0, 0) == "1910"
  expect grid.cells.map(cell => (cell.row, cell.column)) == [(0, 0), (2, 1), (1, 1), (1, 0)]
}

test "an empty outline gives a single row or column" {
  tall = Grid(census(), arranged([0, 1, 2], []))
  expect (tall.rows.size(), tall.columns.size()) == (4, 1)
  wide = Grid(census(), arranged([], [0, 1, 2]))
  expect (wide.rows.size(), wide.columns.size()) == (1, 4)
}
