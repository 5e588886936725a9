import ./dataset { Dataset, Fact }

// The labels that lead to one row or one column, outermost first.
pub type Labels = List<Int>

// The rows of a table, or its columns, in the order that they're printed. Only those that hold a
// value are there. With no levels there's just one, whose path is empty.
pub type Axis { pub readonly levels: List<Int>, pub readonly paths: List<Labels> }
  claim @paths.size > 0
  claim every path in @paths { path.size == @levels.size }
  claim is_increasing(@paths)

pub fn Axis.new(dataset: Dataset, levels: [Int]) -> Axis {
  claim result.levels == levels
  claim every fact in dataset.facts { result.paths.has(path_of(fact, levels)) }
  claim every path in result.paths {
    any fact in dataset.facts { path == path_of(fact, levels) }
  }

  Axis { levels, paths: distinct_in_order(dataset.facts.map(fact => path_of(fact, levels))) }
}

// An axis whose groups aren't a dataset's, and whose levels are just numbered from the outermost.
pub fn Axis.of_paths(take paths: List<Labels>) -> Axis {
  proved require paths.size > 0 and is_increasing(paths)
  proved require every path in paths { path.size == paths[0].size }

  Axis { levels: List.filled_by(paths[0].size, depth => depth), paths }
}

fn distinct_in_order(paths: [Labels]) -> List<Labels> {
  claim is_increasing(result)
  claim every path in paths { result.has(path) }
  claim every path in result { paths.has(path) }

  var distinct = List<Labels>()
  for path in paths {
    invariant is_increasing(distinct)

    at = distinct.partition_point(other => other < path)
    if distinct.get(at) != path { distinct.insert(at, path) }
  }

  distinct
}

pub spec fn is_increasing(paths: [Labels]) -> Bool {
  every later in 0..paths.size {
    every earlier in 0..later { paths[earlier] < paths[later] }
  }
}

pub fn path_of(fact: Fact, levels: [Int]) -> Labels { levels.map(level => fact.labels[level]) }

pub fn Axis.size(self) -> Size { @paths.size }

// The position of the row or column that a fact belongs in.
pub fn Axis.find(self, fact: Fact) -> Size {
  proved require @paths.has(path_of(fact, @levels))
  claim result < @paths.size and @carries(result, fact)

  path = path_of(fact, @levels)
  @paths.partition_point(other => other < path)
}

// Whether every heading over this position is one of the fact's own labels.
pub spec fn Axis.carries(self, position: Int, fact: Fact) -> Bool {
  0 <= position < @paths.size
    and every depth, level in @levels { fact.labels.get(level) == @paths[position][depth] }
}

pub fn Axis.label(self, dataset: Dataset, position: Int, depth: Int) -> Text {
  dataset.levels[@levels[depth]].labels[@paths[position][depth]]
}
