import ./figure { Figure }

// One way in which the values are broken down, such as Region, with its labels in the author's
// order. It has no name if neither the text nor the person gave it one.
pub data Level { name: Text?, labels: List<Text> }

// One value. For each level, `labels` has the position of its label in that level's list.
pub data Fact { labels: List<Int>, figure: Figure }

// What a table says, whichever way it's arranged. Nothing changes a Dataset once it has been made.
pub type Dataset {
  pub readonly levels: List<Level>,
  pub readonly facts: List<Fact>,
  // What all the values are, such as "Output (tons)". It tells none apart, so it isn't a level.
  pub readonly heading: Text?,
}
  claim @levels.size > 0 and @facts.size > 0
  // Each value has one label from every level.
  claim every fact in @facts { is_labeled(fact, @levels) }
  // No two values have the same set of labels.
  claim every later in 0..@facts.size {
    every earlier in 0..later { @facts[earlier].labels != @facts[later].labels }
  }

// The positions of two facts that would need the same cell.
pub data SameLabels { earlier: Int, later: Int }

pub fn Dataset.new(
  take levels: List<Level>,
  take facts: List<Fact>,
  take heading: Text? = none,
) -> Dataset fails SameLabels {
  require levels.size > 0 and facts.size > 0
  require facts.all(fact => is_labeled(fact, levels))
  claim if succeeds { result.levels == old levels and result.facts == old facts }
  claim if succeeds { result.heading == old heading }

  var seen = Map<List<Int>, Int>()
  for later, fact in facts {
    if seen.get(fact.labels) is some(earlier) { fail SameLabels { earlier, later } }
    seen[fact.labels] = later
  }

  Dataset { levels, facts, heading }
}

pub fn is_labeled(fact: Fact, levels: [Level]) -> Bool {
  fact.labels.size == levels.size
    and every level in 0..levels.size { 0 <= fact.labels[level] < levels[level].labels.size }
}

// The table of just these values, which are given by their positions, in order.
pub fn Dataset.only(self, facts: [Int]) -> Dataset {
  require facts.size > 0
  proved require every fact in facts { 0 <= fact < @facts.size }
  proved require every later in 0..facts.size {
    every earlier in 0..later { facts[earlier] < facts[later] }
  }

  Dataset { levels: @levels, facts: facts.map(fact => @facts[fact]), heading: @heading }
}

// The same table, with other words for each level's labels.
pub fn Dataset.relabeled(self, labels: [List<Text>]) -> Dataset {
  require labels.size == @levels.size
  require every at, level in @levels { labels[at].size == level.labels.size }

  levels = List.filled_by(@levels.size, at => Level { name: @levels[at].name, labels: labels[at] })
  Dataset { levels, facts: @facts, heading: @heading }
}

// What the controls call a level. This isn't for the book, since it may not be the author's.
pub fn Dataset.name_in_controls(self, level: Int) -> Text {
  @levels[level].name else "Level {level + 1}"
}

// A value's labels in words, in the order of the levels.
pub fn Dataset.labels_of(self, fact: Int) -> List<Text> {
  List.filled_by(@levels.size, level => @levels[level].labels[@facts[fact].labels[level]])
}

// The labels that no value has, level by level in order. No arrangement prints them.
pub fn Dataset.unused_labels(self) -> List<Text> {
  claim every level in 0..@levels.size {
    every at, label in @levels[level].labels { @uses(level, at) or result.has(label) }
  }

  claim every label in result {
    any level in 0..@levels.size {
      any at, other in @levels[level].labels { other == label and not @uses(level, at) }
    }
  }

  var unused = List<Text>()
  for level in 0..@levels.size {
    used = Set.of(@facts.map(fact => fact.labels[level]))
    for at, label in @levels[level].labels {
      if not used.has(at) { unused.push(label) }
    }
  }

  unused
}

spec fn Dataset.uses(self, level: Int, label: Int) -> Bool {
  @facts.any(fact => fact.labels.get(level) == label)
}

// The position of the value that has these labels.
pub fn Dataset.find(self, labels: [Text]) -> Int? {
  if labels.size != @levels.size { return none }
  var positions = List<Int>()
  for at, level in @levels { positions.push(try level.labels.find(labels[at])) }
  @facts.find_where(fact => fact.labels == positions)
}
