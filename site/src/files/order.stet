// Finds the one order that a level's labels are printed in, from the order that the author gave
// them in each group.

// Each path is a label of the level, after its outer labels, and they come in the text's order. The
// result agrees with every group, and where that leaves a choice, the label met first comes next.
// If no order agrees with them all, the labels stay as they're first met.
pub fn agreed_order(paths: [List<Text>]) -> List<Text> {
  var met = Map<Text, Size>(), groups = Map<List<Text>, Set<Size>>()
  for path in paths {
    (outer, label) = (path[..path.size - 1], path[path.size - 1])
    if not met.has(label) { met[label] = met.size }
    groups.get_or_insert(outer, Set()).add(met[label])
  }

  labels = met.keys()
  order = earliest_order(labels.size, groups.values().map(group => group.keys())) else return labels
  order.map(at => labels[at])
}

// Orders the numbers below `count` so that every group keeps its order, always taking the least
// that's free to come next. Returns none if the groups contradict each other.
fn earliest_order(count: Size, groups: [List<Size>]) -> List<Size>? {
  var followers = List.filled(count, List<Size>()), waiting_for = List.filled(count, 0)
  for group in groups {
    for at in 1..group.size {
      followers[group[at - 1]].push(group[at])
      waiting_for[group[at]] += 1
    }
  }

  var free = Heap<Size>(), order = List<Size>()
  for number in 0..count {
    if waiting_for[number] == 0 { free.push(number, is_less) }
  }

  while free.pop(is_less) is some(next) {
    order.push(next)
    for follower in followers[next] {
      waiting_for[follower] -= 1
      if waiting_for[follower] == 0 { free.push(follower, is_less) }
    }
  }

  if order.size == count { order } else { none }
}

fn is_less(a: Size, b: Size) -> Bool { a < b }
