// Which level is which after an edit. All that's set on a level goes by this one pairing.
import ./arrangement { Arrangement, Side }

// A level as the text has it. Its place is a column of labels or a row of headings, counted from 0.
pub data TextLevel { place: (Side, Int), heading: Text?, labels: Set<Text> }

// An old level and a new one. Likelier pairs sort first, so the count of shared labels is negated.
data Pair is Ordered {
  minus_shared: Int,
  differ_in_heading: Bool,
  differ_in_place: Bool,
  from: Size,
  to: Size,
}

fn Pair.of(before: [TextLevel], from: Size, after: [TextLevel], to: Size) -> Pair {
  require from < before.size and to < after.size
  claim result.minus_shared
    == -after[to].labels.keys().count(label => before[from].labels.has(label))

  (was, now) = (before[from], after[to])
  Pair {
    minus_shared: -now.labels.keys().count(label => was.labels.has(label)),
    differ_in_heading: was.heading is none or was.heading != now.heading,
    differ_in_place: was.place != now.place,
    from,
    to,
  }
}

fn Pair.is_related(self) -> Bool {
  @minus_shared < 0 or not @differ_in_heading or not @differ_in_place
}

fn all_pairs(before: [TextLevel], after: [TextLevel]) -> List<Pair> {
  claim every pair in result { pair.from < before.size and pair.to < after.size }
  claim every from in 0..before.size {
    every to in 0..after.size { result.has(Pair.of(before, from, after, to)) }
  }

  rows = List.filled_by(before.size, from => {
    List.filled_by(after.size, to => Pair.of(before, from, after, to))
  })

  rows.flat_map(it => it)
}

// For each new level, `origins` has the old one that it's paired with.
pub type Pairing { pub readonly origins: List<Size?> }
  // Nothing that was set on one level can reach two.
  claim are_distinct(@origins)

spec fn are_distinct(origins: [Size?]) -> Bool {
  every later in 0..origins.size {
    every earlier in 0..later { origins[later] is none or origins[earlier] != origins[later] }
  }
}

// Takes the likeliest pairs first, and none whose levels have nothing in common.
pub fn Pairing.new(before: [TextLevel], after: [TextLevel]) -> Pairing {
  spec related = all_pairs(before, after).filter(it => it.is_related())
  claim result.origins.size == after.size and are_among(result.origins, related)
  claim every pair in related { is_settled(pair, related, result.origins) }

  pairs = all_pairs(before, after).filter(it => it.is_related()).sorted()
  var origins = List<Size?>.filled(after.size, none)
  for done, pair in pairs {
    invariant origins.size == after.size and are_distinct(origins)
    invariant are_among(origins, pairs[..done])
    invariant every earlier in pairs[..done] { is_settled(earlier, pairs, origins) }

    if origins[pair.to] is none and not origins.has(pair.from) { origins[pair.to] = pair.from }
  }

  Pairing { origins }
}

spec fn are_among(origins: [Size?], pairs: [Pair]) -> Bool {
  every to, origin in origins {
    origin is none or pairs.any(it => it.to == to and origin == it.from)
  }
}

// Whether this pair was taken, or else a likelier one that has either of its levels.
spec fn is_settled(pair: Pair, pairs: [Pair], origins: [Size?]) -> Bool {
  any taken in pairs {
    taken <= pair
      and (taken.from == pair.from or taken.to == pair.to)
      and origins.get(taken.to) is some(some(from))
      and from == taken.from
  }
}

// The new level that an old one is paired with.
pub fn Pairing.successor(self, level: Size) -> Size? { @origins.find(level) }

// Takes a list that has something for each old level, or for the first few, to the new levels.
pub fn Pairing.carried<T: Copy>(self, items: [T], blank: T) -> List<T> {
  claim every to, origin in @origins {
    identical(
      result.get(to) else blank,
      if origin is some(from) { items.get(from) else blank } else { blank },
    )
  }

  var carried = List<T>()
  for to, origin in @origins {
    if origin is some(from) and items.get(from) is some(item) {
      carried.grow_to(to, blank)
      carried.push(item)
    }
  }

  carried
}

// Each level has its origin's place in the outlines, and those with none fill the places left over.
pub fn Pairing.arranged_as(self, before: Arrangement) -> Arrangement {
  require before.level_count() == @origins.size
  claim result.rows.size == before.rows.size and result.columns.size == before.columns.size
  claim every side: Side {
    every at, from in before.outline(side) {
      every to, origin in @origins {
        if origin == from { result.outline(side)[at] == to }
      }
    }
  }

  successors = List.filled_by(@origins.size, from => @successor(from))
  var left_over = List.filled_by(@origins.size, to => to).filter(to => not successors.has(to))
  var levels = List<Int>()
  for done, successor in successors {
    invariant levels.size == done

    levels.push(successor else left_over.remove(0))
  }

  prove every to, origin in @origins {
    if origin is some(from) and from < levels.size { levels[from] == to }
  }

  Arrangement.of(
    before.rows.map(it => levels[it]),
    before.columns.map(it => levels[it]),
    levels.size,
  ) else panic("each new level takes one place")
}

// The old and new numbers of each level that's in another place in the text.
pub fn Pairing.moves(self, before: [TextLevel], after: [TextLevel]) -> List<(Size, Size)> {
  var moves = List<(Size, Size)>()
  for to, origin in @origins {
    if origin is some(from) and before[from].place != after[to].place { moves.push((from, to)) }
  }

  moves
}
