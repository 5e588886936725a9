// Which level is which after an edit. All that's set on a level goes by this one pairing.
import ./arrangement { Arrangement, Side }

// A level as the text has it. Its place is a column of labels or a row of headings, counted from 0.
pub data TextLevel { place: (Side, Int), heading: Text?, labels: List<Text> }

// What two levels have in common, with what counts most first.
data Likeness is Ordered { shared_labels: Int, has_same_heading: Bool, has_same_place: Bool }

const unrelated = Likeness { shared_labels: 0, has_same_heading: false, has_same_place: false }

fn likeness(was: TextLevel, now: TextLevel) -> Likeness {
  labels = Set.of(was.labels)
  Likeness {
    shared_labels: now.labels.count(label => labels.has(label)),
    has_same_heading: was.heading is not none and was.heading == now.heading,
    has_same_place: was.place == now.place,
  }
}

// For each new level, `origins` has the old one that it's paired with.
pub type Pairing { pub readonly origins: List<Size?> }

// Takes the likeliest pair first, and of two that are as likely, the earlier.
pub fn Pairing.new(before: [TextLevel], after: [TextLevel]) -> Pairing {
  likenesses = before.map(was => after.map(now => likeness(was, now)))
  var origins = List<Size?>.filled(after.size, none)
  while likeliest_left(likenesses, origins) is some((from, to)) { origins[to] = from }
  Pairing { origins }
}

fn likeliest_left(likenesses: [List<Likeness>], origins: [Size?]) -> (Size, Size)? {
  var pair: (Size, Size)? = none, most = unrelated
  for from, row in likenesses {
    for to, likeness in row {
      if likeness > most and origins[to] is none and not origins.has(from) {
        (pair, most) = ((from, to), likeness)
      }
    }
  }

  pair
}

// The new level that an old one is paired with.
pub fn Pairing.successor(self, level: Size) -> Size? { @origins.find(level) }

// Takes a list that has something for each old level, or for the first few, to the new levels.
pub fn Pairing.carried<T: Copy>(self, items: [T], blank: T) -> List<T> {
  var carried = List<T>()
  for to, origin in @origins {
    if origin is some(from) and items.get(from) is some(item) {
      carried.grow_to(to, blank)
      carried.push(item)
    }
  }

  carried
}

// Each level has its origin's place in the outlines, and those with none fill the places left over.
pub fn Pairing.arranged_as(self, before: Arrangement) -> Arrangement {
  require before.level_count() == @origins.size

  successors = List.filled_by(@origins.size, from => @successor(from))
  var left_over = List.filled_by(@origins.size, to => to).filter(to => not successors.has(to))
  var levels = List<Int>()
  for successor in successors { levels.push(successor else left_over.remove(0)) }
  Arrangement.of(
    before.rows.map(it => levels[it]),
    before.columns.map(it => levels[it]),
    levels.size,
  ) else panic("each new level takes one place")
}

// The old and new numbers of each level that's in another place in the text.
pub fn Pairing.moves(self, before: [TextLevel], after: [TextLevel]) -> List<(Size, Size)> {
  var moves = List<(Size, Size)>()
  for to, origin in @origins {
    if origin is some(from) and before[from].place != after[to].place { moves.push((from, to)) }
  }

  moves
}
