// Looks for arrangements that are narrower, or that fit on fewer pages.
import ../table/arrangement { Arrangement }
import ../table/dataset { Dataset }
import ./book { Extent }
import ./layout { Caption, Layout }

const most_suggestions = 4

// Five levels have 720 arrangements. Six have 5,040, which would take a large table over ten
// seconds.
const most_levels_tried_in_full = 5

// How an arrangement sets, with dividing allowed or not. `pages` is none if it doesn't fit, and
// `moves` is how many levels have to be dragged to get there.
pub data Trial {
  arrangement: Arrangement,
  may_divide: Bool,
  least_width: Size,
  pages: Size?,
  parts: Size,
  moves: Size,
}

pub table Merit | label: Str {
  fewest_pages  | "Fewest pages"
  fewest_moves  | "Smallest change"
  narrower      | "Narrower"
  nearest       | "Narrowest found"
  divided       | "Divide into parts"
}

pub data Suggestion { trial: Trial, merit: Merit }

// A table, and the page that it has to go on.
pub data Puzzle {
  dataset: Dataset,
  arrangement: Arrangement,
  caption: Caption,
  room: Extent,
  may_divide: Bool = false,
}

pub fn suggest(puzzle: Puzzle) -> List<Suggestion> {
  claim every suggestion in result { puzzle.sets_as_promised(suggestion.trial) }

  // One that promises some pages isn't wider than they are.
  claim every suggestion in result {
    suggestion.trial.pages is none or suggestion.trial.least_width <= puzzle.room.width
  }

  present = puzzle.try_out(puzzle.arrangement)
  trials = candidates(puzzle.arrangement).map(other => puzzle.try_out(other))
  var chosen = choose(trials.filter(trial => trial.improves_on(present)), present)
  if not puzzle.may_divide and present.least_width > puzzle.room.width {
    trial = Puzzle { ..puzzle, may_divide: true }.try_out(puzzle.arrangement)
    if trial.pages is not none { chosen.push(Suggestion { trial, merit: :divided }) }
  }

  chosen
}

// Whether the table has a trial's width, pages and parts, once it's laid out in that arrangement.
pub spec fn Puzzle.sets_as_promised(self, trial: Trial) -> Bool {
  if trial.arrangement.level_count() != @dataset.levels.size { return false }
  layout = Layout(@dataset, trial.arrangement, @caption, @room, trial.may_divide)
  trial.least_width == layout.stack.least_width()
    and trial.parts == layout.stack.parts.size
    and trial.pages == if layout.fit is :fits { some(layout.pages.size) } else { none }
}

fn Trial.improves_on(self, other: Trial) -> Bool {
  @is_shorter(other) or @is_clearly_narrower(other)
}

// A tie in pages goes to fewer parts.
fn Trial.is_shorter(self, other: Trial) -> Bool {
  @pages is some(pages) and (pages, @parts) < (other.pages else Int.max_value(), other.parts)
}

// It isn't worth rearranging a table to save less than a twentieth of its width.
fn Trial.is_clearly_narrower(self, other: Trial) -> Bool {
  @least_width * 20 < other.least_width * 19
}

fn choose(trials: [Trial], present: Trial) -> List<Suggestion> {
  claim every suggestion in result { trials.has(suggestion.trial) }

  var fitting = trials.filter(trial => trial.pages is not none)
  if fitting.is_empty() {
    if present.pages is not none { return [] }
    nearest = trials.min_by(trial => (trial.least_width, trial.moves)) else return []
    return [Suggestion { trial: nearest, merit: :nearest }]
  }

  fitting.sort_by(trial => (trial.pages else 0, trial.parts, trial.moves, trial.least_width))
  var chosen = List<Suggestion>()
  if fitting[0].is_shorter(present) {
    chosen.push(Suggestion { trial: fitting[0], merit: :fewest_pages })
  }

  if present.pages is none
      and fitting.min_by(trial => trial.moves) is some(trial)
      and trial != fitting[0] {
    chosen.push(Suggestion { trial, merit: :fewest_moves })
  }

  // Each of the rest has to be narrower than all before it, since it's no shorter.
  for trial in fitting {
    is_narrowest = trial.is_clearly_narrower(present)
      and chosen.all(other => trial.is_clearly_narrower(other.trial))
    if is_narrowest and chosen.size < most_suggestions {
      chosen.push(Suggestion { trial, merit: :narrower })
    }
  }

  chosen
}

fn Puzzle.try_out(self, arrangement: Arrangement) -> Trial {
  layout = Layout(@dataset, arrangement, @caption, @room, @may_divide)
  Trial {
    arrangement,
    may_divide: @may_divide,
    least_width: layout.stack.least_width(),
    pages: if layout.fit == :fits { layout.pages.size } else { none },
    parts: layout.stack.parts.size,
    moves: count_moves(@arrangement, arrangement),
  }
}

// Every way to divide the levels between the outlines, in every order. With too many levels for
// that, only the innermost of each outline is chosen, since it matters most to the width.
fn candidates(present: Arrangement) -> List<Arrangement> {
  count = present.level_count()
  (rows_first, columns_first) = (present.rows + present.columns, present.columns + present.rows)
  places = if count <= most_levels_tried_in_full { count } else { 1 }
  var found = List<Arrangement>()
  for division in 0..1 << count {
    rows = rows_first.filter(level => (division >> level) & 1 == 0)
    columns = columns_first.filter(level => (division >> level) & 1 == 1)
    for row_order in with_each_innermost(rows, places) {
      for column_order in with_each_innermost(columns, places) {
        found.push(
          Arrangement.of(row_order, column_order, count) else panic("each level is on one side")
        )
      }
    }
  }

  found
}

// Each way to fill that many of the innermost places. The order as it stands comes first, so that
// it wins a tie.
fn with_each_innermost(levels: [Int], places: Int) -> List<List<Int>> {
  if levels.is_empty() or places == 0 { return [levels] }
  levels.reversed().flat_map(innermost => {
    outer = levels.filter(level => level != innermost)
    with_each_innermost(outer, places - 1).map(order => order + [innermost])
  })
}

fn count_moves(from: Arrangement, to: Arrangement) -> Size {
  from.level_count() - count_in_place(from.rows, to.rows) - count_in_place(from.columns, to.columns)
}

// The most levels that are in both outlines in the same order, and so needn't be moved.
fn count_in_place(from: [Int], to: [Int]) -> Size {
  if from.is_empty() or to.is_empty() { return 0 }
  if from[0] == to[0] { return 1 + count_in_place(from[1..], to[1..]) }
  max(count_in_place(from[1..], to), count_in_place(from, to[1..]))
}
