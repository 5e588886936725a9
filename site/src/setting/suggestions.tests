import ../files/samples { Sample }
import ../table/arrangement { arranged }
import ../table/grid { dataset_of }
import ../table/arrangement { Side }
import ./book { Book }
import ./compose { Case, compose, ink }
import ./gauge { width_when_set }
import ./metrics { em }

fn puzzle_of(sample: Sample, book: Book) -> Puzzle {
  received = sample.source().read()
  Puzzle {
    dataset: received.dataset,
    arrangement: received.arrangement,
    caption: sample.caption(),
    room: book.room(),
  }
}

// All 120 ways to arrange four levels.
fn every_arrangement() -> List<Arrangement> {
  var all = List<Arrangement>()
  for code in 0..256 {
    order = [code % 4, code / 4 % 4, code / 16 % 4, code / 64]
    for cut in 0..=4 {
      if Arrangement.of(order[..cut], order[cut..], 4) is some(it) { all.push(it) }
    }
  }

  all
}

test "a move is one level dragged" {
  start = arranged([0, 1], [2, 3])
  expect count_moves(start, start) == 0
  expect count_moves(start, arranged([1, 0], [2, 3])) == 1
  expect count_moves(start, arranged([0, 3, 1], [2])) == 1
  expect count_moves(start, arranged([0, 3], [2, 1])) == 2
  expect count_moves(start, start.transposed()) == 4
}

test "the first suggestion is as short as any arrangement that fits" (sample: Sample) {
  puzzle = puzzle_of(sample, Book {})
  fewest = every_arrangement().filter_map(it => puzzle.try_out(it).pages).min()
  first = suggest(puzzle)[0]
  expect first.merit == :fewest_pages and first.trial.pages == fewest
}

test "the suggestions for a table that's too wide all fit, and the later ones are narrower" {
  puzzle = puzzle_of(:occupations, Book {})
  suggestions = suggest(puzzle)
  expect suggestions.map(it => it.merit)
    == [:fewest_pages, :fewest_moves, :narrower, :narrower, :divided]
  expect suggestions.map(it => it.trial.moves)[..2] == [2, 1]
  expect suggestions.all(it => it.trial.least_width <= puzzle.room.width)
  expect suggestions[2..4].is_sorted_by(it => -it.trial.least_width)
}

test "where nothing fits, one is offered that no other clearly beats" {
  puzzle = Puzzle {
    ..puzzle_of(:occupations, Book {}),
    room: Extent { width: 2000, height: 50_000 },
  }

  [only] = suggest(puzzle) else panic("there should be one")
  expect only.merit == :nearest and only.trial.pages is none
  expect not every_arrangement().any(it => puzzle.try_out(it).is_clearly_narrower(only.trial))
  expect suggest(Puzzle { ..puzzle, arrangement: only.trial.arrangement }) == []
}

test "of the shortest arrangements, the one that takes the fewest moves is offered" {
  // Region and Occupation down the side take two pages, whichever of them is outermost.
  puzzle = Puzzle { ..puzzle_of(:occupations, Book {}), arrangement: arranged([3, 0, 1], [2]) }
  first = suggest(puzzle)[0].trial
  expect first.arrangement == arranged([3, 0], [2, 1]) and first.moves == 1
}

test "no arrangement is said to fit if the dataset's heading doesn't" {
  lines = List.filled_by(30, at => "North {1900 + at} 12,5")
  dataset = dataset_of(lines.map(line => line[..]), heading: "m".repeat(30))
  room = Extent { width: 20_000, height: 90_000 }
  puzzle = Puzzle { dataset, arrangement: arranged([0], [1]), caption: Caption {}, room }
  expect suggest(puzzle).map(it => (it.merit, it.trial.pages)) == [(:nearest, none)]
}

// The room is that of a drawn book, or else the case's own, which is often far smaller.
fn drawn_puzzle(case: Case, book: Book?, may_divide: Bool) -> Puzzle {
  room = book?.room() else Extent { width: case.width * em, height: case.height * em }
  Puzzle {
    dataset: case.dataset(),
    arrangement: case.arrangement(),
    caption: case.caption(),
    room,
    may_divide,
  }
}

fn Puzzle.layout_in(self, arrangement: Arrangement, room: Extent, may_divide: Bool) -> Layout {
  Layout(@dataset, arrangement, @caption, room, may_divide)
}

test "a suggestion prints every value inside the pages that it promised" (case: Case, book: Book?) {
  puzzle = drawn_puzzle(case, book, may_divide: each(false, true))
  for suggestion in suggest(puzzle) {
    may_divide = puzzle.may_divide or suggestion.merit == :divided
    layout = puzzle.layout_in(suggestion.trial.arrangement, puzzle.room, may_divide)
    expect suggestion.trial.may_divide == may_divide
    pages = suggestion.trial.pages else {
      expect layout.fit != :fits and suggestion.merit == :nearest
      continue
    }

    sheets = compose(puzzle.dataset, layout, puzzle.room.width)
    expect layout.fit == :fits and sheets.size == pages
    expect layout.stack.parts.size == suggestion.trial.parts
    expect sheets.sum(sheet => sheet.values.size) == puzzle.dataset.facts.size
    for words in sheets.flat_map(ink) {
      expect 0 <= words.left() and words.right() <= puzzle.room.width
      expect words.y < puzzle.room.height
    }
  }
}

test "a suggestion can be set in the width that it promised, and in no less" (
  case: Case,
  book: Book?,
) {
  puzzle = drawn_puzzle(case, book, may_divide: each(false, true))
  for suggestion in suggest(puzzle) {
    Trial { arrangement, least_width: width, may_divide, parts, .. } = suggestion.trial
    room = Extent { width, height: 9000 * em }
    if parts > 1 {
      // A narrower page could have the table divided elsewhere, so its parts are set one by one.
      runs =
        puzzle.layout_in(arrangement, puzzle.room, may_divide).stack.parts.map(it => it.columns)
      expect runs.map(run => width_when_set(puzzle.dataset, arrangement, run)).max() == width
      continue
    }

    layout = Layout(puzzle.dataset, arrangement, Caption {}, room)
    [sheet] = compose(puzzle.dataset, layout, width) else panic("the page is deep enough")
    expect layout.fit == :fits and sheet.right == width
    expect ink(sheet).all(words => 0 <= words.left() and words.right() <= width)
    expect puzzle.layout_in(arrangement, Extent { ..room, width: width - 1 }, may_divide: false).fit
      == :too_wide(1)
  }
}

// Drags every level to every place, until it comes to the goal.
fn count_drags(start: Arrangement, goal: Arrangement) -> Int {
  var reached = Set.of([start]), drags = 0
  while not reached.has(goal) {
    for from in reached.keys() {
      for level in 0..4 {
        for index in 0..4 {
          for side in Side.all { reached.add(from.moved(level, side, index)) }
        }
      }
    }

    drags += 1
  }

  drags
}

fn length_of(layout: Layout) -> (Size, Size) { (layout.pages.size, layout.stack.parts.size) }

test "each suggestion has the merit that it names, and one is made if the table could be shorter" (
  case: Case,
  book: Book?,
) {
  set_time_limit(120s)
  puzzle = drawn_puzzle(case, book, may_divide: each(false, true))
  start = puzzle.arrangement
  layouts =
    every_arrangement().map(it => (it, puzzle.layout_in(it, puzzle.room, puzzle.may_divide)))
  fitting = layouts.filter(it => it.1.fit == :fits)
  fewest = fitting.map(it => length_of(it.1)).min()
  present = puzzle.layout_in(start, puzzle.room, puzzle.may_divide)
  can_be_shorter = fewest is some(length) and (present.fit != :fits or length < length_of(present))
  can_be_divided =
    present.fit != :fits and puzzle.layout_in(start, puzzle.room, may_divide: true).fit == :fits

  suggestions = suggest(puzzle)
  expect (suggestions.first()?.merit == :fewest_pages) == can_be_shorter
  expect (suggestions.last()?.merit == :divided) == can_be_divided
  for at, suggestion in suggestions {
    trial = suggestion.trial
    expect trial.moves == count_drags(start, trial.arrangement)
    expect (trial.moves == 0) == (suggestion.merit == :divided)
    match suggestion.merit {
      :fewest_pages => expect (trial.pages else 0, trial.parts) == fewest
      :fewest_moves => expect fitting.all(it => count_moves(start, it.0) >= trial.moves)
      :narrower => {
        expect trial.least_width < present.stack.least_width()
        expect suggestions[..at].all(it => trial.least_width < it.trial.least_width)
      }
      :divided => expect trial.parts > 1 and at == suggestions.size - 1
      :nearest => {
        expect fitting.is_empty()
        expect layouts.all(it => it.1.stack.least_width() >= trial.least_width)
      }
    }
  }
}

test "an arrangement is found where it takes another order of the outer levels to fit" {
  dataset = dataset_of([
    "Ely 1900 M Mill 1",
    "Ruhrgebietsgemeinden 1910_and_after Women At_sea 7",
    "Ely 1910_and_after M Mill 1234567,891",
  ])

  room = Extent { width: 14_700, height: 60 * em }
  puzzle = Puzzle { dataset, arrangement: arranged([1], [3, 2, 0]), caption: Caption {}, room }
  expect puzzle.try_out(arranged([0, 3, 2], [1])).pages == 1
  expect suggest(puzzle).any(it => it.trial.pages == 1)
}

test "five levels are tried in all 720 ways, and six with each choice of innermost ones" {
  expect Set.of(candidates(arranged([0, 1], [2, 3, 4]))).size == 720
  expect Set.of(candidates(arranged([0, 1, 2], [3, 4, 5]))).size == 492
}

test "with dividing allowed, a tie in pages goes to fewer parts" {
  lines =
    List.filled_by(32, at => "Ely {if at < 16 { "Men" } else { "Women" }} {1801 + at % 16} 1234567")
  dataset = dataset_of(lines.map(line => line[..]))
  puzzle = Puzzle {
    dataset,
    arrangement: arranged([], [0, 1, 2]),
    caption: Caption {},
    room: Extent { width: 9000, height: 400 * em },
    may_divide: true,
  }

  nearer = puzzle.try_out(arranged([1], [0, 2]))
  expect (nearer.pages, nearer.parts, nearer.moves) == (1, 16, 1)
  best = suggest(puzzle)[0]
  expect (best.merit, best.trial.pages, best.trial.parts) == (:fewest_pages, 1, 1)
}
