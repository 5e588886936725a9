import ../files/samples { Sample }
import ../table/arrangement { arranged }
import ../table/grid { dataset_of }
import ./book { Book }

fn puzzle_of(sample: Sample, book: Book) -> Puzzle {
  received = sample.source().read()
  Puzzle {
    dataset: received.dataset,
    arrangement: received.arrangement,
    caption: sample.caption(),
    room: book.room(),
  }
}

// All 120 ways to arrange four levels.
fn every_arrangement() -> List<Arrangement> {
  var all = List<Arrangement>()
  for code in 0..256 {
    order = [code % 4, code / 4 % 4, code / 16 % 4, code / 64]
    for cut in 0..=4 {
      if Arrangement.of(order[..cut], order[cut..], 4) is some(it) { all.push(it) }
    }
  }

  all
}

test "a move is one level dragged" {
  start = arranged([0, 1], [2, 3])
  expect count_moves(start, start) == 0
  expect count_moves(start, arranged([1, 0], [2, 3])) == 1
  expect count_moves(start, arranged([0, 3, 1], [2])) == 1
  expect count_moves(start, arranged([0, 3], [2, 1])) == 2
  expect count_moves(start, start.transposed()) == 4
}

test "the first suggestion is as short as any arrangement that fits" (sample: Sample) {
  puzzle = puzzle_of(sample, Book {})
  fewest = every_arrangement().filter_map(it => puzzle.try_out(it).pages).min()
  first = suggest(puzzle)[0]
  expect first.merit == :fewest_pages and first.trial.pages == fewest
}

test "the suggestions for a table that's too wide all fit, and the later ones are narrower" {
  puzzle = puzzle_of(:occupations, Book {})
  suggestions = suggest(puzzle)
  expect suggestions.map(it => it.merit) == [:fewest_pages, :fewest_moves, :narrower, :narrower]
  expect suggestions.map(it => it.trial.moves)[..2] == [2, 1]
  expect suggestions.all(it => it.trial.least_width <= puzzle.room.width)
  expect suggestions[2..].is_sorted_by(it => -it.trial.least_width)
}

test "where nothing fits, one is offered that no other clearly beats" {
  puzzle = Puzzle {
    ..puzzle_of(:occupations, Book {}),
    room: Extent { width: 2000, height: 50_000 },
  }

  [only] = suggest(puzzle) else panic("there should be one")
  expect only.merit == :nearest and only.trial.pages is none
  expect not every_arrangement().any(it => puzzle.try_out(it).is_clearly_narrower(only.trial))
  expect suggest(Puzzle { ..puzzle, arrangement: only.trial.arrangement }) == []
}

test "of the shortest arrangements, the one that takes the fewest moves is offered" {
  // Region and Occupation down the side take two pages, whichever of them is outermost.
  puzzle = Puzzle { ..puzzle_of(:occupations, Book {}), arrangement: arranged([3, 0, 1], [2]) }
  first = suggest(puzzle)[0].trial
  expect first.arrangement == arranged([3, 0], [2, 1]) and first.moves == 1
}

test "no arrangement is said to fit if the dataset's heading doesn't" {
  lines = List.filled_by(30, at => "North {1900 + at} 12,5")
  dataset = dataset_of(lines.map(line => line[..]), heading: "m".repeat(30))
  room = Extent { width: 20_000, height: 90_000 }
  puzzle = Puzzle { dataset, arrangement: arranged([0], [1]), caption: Caption {}, room }
  expect suggest(puzzle).map(it => (it.merit, it.trial.pages)) == [(:nearest, none)]
}
