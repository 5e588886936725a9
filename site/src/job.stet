// A job is everything that the typesetter has been given or has chosen. All else is worked out.
import ./files/samples { Sample }
import ./files/source { Problem, Source }
import ./setting/book { Book }
import ./setting/layout { Caption }
import ./table/arrangement { Arrangement }
import ./table/dataset { Level }
import ./table/rewording { Wording, carried_over, with_wording }

pub data Job {
  source: Source,
  arrangement: Arrangement,
  caption: Caption,
  book: Book,
  wordings: List<Wording> = [],
}

// Starts on a table, arranged as it came.
pub fn Job.new(source: Source, caption: Caption, book: Book) -> Job fails Problem {
  Job { source, arrangement: source.read().arrangement, caption, book }
}

pub fn Job.of_sample(sample: Sample, book: Book) -> Job {
  Job(sample.source(), sample.caption(), book) catch _ { panic("a sample can be read") }
}

// Takes a corrected text. The outlines are kept if the table still has the same levels.
pub fn Job.corrected(self, source: Source) -> Job fails Problem {
  received = source.read()
  has_same_levels =
    source.shape == @source.shape and received.dataset.levels.size == @arrangement.level_count()
  Job {
    ..self,
    source,
    arrangement: if has_same_levels { @arrangement } else { received.arrangement },
    wordings: if @wordings.is_empty() {
      []
    } else {
      carried_over(@wordings, levels_in_text(@source), levels_in_text(source))
    },
  }
}

// A name that's typed in the dialog belongs to a place, and doesn't move with the level's cells.
fn levels_in_text(source: Source) -> List<Level> fails Problem {
  Source { ..source, names: [] }.read().dataset.levels
}

// Whether two jobs have the same text, read in the same way. Their labels may be in other orders.
pub fn Job.has_data_of(self, other: Job) -> Bool {
  Source { ..@source, orders: other.source.orders } == other.source
}

pub fn Job.with_order(self, level: Size, labels: [Text]) -> Job {
  var job = copy self
  job.source.orders.grow_to(level + 1, [])
  job.source.orders[level] = labels
  job
}

pub fn Job.printing_as(self, level: Size, label: Str, typed: Str) -> Job {
  // The author's text is never changed, and nor is anything else that has been chosen.
  claim identical(result, Job { ..self, wordings: result.wordings })

  Job { ..self, wordings: with_wording(@wordings, level, label, typed) }
}
