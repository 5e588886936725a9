// A job is everything that the typesetter has been given or has chosen. All else is worked out.
import ./files/samples { Sample }
import ./files/source { Problem, Source }
import ./setting/book { Book }
import ./setting/layout { Caption }
import ./table/arrangement { Arrangement }
import ./table/rewording { Wording, with_wording }

pub data Job {
  source: Source,
  arrangement: Arrangement,
  caption: Caption,
  book: Book,
  wordings: List<Wording> = [],
}

// Starts on a table, arranged as it came.
pub fn Job.new(source: Source, caption: Caption, book: Book) -> Job fails Problem {
  Job { source, arrangement: source.read().arrangement, caption, book }
}

pub fn Job.of_sample(sample: Sample, book: Book) -> Job {
  Job(sample.source(), sample.caption(), book) catch _ { panic("a sample can be read") }
}

// Whether two jobs have the same text, read in the same way. Their labels may be in other orders.
pub fn Job.has_data_of(self, other: Job) -> Bool {
  Source { ..@source, orders: other.source.orders } == other.source
}

pub fn Job.with_order(self, level: Size, labels: [Text]) -> Job {
  var job = copy self
  job.source.orders.grow_to(level + 1, [])
  job.source.orders[level] = labels
  job
}

pub fn Job.printing_as(self, level: Size, label: Str, typed: Str) -> Job {
  // The author's text is never changed, and nor is anything else that has been chosen.
  claim identical(result, Job { ..self, wordings: result.wordings })

  Job { ..self, wordings: with_wording(@wordings, level, label, typed) }
}
