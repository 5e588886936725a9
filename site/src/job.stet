// A job is everything that the typesetter has been given or has chosen. All else is worked out.
import ./files/samples { Sample }
import ./files/source { Problem, Source }
import ./setting/book { Book }
import ./setting/layout { Caption }
import ./table/arrangement { Arrangement }

pub data Job { source: Source, arrangement: Arrangement, caption: Caption, book: Book }

// Starts on a table, arranged as it came.
pub fn Job.new(source: Source, caption: Caption, book: Book) -> Job fails Problem {
  Job { source, arrangement: source.read().arrangement, caption, book }
}

pub fn Job.of_sample(sample: Sample, book: Book) -> Job {
  Job(sample.source(), sample.caption(), book) catch _ { panic("a sample can be read") }
}
