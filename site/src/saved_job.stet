// A job as the browser keeps it between visits.
import json { Json }
import ./editing { Edit }
import ./files/older_saves
import ./files/source { Problem, Source }
import ./job { Job }
import ./setting/book { Book }
import ./setting/layout { Caption }
import ./table/arrangement { Arrangement }
import ./table/rewording { Wording }

pub data SavedJob is Json {
  source: Source,
  rows: List<Int>,
  columns: List<Int>,
  caption: Caption,
  book: Book,
  wordings: List<Wording> = [],
}

pub fn SavedJob.of(job: Job) -> SavedJob {
  SavedJob {
    source: job.source,
    rows: job.arrangement.rows,
    columns: job.arrangement.columns,
    caption: job.caption,
    book: job.book,
    wordings: job.wordings,
  }
}

// Returns none if the table can't be read, or the outlines aren't its own.
pub fn SavedJob.job(self) -> Job? {
  received = @source.read() catch _ { return none }
  @arranged(try Arrangement.of(@rows, @columns, received.dataset.levels.size))
}

// Takes a mended text for a job that couldn't be read, which is an edit like any other.
pub fn SavedJob.mended(self, mending: Edit) -> Job fails Problem {
  arrangement = Arrangement.of(@rows, @columns, @rows.size + @columns.size)
    else mending.source.read().arrangement
  mending.applied_to(@arranged(arrangement))
}

fn SavedJob.arranged(self, arrangement: Arrangement) -> Job {
  wordings = older_saves.without_blanks(@wordings)
  Job { source: @source, arrangement, caption: @caption, book: @book, wordings }
}

// Refusing a job here has the storage keep its text, where it would otherwise be saved over.
pub fn read_saved_job(text: Str) -> SavedJob? {
  saved = try json.try_decode<SavedJob>(text)
  if saved.job() is none { none } else { saved }
}
