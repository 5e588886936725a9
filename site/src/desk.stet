// The job that's on the desk, and the pages that follow from it.
import json
import storage
import extra/sortable
import extra/undo
import ./job { Job }
import ./saved_job { SavedJob, read_saved_job }
import ./setting/book { Book }
import ./setting/compose { compose }
import ./setting/layout { Layout }
import ./table/arrangement { Arrangement, Side }
import ./table/rewording { held_back, reworded }

const job_key = "job"

live saved = storage.slot(
  job_key,
  SavedJob.of(Job.of_sample(:occupations, Book {})),
  from_text: read_saved_job,
  on.outside_change: take_from_other_tab(),
)

pub var job = saved_job()
pub var history = undo.History<Job>.new(max_steps: 100)

// These two are apart so that the text is only read again when it has changed.
live source = @job.source
pub live as_sent = @source.read().dataset catch _ { panic("a job's source can be read") }

// The table in the words that are printed. Its levels, labels and values have the same positions as
// in the author's.
pub live wordings = @job.wordings
pub live dataset = reworded(@as_sent, @wordings)
pub live unprinted = held_back(@wordings, @as_sent, @dataset)

// The two outlines, as lists to drag levels between. They're in the order of `Side.all`.
live outlines = Side.all.map(side => @job.arrangement.outline(side).list())

pub live board = sortable.board(
  @outlines,
  level => level,
  level => @dataset.name_in_controls(level),
  on.move: arrange(after(value)),
)

// While a level is being dragged, the pages show what dropping it there would do.
pub live arrangement = if @board.planned is some(move) { after(move) } else { @job.arrangement }

pub live book = @job.book
pub live layout = Layout(@dataset, @arrangement, @job.caption, @book.room(), @book.may_divide)

pub live sheets =
  compose(@dataset, @layout, @book.room().width, most_pages: @layout.pages_to_draw())

fn after(move: sortable.Move<Int>) -> Arrangement {
  @job.arrangement.moved(move.id, Side.all[move.to.list], move.to.index)
}

pub fn arrange(arrangement: Arrangement) { change(Job { ..@job, arrangement }) }

pub fn set_book(book: Book) { change(Job { ..@job, book }) }

// A run of changes to one of these, as from typing or sliding, is a single step for Undo.
pub type Control = number | title | note | type_size

var last_control: Control? = none

pub fn change(take changed: Job, control: Control? = none) {
  if changed == @job { return }
  before = replace(edit @job, changed)
  if control is none or control != @last_control { @history.record(before) }
  @last_control = control
  save()
}

// Ends a run of changes, so that the next is a step of its own.
pub fn settle() { @last_control = none }

pub fn step_back() {
  settle()
  if @history.undo(edit @job) { save() }
}

pub fn step_forward() {
  settle()
  if @history.redo(edit @job) { save() }
}

fn save() { @saved.set(SavedJob.of(@job)) }

fn saved_job() -> Job {
  @saved.value.job() else panic("only a sound job is read from storage")
}

// A job that was saved, but whose table or outlines are now refused.
pub fn unread_job() -> SavedJob? {
  if not @saved.is_unreadable { return none }
  json.try_decode<SavedJob>(try Storage.get(:local, job_key))
}

// The history is forgotten, or else Undo would erase what was done in the other tab.
fn take_from_other_tab() {
  settle()
  @job = saved_job()
  @history.clear()
}
