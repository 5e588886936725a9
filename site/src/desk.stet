// The job that's on the desk, and the pages that follow from it.
import extra/sortable
import extra/undo
import ./job { Job }
import ./setting/book { Book }
import ./setting/compose { compose }
import ./setting/layout { Layout }
import ./table/arrangement { Arrangement, Side }

pub var job = Job.of_sample(:occupations, Book {})
pub var history = undo.History<Job>.new(max_steps: 100)

// These two are apart so that the text is only read again when it has changed.
live source = @job.source
pub live dataset = @source.read().dataset catch _ { panic("a job's source can be read") }

// The two outlines, as lists to drag levels between. They're in the order of `Side.all`.
live outlines = Side.all.map(side => @job.arrangement.outline(side).list())

pub live board = sortable.board(
  @outlines,
  level => level,
  level => @dataset.levels[level].name,
  on.move: arrange(after(value)),
)

// While a level is being dragged, the pages show what dropping it there would do.
pub live arrangement = if @board.planned is some(move) { after(move) } else { @job.arrangement }

pub live book = @job.book
pub live layout = Layout(@dataset, @arrangement, @job.caption, @book.room())
pub live sheets = compose(@dataset, @layout, @book.room().width)

fn after(move: sortable.Move<Int>) -> Arrangement {
  @job.arrangement.moved(move.id, Side.all[move.to.list], move.to.index)
}

pub fn arrange(arrangement: Arrangement) { change(Job { ..@job, arrangement }) }

pub fn set_book(book: Book) { change(Job { ..@job, book }) }

// A run of changes to one of these, as from typing or sliding, is a single step for Undo.
pub type Control = number | title | note | type_size

var last_control: Control? = none

pub fn change(take changed: Job, control: Control? = none) {
  if changed == @job { return }
  before = replace(edit @job, changed)
  if control is none or control != @last_control { @history.record(before) }
  @last_control = control
}

// Ends a run of changes, so that the next is a step of its own.
pub fn settle() { @last_control = none }

pub fn step_back() {
  settle()
  @history.undo(edit @job)
}

pub fn step_forward() {
  settle()
  @history.redo(edit @job)
}
