// The job that's on the desk, and the pages that follow from it.
import ./job { Job }
import ./setting/book { Book }
import ./setting/compose { compose }
import ./setting/layout { Layout }

pub var job = Job.of_sample(:occupations, Book {})

// These two are apart so that the text is only read again when it has changed.
live source = @job.source
pub live dataset = @source.read().dataset catch _ { panic("a job's source can be read") }

pub live book = @job.book
pub live layout = Layout(@dataset, @job.arrangement, @job.caption, @book.room())
pub live sheets = compose(@dataset, @layout, @book.room().width)
