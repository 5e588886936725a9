// The ways to put a table on the desk. Undo brings back the one that was there.
import icons { Icon }
import widgets/menus
import ../desk
import ../editing { Edit }
import ../files/samples { Sample }
import ../files/source { Source }
import ../job { Job }
import ../saved_job { SavedJob }
import ../setting/layout { Caption }
import ./data_dialog { DataDialog }

// A correction has the job that it began with, since another tab may put a different one on the
// desk.
type Errand = new_table | correction(Job) | repair(SavedJob)

fn being_corrected(began: Job) -> Job {
  if desk.job.has_data_of(began) { desk.job } else { began }
}

fn Errand.start(self) -> Source? {
  match self {
    :new_table => none
    :correction(began) => being_corrected(began).source
    :repair(saved) => saved.source
  }
}

fn Errand.warning(self) -> Text? {
  match self {
    :correction(began) if not desk.job.has_data_of(began) => "Another tab has changed the table since you opened this. Setting this one replaces that, and Undo brings it back."
    :repair(_) =>
      "The table that was saved here can't be set as it was. Mend it now, or go on without it."
    else => none
  }
}

fn Errand.job_for(self, accepted: Edit) -> Job {
  match self {
    :new_table => Job(accepted.source, Caption { number: "Table 1" }, desk.book)
    :correction(began) => accepted.applied_to(being_corrected(began))
    :repair(saved) => saved.mended(accepted)
  }
}

pub view TableMenu() {
  var errand = desk.unread_job().map(saved => Errand.repair(saved))

  fn accept(accepted: Edit) {
    finished = @errand.take() else return
    job = finished.job_for(accepted) catch _ {
      panic("the dialog accepts only a text that it has read")
    }

    desk.change(job)
  }

  <menus.Menu aria-label="Table">
    view label() {
      <Icon name={icons.table}/> <span class="wide-only">"Table"</span> <Icon
        name={icons.chevron_down}
        class="wide-only"
      />
    }
    <menus.MenuItem on.click={@errand = :new_table}>"Paste or open a table…"</menus.MenuItem>
    <menus.MenuItem on.click={@errand = :correction(desk.job)}>
      "Edit this table's data…"
    </menus.MenuItem>
    <hr/>
    for sample in Sample.all {
      <menus.MenuItem on.click={desk.change(Job.of_sample(sample, desk.book))}>
        "Sample: {sample.label}"
      </menus.MenuItem>
    }
  </menus.Menu>
  if @errand is some(errand) {
    <DataDialog
      start={errand.start()}
      warning={errand.warning()}
      on.accept={accept(value)}
      on.close={@errand = none}
    />
  }
}
