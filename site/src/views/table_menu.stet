// The ways to put a table on the desk. Undo brings back the one that was there.
import icons { Icon }
import widgets/menus
import ../desk
import ../files/samples { Sample }
import ../files/source { Source }
import ../job { Job }
import ../setting/layout { Caption }
import ./data_dialog { DataDialog }

// A correction has the job that it began with, since another tab may put a different one on the desk.
type Errand = new_table | correction(Job)

fn Errand.is_overtaken(self) -> Bool {
  self is :correction(began) and not desk.job.has_data_of(began)
}

// The job whose data is being edited.
fn Errand.job(self) -> Job? {
  :correction(began) = self else return none
  if @is_overtaken() { began } else { desk.job }
}

fn Errand.job_for(self, source: Source) -> Job {
  job = @job() else return Job(source, Caption { number: "Table 1" }, desk.book)
  job.corrected(source)
}

pub view TableMenu() {
  var errand: Errand? = none

  fn accept(source: Source) {
    finished = @errand.take() else return
    job = finished.job_for(source) catch _ {
      panic("the dialog accepts only a text that it has read")
    }

    desk.change(job)
  }

  <menus.Menu aria-label="Table">
    view label() {
      <Icon name={icons.table}/> <span class="wide-only">"Table"</span> <Icon
        name={icons.chevron_down}
        class="wide-only"
      />
    }
    <menus.MenuItem on.click={@errand = :new_table}>"Paste or open a table…"</menus.MenuItem>
    <menus.MenuItem on.click={@errand = :correction(desk.job)}>"Edit this table's data…"</menus.MenuItem>
    <hr/>
    for sample in Sample.all {
      <menus.MenuItem on.click={desk.change(Job.of_sample(sample, desk.book))}>
        "Sample: {sample.label}"
      </menus.MenuItem>
    }
  </menus.Menu>
  if @errand is some(errand) {
    <DataDialog
      start={errand.job()?.source}
      is_overtaken={errand.is_overtaken()}
      on.accept={accept(value)}
      on.close={@errand = none}
    />
  }
}
