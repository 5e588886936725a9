// The suggested arrangements, each of which is taken with one click.
import worker
import ../desk
import ../job { Job }
import ../setting/book { Book }
import ../setting/suggestions { Puzzle, Suggestion, Trial, suggest }

data Answer { puzzle: Puzzle, suggestions: List<Suggestion> }

pub view Advice() {
  var answer: Answer? = none
  live puzzle = Puzzle {
    dataset: desk.dataset,
    arrangement: desk.job.arrangement,
    caption: desk.job.caption,
    room: desk.book.room(),
    may_divide: desk.book.may_divide,
  }

  // A large table takes a while to try every way, so that's done off the page's thread if it can
  // be.
  task search {
    restart on @puzzle

    asked = @puzzle
    suggestions = (await worker.run(() => suggest(asked))) else suggest(asked)
    @answer = Answer { puzzle: asked, suggestions }
  }

  <section class="advice" aria-label="Suggestions" tabindex="-1">
    <h2>"Suggestions"</h2>
    if @answer is some(answer) and answer.puzzle == @puzzle {
      for at, suggestion in answer.suggestions key at { <Card suggestion={suggestion}/> }
      if answer.suggestions.all(it => it.trial.pages is none) { <NothingBetter/> }
    } else {
      <p class="hint">"Trying other arrangements…"</p>
    }
  </section>
}

view NothingBetter() {
  <p class="hint">
    match desk.layout.fit {
      :fits => "No arrangement was found that's shorter, or much narrower."
      :long_word(_) => "No arrangement will help. Put a space in the caption's long word."
      else => "No arrangement was found that fits. Try smaller type, or a larger or turned page."
    }
  </p>
}

view Card(suggestion: Suggestion) {
  trial = suggestion.trial
  measure = desk.book.room().width
  outcome = if trial.pages is some(pages) { pages.with_noun("page", "pages") } else { "won't fit" }
  parts: Text = if trial.parts > 1 { " · {trial.parts} parts" } else { "" }

  <button class="plain suggestion" class.unfit={trial.pages is none} on.click={take_up(trial)}>
    <span class="title">
      <strong>{suggestion.merit.label}</strong>
      " "
      <span class="outcome">"{desk.book.millimeters(trial.least_width)} · {outcome}{parts}"</span>
    </span>
    " "
    <span class="plan"><b class="of-rows">"Rows"</b>" {names(trial.arrangement.rows)}"</span>
    " "
    <span class="plan">
      <b class="of-columns">"Columns"</b>" {names(trial.arrangement.columns)}"
    </span>
    <span class="gauge">
      <span style.width="{min(trial.least_width * 100 / measure, 100)}%"></span>
    </span>
  </button>
}

fn take_up(trial: Trial) {
  book = Book { ..desk.book, may_divide: trial.may_divide }
  desk.change(Job { ..desk.job, arrangement: trial.arrangement, book })
}

fn names(levels: [Int]) -> Text {
  if levels.is_empty() { return "none" }
  levels.map(level => desk.dataset.name_in_controls(level)).join(" › ")
}
