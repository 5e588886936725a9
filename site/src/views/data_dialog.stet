// Takes in a table, and shows how it will be read before anything on the desk is replaced.
import icons { Icon }
import router
import uploads
import extra/code_view { CodeField, Mark }
import widgets/dialog
import ../editing { Edit, TypedName, Version }
import ../files/cells { Separator }
import ../files/guess { guess_source }
import ../files/older_saves
import ../files/source { Problem, Shape, Source, most_levels }
import ../files/warnings { notice_of_moves, warnings_for }
import ../table/dataset { Dataset }
import ../table/figure { DecimalMark, FourDigits }

const largest_file = 1_000_000
const discard_question = "Discard what you've entered here?"

const example = "Region;Year;Men;Women\nNorth;1900;12,5;9,75\nNorth;1910;14,25;11"

type Reading = blank | refused(Problem) | read(dataset: Dataset, warnings: List<Text>)

pub view DataDialog(start: Source?, warning: Text?, on.accept: Edit, on.close) {
  var text: Text = start?.text else ""
  var typed_names = List<TypedName>()
  var four_digits: FourDigits = start?.four_digits else :spaced

  // For a new text, these follow the guess until the person chooses otherwise. For one that's being
  // corrected they stay as they were, so that a slip in one cell can't change how the rest are
  // read.
  var separator: Separator? = start.map(it => older_saves.separator_of(it))
  var shape: Shape? = start?.shape
  var mark: DecimalMark? = start?.mark
  var file_notice = ""

  live title = if start is none { "A new table" } else { "This table's data" }
  live guess = guess_source(@text, chosen_shape: @shape, chosen_separator: @separator)
  live as_entered = Source {
    text: @text,
    separator: @separator else @guess.separator,
    shape: @shape else @guess.shape,
    mark: @mark else @guess.mark,
    four_digits: @four_digits,
  }

  live before = start.map(it => Version(it))
  live pending = Edit(@before, @as_entered, @typed_names)
  live source = @pending.source
  live reading = reading_of(@source)

  task guard_changes {
    run while @pending.has_changes

    await router.ask_before_leaving(discard_question)
  }

  // Escape is easily pressed by habit, and Undo can't bring back what was never set.
  action dismiss() {
    skip if running

    may_close = not @pending.has_changes
      or await dialog.confirm(discard_question, accept: "Discard", decline: "Keep editing")
    if may_close { await on.close() }
  }

  // The shape and the mark were those of other cells.
  fn part_by(chosen: Separator?) {
    reshape(none)
    (@separator, @mark) = (chosen, none)
  }

  fn reshape(chosen: Shape?) {
    @shape = chosen

    // A new table's names were for a reading that was wrong. In an edit they go with their levels.
    if start is none { @typed_names = [] }
  }

  fn rename(level: Size, name: Str) { @typed_names = @pending.names_with(level, name) }

  action open_file(file: File) {
    restart if running

    if Files.size(file) > largest_file {
      @file_notice = "That file is over a megabyte, which is too much for one table."
    } else if await Files.read_text(file) is some(contents) {
      (@text, @file_notice) = (contents, "")
      part_by(none)
    } else {
      @file_notice =
        "That isn't UTF-8 text. Save it as “CSV UTF-8”, or copy its cells and paste them."
    }
  }

  <dialog.AlertDialog class="data" aria-label={@title} on.close={dismiss()}>
    <h2>{@title}</h2>
    if warning is some(words) { <p class="alert warning" role="alert">{words}</p> }
    <div class="halves">
      <uploads.DropZone class="stack" on.files={if value.first() is some(file) { open_file(file) }}>
        <p class="hint">
          "Paste cells from a spreadsheet, or drop a CSV file here. Headings go along the top and labels down the left. A blank label repeats the one before it. Escape and then Tab leaves the field."
        </p>
        <CodeField
          aria-label="The table's text"
          autofocus
          indent="\t"
          placeholder={example}
          value={edit @text}
          marks={marks_for(@reading, @text)}
          on.input={@file_notice = ""}
          on.keydown.escape={event.prevent_default()}
        />
        <div class="row">
          <uploads.FileButton
            accept=".csv,.tsv,.txt"
            multiple={false}
            on.files={if value.first() is some(file) { open_file(file) }}
          >
            <Icon name={icons.folder_open}/>
            "Open a file"
          </uploads.FileButton>
        </div>
        if not @file_notice.is_empty() { <p class="alert danger" role="alert">{@file_notice}</p> }
      </uploads.DropZone>
      <div class="stack">
        <label>
          "The cells are parted by a"
          <select value={older_saves.separator_of(@source)} on.change={part_by(value)}>
            for choice in Separator.all { <option value={choice.name}>{choice.name}</option> }
          </select>
        </label>
        <ShapeFields shape={@source.shape} on.set={reshape(value)}/>
        <label>
          "The text writes decimals with a"
          <select value={@source.mark} on.change={@mark = value}>
            <option value="comma">"comma, so 1.234,5 is set as 1 234,5"</option>
            <option value="point">"point, so 1,234.5 is set as 1 234,5"</option>
          </select>
        </label>
        <label>
          "Numbers of four digits are"
          <select value={edit @four_digits}>
            <option value="spaced">"spaced, so 1914 is set as 1 914"</option>
            <option value="as_typed">"as typed, so 1914 stays 1914"</option>
          </select>
        </label>
        match @reading {
          :blank => <p class="hint">"The levels will be listed here."</p>
          :refused(problem) => <p class="alert danger" role="alert">{problem.message()}</p>
          :read(dataset, warnings) => {
            <Levels dataset={dataset} names={@source.names} on.rename={rename(value.0, value.1)}/>
            if notice_of_moves(@pending.moves, dataset) is some(words) {
              <p class="alert warning" role="status">{words}</p>
            }
            for words in warnings { <p class="alert warning" role="status">{words}</p> }
          }
        }
      </div>
    </div>
    <footer>
      <button on.click={on.close()}>"Cancel"</button>
      <button class="primary" disabled={@reading is not :read(_, _)} on.click={on.accept(@pending)}>
        "Set this table"
      </button>
    </footer>
  </dialog.AlertDialog>
}

fn reading_of(source: Source) -> Reading {
  if source.text.is_blank() { return :blank }
  dataset = source.read().dataset catch problem { return :refused(problem) }
  :read(dataset, warnings_for(source, dataset))
}

fn marks_for(reading: Reading, text: Str) -> List<Mark> {
  :refused(problem) = reading else return []
  line = problem.line() else return []
  words = text.lines().get(line - 1) else return []
  [Mark { line, start: 0, end: words.size }]
}

view ShapeFields(shape: Shape, on.set: Shape) {
  <div class="pairs">
    <label>
      "Rows of headings"
      <select value={shape.heading_rows} on.change={on.set(Shape { ..shape, heading_rows: value })}>
        for count in 1..=most_levels { <option value="{count}">"{count}"</option> }
      </select>
    </label>
    <label>
      "Columns of labels"
      <select
        value={shape.label_columns}
        on.change={on.set(Shape { ..shape, label_columns: value })}
      >
        for count in 0..=most_levels { <option value="{count}">"{count}"</option> }
      </select>
    </label>
  </div>
}

view Levels(dataset: Dataset, names: [Text], on.rename: (Size, Text)) {
  <p class="found" role="status">
    <strong>
      "{dataset.facts.size.with_noun("value", "values")} in {dataset.levels.size.with_noun("level", "levels")}."
    </strong>
    " The first is {dataset.facts[0].figure.text()}, for {dataset.labels_of(0).join(", ")}."
  </p>
  <div class="found-levels">
    for at, level in dataset.levels key at {
      <input
        aria-label="Name of level {at + 1}"
        placeholder={dataset.name_in_controls(at)}
        value={names.get(at) else ""}
        on.input={on.rename((at, value))}
      />
      <small>{level.labels.first_items(12).join(", ")}</small>
    }
  </div>
}
