// Puts the labels of one level in order, and rewords them for print.
import extra/sortable { Sortable }
import ../desk
import ../table/rewording { words_for }

pub view LabelSettings() {
  var chosen = 0

  // Another table may have fewer levels.
  live level = min(@chosen, desk.dataset.levels.size - 1)
  live labels = desk.as_sent.levels[@level].labels

  fn reorder(move: sortable.Move<Text>) {
    var order = copy @labels
    move.apply(edit order, label => label)
    desk.change(desk.job.with_order(@level, order))
  }

  <div class="stack">
    <label>
      "Level"
      <select value={@level} on.change={@chosen = value}>
        for at in 0..desk.dataset.levels.size {
          <option value="{at}">{desk.dataset.name_in_controls(at)}</option>
        }
      </select>
    </label>
    <p class="hint">
      "Drag a label to change where it's printed. Its values go with it. Type beside it to print it in other words."
    </p>
    <Sortable
      class="labels"
      key={@level}
      items={@labels}
      id={label => label}
      name={label => label}
      label="Labels"
      on.move={reorder(value)}
    >
      view row(label) {
        <span class="label">{label}</span>
        <input
          aria-label="Print as, for {label}"
          placeholder="Print as"
          aria-invalid={words_for(desk.unprinted, @level, label) is not none}
          value={words_for(desk.wordings, @level, label) else ""}
          on.change={desk.change(desk.job.printing_as(@level, label, value))}
        />
      }
    </Sortable>
  </div>
}
