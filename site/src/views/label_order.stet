// Puts the labels of one level in order.
import extra/sortable { Sortable }
import ../desk

pub view LabelOrder() {
  var chosen = 0

  // Another table may have fewer levels.
  live level = min(@chosen, desk.dataset.levels.size - 1)
  live labels = desk.dataset.levels[@level].labels

  fn reorder(move: sortable.Move<Text>) {
    var order = copy @labels
    move.apply(edit order, label => label)
    desk.change(desk.job.with_order(@level, order))
  }

  <div class="stack">
    <label>
      "Level"
      <select value={@level} on.change={@chosen = value}>
        for at in 0..desk.dataset.levels.size {
          <option value="{at}">{desk.dataset.name_in_controls(at)}</option>
        }
      </select>
    </label>
    <p class="hint">"Drag a label to change where it's printed. Its values go with it."</p>
    <Sortable
      class="labels"
      key={@level}
      items={@labels}
      id={label => label}
      name={label => label}
      label="Labels"
      on.move={reorder(value)}
    >
      view row(label) { <span class="label">{label}</span> }
    </Sortable>
  </div>
}
