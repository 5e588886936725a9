// The right of the screen: whether the table fits, and its pages.
import icons { Icon }
import ../desk
import ../setting/metrics { em }
import ../tracing
import ./page_proof { PageProof, drawn_width }
import ./readout { Readout }

// Two pages that are any wider than this would be too small to read side by side.
const widest_in_a_spread = 62 * em

pub view Proofs() {
  var is_close_up = false
  live widest = drawn_width(desk.sheets[0], desk.book)
  live undrawn = desk.layout.pages.size - desk.sheets.size
  live is_too_wide = desk.layout.fit is :too_wide(_)
  live is_two_up =
    not @is_close_up and not @is_too_wide and @widest <= widest_in_a_spread and desk.sheets.size > 1

  <section class="proofs" class.unfit={desk.layout.fit != :fits} aria-label="Proofs">
    <header>
      <Verdict/>
      <div class="segmented" role="group" aria-label="Zoom">
        <button aria-pressed={not @is_close_up} on.click={@is_close_up = false}>"Overview"</button>
        <button aria-pressed={@is_close_up} on.click={@is_close_up = true}>"Close up"</button>
      </div>
    </header>
    <HeldBack/>
    <div class="desk" tabindex="0" role="group" aria-label="Pages" on.keydown={press(event)}>
      <div
        class="pages"
        class.two-up={@is_two_up}
        class.close-up={@is_close_up}
        class.too-wide={@is_too_wide}
        style.--widest={@widest}
        style.--paper-width="{desk.book.paper().width}mm"
        style.--paper-height="{desk.book.paper().height}mm"
      >
        for sheet in desk.sheets { <PageProof sheet={sheet} book={desk.book}/> }
      </div>
      if @undrawn > 0 {
        <p class="hint undrawn">
          "{@undrawn.with_noun("more page", "more pages")} will be drawn once the table is narrower."
        </p>
      }
    </div>
    <Readout/>
  </section>
}

// The arrows scroll as usual until a value is being followed.
fn press(event: KeyEvent) {
  match (event.key[..], tracing.followed) {
    ("Enter", _) => tracing.follow_next()
    ("h" | "H", some(_)) if not (event.ctrl or event.meta or event.alt) =>
      tracing.point_at_next_heading()
    ("Escape", some(_)) => tracing.follow(none)
    ("ArrowUp", some(_)) => tracing.step(:up)
    ("ArrowDown", some(_)) => tracing.step(:down)
    ("ArrowLeft", some(_)) => tracing.step(:left)
    ("ArrowRight", some(_)) => tracing.step(:right)
    else => return
  }

  event.prevent_default()
}

// This is beside the pages and not under Labels, since an edit of the data can cause it too.
view HeldBack() {
  if desk.unprinted.is_empty() { return }

  <div class="held-back alert warning" role="alert">
    for at, wording in desk.unprinted key at {
      level = desk.dataset.name_in_controls(wording.level)
      <p>
        "“{wording.label}” isn't printed as “{wording.words}”, since another label in {level} has those words."
      </p>
    }
  </div>
}

view Verdict() {
  (book, layout) = (desk.book, desk.layout)
  needed = book.millimeters(layout.stack.least_width())
  size = "It needs {needed}, and the measure is {book.type_area().width} mm."
  in_parts: Text = if layout.stack.parts.size > 1 {
    ", in {layout.stack.parts.size} parts"
  } else {
    ""
  }

  no_help = if book.may_divide {
    " Dividing won't help, since a column won't fit even alone."
  } else {
    ""
  }

  (verdict, detail) = match layout.fit {
    :fits => ("Fits on {layout.pages.size.with_noun("page", "pages")}{in_parts}", size)
    :too_wide(excess) => ("Too wide by {book.millimeters(excess)}", size + no_help)
    :too_shallow =>
      ("The page is too shallow", "It can't hold even one row with its headings and caption.")
    :long_word(word) => ("The caption is too wide", "There's nowhere to break “{word}”.")
  }

  <div class="verdict" class.fits={layout.fit == :fits} role="status">
    <Icon name={if layout.fit == :fits { icons.circle_check } else { icons.triangle_alert }}/>
    <strong>{verdict}</strong>
    <span>{detail}</span>
  </div>
}
