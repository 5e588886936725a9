// Draws one page of the book, and the part of the table that runs off it.
import browser
import ../setting/book { Book }
import ../setting/metrics { em, is_measured, thin_space_width, word_space_width }
import ../setting/sheet { Sheet, Value, Words }
import ../table/figure { thin_space }
import ../tracing
import ./highlights { Highlights }

pub view PageProof(sheet: Sheet, book: Book) {
  live paper = book.in_ems(book.paper())
  live room = book.room()
  live left = (@paper.width - @room.width) / 2
  live top = (@paper.height - @room.height) / 2
  live width = drawn_width(sheet, book)
  live height = drawn_size(@paper.height, @room.height, sheet.bottom, beyond: 2 * em)

  <svg
    class="page"
    viewBox="{-@left} {-@top} {@width} {@height}"
    style.--width={@width}
    style.--height={@height}
    font-size={em}
    role="group"
    aria-label="Page {sheet.folio}"
  >
    <rect class="paper" x={-@left} y={-@top} width={@paper.width} height={@paper.height}/>
    <Guides sheet={sheet} book={book}/>
    <Highlights sheet={sheet}/>
    for at, rule in sheet.rules key at {
      <line
        class="rule"
        x1={rule.left}
        x2={rule.right}
        y1={rule.y}
        y2={rule.y}
        stroke-width={rule.weight.thickness}
      />
    }
    <g class="words">
      for at, words in sheet.words key at { <Type words={words}/> }
    </g>
    for at, heading in sheet.headings key at {
      <g
        class="heading of-{heading.side.name}"
        on.pointerenter={tracing.point_at(:heading(heading.side, heading.depth, heading.span))}
        on.pointerleave={tracing.point_at(none)}
      >
        for line, words in heading.words key line { <Type words={words}/> }
      </g>
    }
    <g style.word-spacing="{thin_space_width - word_space_width}px">
      for value in sheet.values { <Figure value={value}/> }
    </g>
    <text class="folio" x={@room.width / 2} y={@room.height + @top / 2} text-anchor="middle">
      "{sheet.folio}"
    </text>
  </svg>
}

pub fn drawn_width(sheet: Sheet, book: Book) -> Int {
  drawn_size(book.in_ems(book.paper()).width, book.room().width, sheet.right, beyond: em)
}

// The paper's size, and whatever more it takes to show a table that runs out of its room. One that
// fits gets no more, since the drawing is scaled to the paper when it's printed.
fn drawn_size(paper: Int, room: Int, reach: Int, beyond: Int) -> Int {
  if reach <= room { paper } else { max(paper, (paper - room) / 2 + reach + beyond) }
}

// The type area, and a wash over whatever is outside it. Neither is printed.
view Guides(sheet: Sheet, book: Book) {
  room = book.room()

  <g class="guides" aria-hidden="true">
    <rect class="type-area" width={room.width} height={room.height}/>
    if sheet.right > room.width {
      excess = sheet.right - room.width
      <rect class="excess" x={room.width} width={excess + em / 2} height={sheet.bottom + em / 2}/>
      <Dimension left={0} right={room.width} label="The measure, {book.type_area().width} mm"/>
      <g class="over">
        <Dimension left={room.width} right={sheet.right} label="+{book.millimeters(excess)}"/>
      </g>
    }
    if sheet.bottom > room.height {
      <rect
        class="excess"
        y={room.height}
        width={max(room.width, sheet.right)}
        height={sheet.bottom - room.height + em / 2}
      />
    }
  </g>
}

view Dimension(left: Int, right: Int, label: Str) {
  <path d="M{left} -1700 v1000 m0 -500 H{right} m0 -500 v1000"/>
  <text x={(left + right) / 2} y="-2100" text-anchor="middle">{label}</text>
}

// A figure is drawn in two halves that meet at its comma. Most cuts of Times have no thin space, so
// it's drawn as a word space, which the parent narrows.
view Figure(value: Value) {
  fact = value.fact

  <g
    class="value"
    role="presentation"
    style.transform="translate({value.x}px, {value.y}px)"
    on.pointerenter={tracing.point_at(:value(fact))}
    on.pointerleave={tracing.point_at(none)}
    on.click={tracing.follow(if tracing.followed == fact { none } else { fact })}
  >
    <Type words={Words { x: 0, y: 0, text: value.figure.left, anchor: :end }} is_figure/>
    <Type words={Words { x: 0, y: 0, text: value.figure.right }} is_figure/>
  </g>
}

// Type is held to the width that the layout gave it, in case the device has no Times.
view Type(words: Words, is_figure: Bool = false) {
  if words.text.is_empty() { return }

  if is_measured(words.text) {
    <Line words={words} is_figure={is_figure} textLength={words.width()}/>
  } else {
    <GuessedType key={(words.text, words.style)} words={words} is_figure={is_figure}/>
  }
}

// A character that Times lacks may be far narrower than the em that it was allowed. So its line is
// only held to its width if it turns out to be wider.
view GuessedType(words: Words, is_figure: Bool) {
  var natural_width = 0.0

  <Line
    words={words}
    is_figure={is_figure}
    textLength={if @natural_width > F64(words.width()) { words.width() } else { none }}
    on.mount={@natural_width = element.get_computed_text_length()}
  />
}

view Line(words: Words, is_figure: Bool, ...text) {
  shown = words.text.replace(thin_space, "\u{a0}")

  <text
    class={words.style.name}
    x={words.x}
    y={words.y}
    text-anchor={words.anchor.name}
    lengthAdjust="spacingAndGlyphs"
    ...
  >
    if is_figure and may_run_backward(shown) {
      for at, run in shown.bytes.chunks_by(byte => byte.is_digit()) key at {
        <tspan class="apart">{run.utf8_lossy()}</tspan>
      }
    } else {
      {shown}
    }
  </text>
}

// Whether a text has a script that's written from right to left, or a code that turns it that way.
fn may_run_backward(text: Str) -> Bool {
  text.char_list().any(
    it => it is '\u{590}'..='\u{8ff}' | '\u{200f}' | '\u{202b}'..='\u{202e}'
      | '\u{2067}'..='\u{2068}' | '\u{fb1d}'..='\u{fefc}' | '\u{10800}'..='\u{10fff}'
      | '\u{1e800}'..='\u{1efff}'
  )
}
