// The fields for the book's page and the table's caption.
import ../desk { Control }
import ../job { Job }
import ../setting/book { Book, Format, Margin, PaperSize, points }
import ../setting/layout { Caption }

pub view PageSettings() {
  book = desk.book
  area = book.type_area()

  <div class="stack">
    <label>
      "Format"
      <select
        value={book.format()}
        on.change={if value is some(format) { desk.set_book(book.in_format(format)) }}
      >
        if book.format() is none { <option value="">"Custom"</option> }
        for format in Format.all {
          <option value={format.name}>"{format.label}, {format.width} × {format.height} mm"</option>
        }
      </select>
    </label>
    <div class="pairs">
      <PaperField
        label="Page width"
        size={book.width}
        on.set={desk.set_book(Book { ..book, width: value })}
      />
      <PaperField
        label="Page height"
        size={book.height}
        on.set={desk.set_book(Book { ..book, height: value })}
      />
      <MarginField
        label="Side margins"
        size={book.side_margin}
        on.set={desk.set_book(Book { ..book, side_margin: value })}
      />
      <MarginField
        label="Head and foot"
        size={book.end_margin}
        on.set={desk.set_book(Book { ..book, end_margin: value })}
      />
    </div>
    <label>
      <input
        type="checkbox"
        role="switch"
        checked={book.is_turned}
        on.change={desk.set_book(Book { ..book, is_turned: checked })}
      />
      "Turn the page on its side"
    </label>
    <label>
      <input
        type="checkbox"
        role="switch"
        checked={book.may_divide}
        on.change={desk.set_book(Book { ..book, may_divide: checked })}
      />
      "Divide a wide table into parts"
    </label>
    <label>
      <span>"Times at " <b>{points(book.type_size)}</b></span>
      <input
        type="range"
        min="12"
        max="24"
        aria-label="Type size"
        aria-valuetext={points(book.type_size)}
        value={book.type_size}
        on.input={desk.change(
          Job { ..desk.job, book: Book { ..book, type_size: value } },
          control: :type_size,
        )}
        on.change={desk.settle()}
      />
    </label>
    <p class="hint">"That leaves a measure of {area.width} mm, and a depth of {area.height} mm."</p>
  </div>
}

view PaperField(label: Str, size: PaperSize, on.set: PaperSize) {
  <label>
    {label}
    <span class="input">
      <input
        type="number"
        min="100"
        max="500"
        aria-label={label}
        value={size}
        on.change={on.set(value)}
      />
      <span>"mm"</span>
    </span>
  </label>
}

view MarginField(label: Str, size: Margin, on.set: Margin) {
  <label>
    {label}
    <span class="input">
      <input
        type="number"
        min="5"
        max="40"
        aria-label={label}
        value={size}
        on.change={on.set(value)}
      />
      <span>"mm"</span>
    </span>
  </label>
}

pub view CaptionSettings() {
  caption = desk.job.caption

  <div class="stack" on.change={desk.settle()}>
    <label>
      "Number"
      <input
        placeholder="Table 1"
        value={caption.number}
        on.input={recaption(Caption { ..caption, number: value }, :number)}
      />
    </label>
    <label>
      "Title"
      <textarea
        value={caption.title}
        on.input={recaption(Caption { ..caption, title: value }, :title)}
      ></textarea>
    </label>
    <label>
      "Note"
      <textarea
        value={caption.note}
        on.input={recaption(Caption { ..caption, note: value }, :note)}
      ></textarea>
    </label>
    <p class="hint">
      "The number is repeated on every page. The title goes on the first, and the note on the last."
    </p>
  </div>
}

fn recaption(caption: Caption, control: Control) {
  desk.change(Job { ..desk.job, caption }, control: control)
}
