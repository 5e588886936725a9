import ../table/arrangement { arranged }
import ../table/grid { dataset_of }

fn laid_out(caption: Caption, width: Size, height: Size) -> Layout {
  dataset = dataset_of(["N a x 1", "N b x 2", "S a x 3", "S b x 4"])
  Layout(dataset, arranged([0, 1], [2]), caption, Extent { width, height })
}

// A line of caption and a line of column headings, each with its clearances, and those of the body.
const surround = 2 * leading + 6 * clearance
const whole = surround + 6 * leading + 550

test "a table takes a second page when it's a hair too long" {
  expect laid_out(Caption {}, 30 * em, whole).pages.size == 1
  layout = laid_out(Caption {}, 30 * em, whole - 1)
  expect layout.pages.map(page => layout.facts_on(page)) == [[0, 1], [2, 3]]
  expect layout.fit == :fits
}

test "the title and the note take room too" {
  titled = Caption { number: "Table 1", title: "Workers" }
  expect laid_out(titled, 30 * em, whole + leading).pages.size == 1
  expect laid_out(titled, 30 * em, whole + leading - 1).pages.size == 2
  noted = Caption { note: "Invented." }
  expect laid_out(noted, 30 * em, whole + clearance + leading).pages.size == 1
  expect laid_out(noted, 30 * em, whole + clearance + leading - 1).pages.size == 2
}

test "a layout says why it can't be printed" {
  least = laid_out(Caption {}, 0, whole).stack.width()
  expect laid_out(Caption {}, least, whole).fit == :fits
  expect laid_out(Caption {}, least - 1, whole).fit == :too_wide(1)
  expect laid_out(Caption {}, 30 * em, surround + 2 * leading).pages.size == 4
  expect laid_out(Caption {}, 30 * em, surround + 2 * leading - 1).fit == :too_shallow
  word = "w".repeat(50)
  expect laid_out(Caption { note: "See {word}" }, 30 * em, 90 * em).fit == :long_word(word)
}

test "the dataset's heading takes a line of the page, and its longest word widens the table" {
  dataset = dataset_of(["N a x 1", "N b x 2", "S a x 3", "S b x 4"], heading: "Hundredweights")
  (arrangement, height) = (arranged([0, 1], [2]), whole + leading + 2 * clearance)
  expect Layout(dataset, arrangement, Caption {}, Extent { width: 30 * em, height }).pages.size == 1
  shallower = Extent { width: 30 * em, height: height - 1 }
  expect Layout(dataset, arrangement, Caption {}, shallower).pages.size == 2
  tightest = Frame(dataset, arrangement, 0)
  expect tightest.least_width == tightest.columns_start + width_of("Hundredweights")
}
