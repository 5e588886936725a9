// Everything that's printed on one page, and where. Positions are from the top left corner of the
// type area.
import ../table/arrangement { Side }
import ../table/figure { Figure }
import ../table/spans { Span }
import ./metrics { Style, width_of }

pub type Anchor = start | middle | end

// One line of type. `y` is its baseline, and `anchor` says which part of it is at `x`.
pub data Words { x: Int, y: Int, text: Text, style: Style = :roman, anchor: Anchor = :start }

pub fn Words.width(self) -> Size { width_of(@text, @style) }

pub fn Words.left(self) -> Int {
  match @anchor {
    :start => @x
    :middle => @x - @width() / 2
    :end => @x - @width()
  }
}

pub fn Words.right(self) -> Int { @left() + @width() }

pub data Area { left: Int, top: Int, right: Int, bottom: Int }

pub table Weight | thickness: Int {
  heavy          | 85
  light          | 50
  hair           | 35
}

pub data Rule { left: Int, right: Int, y: Int, weight: Weight }

// `span` is all of its rows or columns in the whole table, in any part and on any page. `area` is
// where the heading itself is, and `reach` also takes in what's under it there.
pub data Heading {
  side: Side,
  // This is none for the dataset's own heading, which isn't a level's.
  depth: Size?,
  span: Span,
  words: List<Words>,
  area: Area,
  reach: Area,
}

// One of the dataset's values, with its comma at `x` and its baseline at `y`.
pub data Value { key fact: Int, figure: Figure, x: Int, y: Int, cell: Area }

pub data Sheet {
  key folio: Int,
  // The caption, the head of the stub and the note.
  words: List<Words> = [],
  rules: List<Rule> = [],
  headings: List<Heading> = [],
  values: List<Value> = [],
  // How far the table reaches, which is past the type area if it doesn't fit.
  right: Int,
  bottom: Int = 0,
}
