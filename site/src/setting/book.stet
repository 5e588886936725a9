// The book's page, and the room that it gives a table.
import json { Json }

pub type PaperSize = Int where 100 <= it <= 500, "Choose from 100 to 500 mm."
pub type Margin = Int where 5 <= it <= 40, "Choose from 5 to 40 mm."
pub type HalfPoints = Int where 12 <= it <= 24

pub table Format | label: Str     | width: PaperSize | height: PaperSize | margin: Margin {
  b_format       | "Paperback"    | 129              | 198               | 15
  demy           | "Demy octavo"  | 138              | 216               | 16
  a5             | "A5"           | 148              | 210               | 17
  us_trade       | "6 × 9 inches" | 152              | 229               | 18
  royal          | "Royal octavo" | 156              | 234               | 18
  crown_quarto   | "Crown quarto" | 189              | 246               | 22
  a4             | "A4"           | 210              | 297               | 25
}

// Sizes are in millimeters. A table that `is_turned` is read with the book on its side, and one
// that's too wide is divided into parts if the book `may_divide` it.
pub data Book is Json {
  width: PaperSize = 156,
  height: PaperSize = 234,
  side_margin: Margin = 18,
  end_margin: Margin = 22,
  type_size: HalfPoints = 18,
  is_turned: Bool = false,
  may_divide: Bool = false,
}

pub fn Book.in_format(self, format: Format) -> Book {
  Book { ..self, width: format.width, height: format.height, side_margin: format.margin }
}

pub fn Book.format(self) -> Format? {
  Format.all.first_where(format => format.width == @width and format.height == @height)
}

pub data Extent { width: Size, height: Size }

// The paper in millimeters, the way up that the table is read.
pub fn Book.paper(self) -> Extent { @as_read(@width, @height) }

// The same for the part inside the margins. Its width is the measure.
pub fn Book.type_area(self) -> Extent {
  @as_read(@width - 2 * @side_margin, @height - 2 * @end_margin)
}

fn Book.as_read(self, width: Size, height: Size) -> Extent {
  if @is_turned { Extent { width: height, height: width } } else { Extent { width, height } }
}

// An inch is 254 tenths of a millimeter, and an em of one half point goes into it 144 times.
const tenths_in_an_inch = 254
const thousandths_in_an_inch = 144_000

// Turns millimeters into thousandths of an em. It rounds down, so room is never overstated.
pub fn Book.in_ems(self, extent: Extent) -> Extent {
  scale = 10 * thousandths_in_an_inch
  divisor = tenths_in_an_inch * @type_size
  Extent { width: extent.width * scale / divisor, height: extent.height * scale / divisor }
}

pub fn Book.room(self) -> Extent { @in_ems(@type_area()) }

// Shows thousandths of an em in millimeters. It rounds up, so a hair too much isn't shown as 0,0.
pub fn Book.millimeters(self, length: Size) -> Text {
  tenths = (length * tenths_in_an_inch * @type_size).ceil_div(thousandths_in_an_inch)
  "{tenths / 10},{tenths % 10} mm"
}

pub fn points(size: HalfPoints) -> Text {
  if size % 2 == 0 { "{size / 2} pt" } else { "{size / 2},5 pt" }
}
