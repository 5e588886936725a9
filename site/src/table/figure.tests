// Shows where a figure is cut with a bar, and its thin spaces as underscores.
fn shown(received: Str, mark: DecimalMark, four_digits: FourDigits = :spaced) -> Text {
  figure = Figure.read(received, mark, four_digits)
  "{figure.left}|{figure.right}".replace(thin_space, "_")
}

test "a figure is cut at its decimal comma" {
  expect shown("12,5", :comma) == "12|,5"
  expect shown("12.50", :point) == "12|,50"
  expect shown("7", :comma) == "7|"
  expect shown(".05", :point) == "|,05"
  expect shown("-0.250", :point) == "−0|,250"
}

test "thousands are set with thin spaces, however they came" {
  expect shown("1234567,8", :comma) == "1_234_567|,8"
  expect shown("1.234.567,8", :comma) == "1_234_567|,8"
  expect shown("1,234.5", :point) == "1_234|,5"
  expect shown("12 345", :comma) == "12_345|"
  expect shown("1'234.5", :point) == "1_234|,5"
}

test "four digits can be left as typed, but keep a space if they came with anything between them" {
  expect shown("1914-1918", :comma, :as_typed) == "1914|-1918"
  expect shown("-1234.5 (12345)", :point, :as_typed) == "−1234|,5 (12_345)"
  expect shown("7 500; 7.500; 7'500", :comma, :as_typed) == "7_500|; 7_500; 7_500"
}

test "a sign that can't be a thousands separator is left as it came" {
  expect shown("12.5", :comma) == "12|.5"
  expect shown("0.125", :comma) == "0|.125"
  expect shown("1234.567", :comma) == "1234|.567"
  expect shown("1.2345", :comma) == "1|.2345"
}

test "marks and brackets hang outside the number" {
  expect shown("12.5*", :point) == "12|,5*"
  expect shown("(40)", :comma) == "(40|)"
  expect shown("<0.1", :point) == "<0|,1"
  expect shown("c.5", :point) == "c.5|"
  expect shown("..", :point) == "..|"
}

test "the point of an abbreviation isn't a decimal mark, in any alphabet" {
  expect shown("ок.1900", :point) == "ок.1_900|"
  expect shown("12 kč.5", :point) == "12| kč.5" and numbers_in("(ок.5)") == ["5"]
  expect shown("≈.5", :point) == "≈|,5" and shown("€.50", :point) == "€|,50"
}

test "every number in a cell gets a comma, and the first one lines up" {
  expect shown("1.5 (0.25)", :point) == "1|,5 (0,25)"
  expect shown("1,200.5-1,300.5", :point) == "1_200|,5-1_300,5"
  expect shown("1,234 (0,021)", :comma) == "1|,234 (0,021)"
  expect shown("1.234 (5.678)", :comma) == "1_234| (5_678)"
  expect shown("-.5 [.1, .9]", :point) == "−|,5 [,1, ,9]"
}

test "a hyphen by itself isn't made a minus" {
  expect shown("-", :comma) == "-|" and shown("--", :comma) == "--|"
}

test "a hyphen before a number is a minus after a bracket or a space" {
  expect shown("(-1.96)", :point) == "(−1|,96)"
  expect shown("0.5 [-1.2, -0.3]", :point) == "0|,5 [−1,2, −0,3]"
}

test "any other hyphen stays, unless it opens the cell and something follows the units" {
  expect shown("1.5-2.5", :point) == "1|,5-2,5" and shown("1 - 2", :point) == "1| - 2"
  expect shown("<-1", :point) == "<-1|" and shown("5 (-)", :point) == "5| (-)"
  expect shown("-(0.5)", :point) == "−(0|,5)" and shown("- 0.5", :point) == "− 0|,5"
  expect shown("-$5.5", :point) == "−$5|,5" and shown("-$5", :point) == "-$5|"
}

// What may come before a hyphen, and whether that makes it a sign even in the middle of a cell.
table Lead | text: Str  | makes_sign: Bool {
  nothing  | ""         | false
  round    | "("        | true
  square   | " ["       | true
  curly    | "\{"       | true
  space    | ", "       | true
  fixed    | "\u{a0}"   | true
  thin     | "\u{2009}" | true
  comma    | ","        | true
  listed   | ";"        | true
  closing  | ")"        | false
  letter   | " é"       | false
  star     | "*"        | false
  feet     | "'"        | false
}

table Digits | text: Str {
  whole      | "7"
  thousands  | "1234"
  fraction   | "0.25"
  bare       | ".5"
}

test "a hyphen before any number in a cell is a minus just where it's a sign" (
  numbers: List<(Lead, Digits)>,
  mark: DecimalMark,
) {
  cell = numbers.map(((lead, number)) => "{lead.text}-{number.text.replace(".", mark.sign)}")
  signs = Figure.read(cell.join(""), mark).text().char_list().filter(it => it is '-' | '−')
  expect signs == List.filled_by(numbers.size, at => {
    lead = numbers[at].0
    if lead.makes_sign or (at == 0 and lead == :nothing) { '−' } else { '-' }
  })
}

table Gap | text: Str {
  plain   | " "
  fixed   | "\u{a0}"
  figure  | "\u{2007}"
  thin    | "\u{2009}"
  narrow  | "\u{202f}"
  wide    | "\u{3000}"
}

table Bracket | text: Str {
  round       | "("
  square      | "["
  curly       | "\{"
}

test "a nil before a space and a bracket leaves the rest of its cell to be set as it would be alone" (
  gap: Gap,
  bracket: Bracket,
  numbers: List<(Lead, Digits)>,
  mark: DecimalMark,
) {
  rest = bracket.text + numbers.map(((lead, number)) => "{number.text}{lead.text}-").join("")
  expect shown("-{gap.text}{rest}", mark) == "-" + shown(gap.text + rest, mark)
}

test "a number too long for a computer's arithmetic keeps every digit" {
  expect shown("9007199254740993.00000000000000000010", :point)
    == "9_007_199_254_740_993|,00000000000000000010"
}

test "the comma lands between the same digits as the author's mark" (
  units: u64,
  decimals: u32,
  mark: DecimalMark,
) {
  figure = Figure.read("{units}{mark.sign}{decimals}", mark)
  expect figure.left.replace(thin_space, "") == "{units}"
  expect figure.right == ",{decimals}"
}

// What an author may put between thousands. `other` is whichever sign isn't the decimal mark.
table Grouping | sign: Str? {
  ungrouped    | ""
  other        | none
  space        | " "
  fixed        | "\u{a0}"
  thin         | "\u{2009}"
  narrow       | "\u{202f}"
  swiss        | "'"
  curly        | "’"
}

// What may stand before a number, and whether a hyphen after it is set as a minus.
table Link | text: Str | makes_sign: Bool {
  bracket  | " ("      | true
  interval | "["       | true
  listed   | ", "      | true
  starred  | "** "     | true
  error    | " ± "     | true
  range    | "–"       | false
  ratio    | "/"       | false
  money    | " €"      | false
}

table Sign | written: Str {
  plain    | ""
  plus     | "+"
  hyphen   | "-"
  minus    | "−"
}

type Digit = Int where 0 <= it <= 9
type Leading = Int where 0 <= it <= 999

data Drawn {
  link: Link,
  sign: Sign,
  first: Leading,
  thousands: List<Leading>,
  grouping: Grouping,
  decimals: List<Digit>,
  omits_zero: Bool,
}

fn Drawn.units(self, separator: Str) -> Text {
  if @first == 0 {
    return if @omits_zero and not @decimals.is_empty() { "" } else { "0" }
  }

  "{@first}" + @thousands.map(it => separator + it.zero_pad(3)).join("")
}

fn Drawn.fraction(self, mark: Str) -> Text {
  if @decimals.is_empty() { "" } else { mark + @decimals.map(it => "{it}").join("") }
}

test "every number in a cell keeps its sign, its units and its decimals" (
  numbers: List<Drawn>,
  opens_with_link: Bool,
  mark: DecimalMark,
  four_digits: FourDigits,
) {
  var cell = "", expected = ""
  for at, number in numbers {
    is_linked = at > 0 or opens_with_link
    link = if is_linked { number.link.text } else { "" }
    units = number.units(number.grouping.sign else mark.thousands_sign)
    cell.add(link + number.sign.written + units + number.fraction(mark.sign))

    is_minus = number.sign == :hyphen and (number.link.makes_sign or not is_linked)
    sign = if is_minus { "−" } else { number.sign.written }
    is_left_closed = four_digits == :as_typed and units.size == 4
    expected.add(
      link
        + sign
        + number.units(if is_left_closed { "" } else { "_" })
        + (if at == 0 { "|" } else { "" })
    )
    expected.add(number.fraction(","))
  }

  if not numbers.is_empty() { expect shown(cell, mark, four_digits) == expected }
}

test "any text can be a figure" (received: Text, mark: DecimalMark) {
  expect Figure.read(received, mark).text().is_empty() == received.is_empty()
}

test "a date, or an interval with no space, isn't given half a conversion" {
  expect shown("12.03.1901", :point) == "12|.03.1901"
  expect shown("[0.12,0.34]", :point) == "[0|.12,0.34]"
  expect shown("1.234.567", :point) == "1|.234.567"
  expect shown("1,234,56", :point) == "1,234|,56"
}

table Joint | sign: Str {
  point     | "."
  comma     | ","
  dots      | "..."
}

table Run | digits: Str {
  zero    | "0"
  two     | "12"
  three   | "345"
  four    | "1901"
}

pub data Jumble { first: Run, later: List<(Joint, Run)> } where later.size <= 3

pub fn Jumble.text(self) -> Text {
  @first.digits + @later.map(((joint, run)) => joint.sign + run.digits).join("")
}

// All those with up to two joints.
pub fn short_jumbles() -> List<Jumble> {
  links = Joint.all.flat_map(joint => Run.all.map(run => (joint, run)))
  endings: List<List<(Joint, Run)>> =
    [[]] + links.map(it => [it].list()) + links.flat_map(a => links.map(b => [a, b].list()))
  Run.all.flat_map(first => endings.map(later => Jumble { first, later }))
}

// Whether it's thousands in threes, and then at most the mark and some decimals.
pub fn Jumble.is_sound(self, mark: DecimalMark) -> Bool {
  has_decimals = @later.last()?.0.sign == mark.sign
  thousands = @later[..@later.size - (if has_decimals { 1 } else { 0 })]
  (thousands.is_empty() or @first is :two | :three)
    and thousands.all(((joint, run)) => joint.sign == mark.thousands_sign and run == :three)
}

test "digits that are joined by any signs are set as sound numbers if all in the cell are, or else as they came" (
  jumbles: List<Jumble>,
  mark: DecimalMark,
) {
  printed = Figure.read(jumbles.map(it => it.text()).join(" / "), mark).text()
  for at, jumble in jumbles {
    (text, number) = (jumble.text(), printed.split_text(" / ")[at])
    if jumbles.all(it => it.is_sound(mark)) {
      expect number.replace(thin_space, "")
        == text.replace(mark.thousands_sign, "").replace(mark.sign, ",")
    } else {
      expect number == text
    }
  }
}

test "one number that doesn't suit the mark leaves the others in its cell as they came" {
  expect shown("1.234 (0.021)", :comma) == "1.234| (0.021)"
  expect shown("-1'234.5 (-12 345; 2,5)", :point) == "−1'234|.5 (−12 345; 2,5)"
}

test "a fraction that begins with the other mark doesn't suit, but a sign beside a number does" {
  expect not DecimalMark.point.suits_each_number("1.5 (,25)")
  expect [".5", "c.1900", "1, 2.", "..", "1 234,567.5*"].all(
    it => DecimalMark.point.suits_each_number(it)
  )
}

test "a number that's run on after a comma or a row of dots leaves its cell as typed, with either mark" (
  numbers: List<Drawn>,
  sign: Sign,
  last: Digits,
  mark: DecimalMark,
) {
  earlier = numbers.map(it => it.link.text + it.units(",") + it.fraction(mark.sign)).join("")
  number = last.text.replace(".", mark.sign)
  (typed, printed) = if sign == :plain {
    dots = each("..", "....")
    ("{dots}7", "{dots}7")
  } else {
    (",{sign.written}", ",{if sign == :hyphen { minus } else { sign.written }}")
  }

  cell = earlier + typed + number
  expect not mark.suits_each_number(cell)
  expect Figure.read(cell, mark).text() == earlier + printed + number
}

test "a dash or a plus-or-minus is a sign too, but not if there's no number after it" {
  expect shown("[–0.5,–0.2]", :point) == "[–0|.5,–0.2]" and shown("1.5,±.2", :point) == "1|.5,±.2"
  expect shown("1.500,-", :comma) == "1_500|,-" and shown("1.5,- 2.5 ..", :point) == "1|,5,- 2,5 .."
}
