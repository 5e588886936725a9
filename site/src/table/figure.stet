// A value is never turned into a number. It stays the text that the author sent, so there's no
// arithmetic that could round it, and 12,50 keeps its last zero.
import unicode

// How the author's file writes decimals. The book always has a comma.
pub table DecimalMark | sign: Str | thousands_sign: Str {
  comma               | ","       | "."
  point               | "."       | ","
}

// A value as it's printed, cut in two where its column lines up. That's just before the comma, or
// else after the units, so that a footnote's mark hangs to the right.
pub data Figure { left: Text, right: Text }

pub const thin_space = "\u{202f}"
pub const minus = "−"

const spaces: List<Text> = [" ", "\u{a0}", "\u{2009}", thin_space, "'", "’"]

pub spec fn digits(text: [u8]) -> [u8] { text.filter(byte => byte.is_digit()) }

pub fn Figure.read(received: Str, mark: DecimalMark) -> Figure {
  // Every digit is printed, in its order, and none is added.
  claim digits(result.left) + digits(result.right) == digits(received)

  signed = with_minuses(received)
  (units, after) = up_to_units(signed, mark)
  var right = "", rest = after

  // A cell may hold more numbers, as "1.5 (0.25)" does, and each of them gets a comma.
  while not rest.is_empty() {
    invariant digits(units) + digits(right) + digits(rest) == digits(received)

    end = rest.bytes.find_where(byte => byte is not '0'..='9' | ',' | '.') else rest.size
    (next_units, next_rest) = up_to_units(rest[end..], mark)
    right.add(with_comma(rest[..end], mark) + next_units)
    rest = next_rest
  }

  Figure { left: with_opening_minus(units, has_more: not right.is_empty()), right }
}

// Sets a text as far as the units of its first number, and returns that and the rest.
fn up_to_units(text: Str, mark: DecimalMark) -> (Text, Str) {
  claim digits(result.0) + digits(result.1) == digits(text)

  start = number_start(text, mark) else return (text, "")
  end = units_end(text, start, mark)
  prove text.bytes == text.bytes[..start] + text.bytes[start..end] + text.bytes[end..]
  (text[..start] + in_thousands(text[start..end]), text[end..])
}

pub fn Figure.text(self) -> Text { @left + @right }

// The numbers in a cell whose decimal mark isn't known yet. Each has just its digits, commas and
// points, so "(1 234,5)" gives "1234,5".
pub fn numbers_in(cell: Str) -> List<Text> {
  var numbers = List<Text>(), rest = cell
  while rest.bytes.find_where(byte => byte.is_digit()) is some(at) {
    start = if ends_in_bare_mark(rest[..at]) { at - 1 } else { at }

    // Spaces between thousands mean the same with either mark.
    var end = min(units_end(rest, start, :comma), units_end(rest, start, :point))
    while rest.get(end) is some(',' | '.') and digit_run(rest[end + 1..]) > 0 {
      end += 1 + digit_run(rest[end + 1..])
    }

    numbers.push(rest[start..end].bytes.filter(byte => byte is '0'..='9' | ',' | '.').utf8_lossy())
    rest = rest[end..]
  }

  numbers
}

// The marks in ".5" and "(,5)" begin a number, but those in "c.5" and "1...5" don't.
fn ends_in_bare_mark(text: Str) -> Bool {
  before = text.strip_suffix(".") else text.strip_suffix(",") else return false
  not ends_in_letter(before) and not before.ends_with(".")
}

// Whether a number is just units, with any thousands, and then any decimals after this mark.
pub fn DecimalMark.suits(self, number: Str) -> Bool {
  rest = number[units_end(number, 0, self)..]
  decimals = rest.strip_prefix(@sign) else return rest.is_empty()
  digit_run(decimals) == decimals.size
}

// Where the first number begins, which for ".5" is at its mark.
fn number_start(text: Str, mark: DecimalMark) -> Size? {
  at = try text.bytes.find_where(byte => byte.is_digit())
  before = text[..at]
  is_bare_fraction = before.ends_with(mark.sign) and not ends_in_letter(before[..at - 1])
  if is_bare_fraction { at - 1 } else { at }
}

// The point in "c.5" ends an abbreviation.
fn ends_in_letter(text: Str) -> Bool {
  text.chars.next_back() is some(last) and unicode.is_letter(last)
}

// Where the whole part of a number ends, with any groups of thousands that it's written in.
fn units_end(text: Str, start: Size, mark: DecimalMark) -> Size {
  var end = start + digit_run(text[start..])
  if end == start or end - start > 3 or text[start] == '0' { return end }
  while thousands_group(text[end..], mark) is some(size) { end += size }
  end
}

// The size of a separator and exactly three digits, if the text begins with those.
fn thousands_group(text: Str, mark: DecimalMark) -> Size? {
  separator = spaces.first_where(space => text.starts_with(space)) else mark.thousands_sign
  rest = try text.strip_prefix(separator)
  if digit_run(rest) == 3 { separator.size + 3 } else { none }
}

fn digit_run(text: Str) -> Size {
  text.bytes.find_where(byte => not byte.is_digit()) else text.size
}

fn with_minuses(cell: Str) -> Text {
  claim digits(result) == digits(cell)

  var signed = "", rest = cell
  while rest.cut('-') is (before, some(after)) {
    invariant digits(signed) + digits(rest) == digits(cell)

    is_first = signed.is_empty() and before.is_empty()
    is_sign = (is_first or ends_in_opening(before)) and starts_with_number(after)
    signed.add(before)
    signed.add(if is_sign { minus } else { "-" })
    rest = after
  }

  signed + rest
}

// An opening bracket, or a space of any width. After anything else a hyphen joins two things, as in
// "1.5-2.5".
fn ends_in_opening(text: Str) -> Bool {
  last = text.chars.next_back() else return false
  last is '(' | '[' | '{' | ' ' | '\u{a0}' | '\u{2000}'..='\u{200a}' | '\u{202f}' | '\u{3000}'
}

fn starts_with_number(text: Str) -> Bool {
  digit_run(text.strip_prefix(".") else text.strip_prefix(",") else text) > 0
}

// A hyphen that opens a cell may stand apart from its number, as in "-$5.50". It's a sign too if
// the cell goes on past its units. By itself it stands for nil.
fn with_opening_minus(units: Str, has_more: Bool) -> Text {
  claim digits(result) == digits(units)

  unsigned = units.strip_prefix("-") else return units
  if has_more { minus + unsigned } else { units }
}

fn in_thousands(units: Str) -> Text {
  claim digits(result) == digits(units)

  numerals = units.bytes.filter(byte => byte.is_digit())
  var grouped = ""
  for at, numeral in numerals {
    if at > 0 and (numerals.size - at) % 3 == 0 { grouped.add(thin_space) }
    grouped.push(numeral)
  }

  grouped
}

fn with_comma(rest: Str, mark: DecimalMark) -> Text {
  claim digits(result) == digits(rest)

  decimals = rest.strip_prefix(mark.sign) else return rest
  if digit_run(decimals) > 0 { "," + decimals } else { rest }
}
