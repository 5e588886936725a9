// A value is never turned into a number. It stays the text that the author sent, so there's no
// arithmetic that could round it, and 12,50 keeps its last zero.

// How the author's file writes decimals. The book always has a comma.
pub table DecimalMark | sign: Str | thousands_sign: Str {
  comma               | ","       | "."
  point               | "."       | ","
}

// A value as it's printed, cut in two where its column lines up. That's just before the comma, or
// else after the units, so that a footnote's mark hangs to the right.
pub data Figure { left: Text, right: Text }

pub const thin_space = "\u{202f}"
pub const minus = "−"

const spaces: List<Text> = [" ", "\u{a0}", "\u{2009}", thin_space, "'", "’"]

pub spec fn digits(text: [u8]) -> [u8] { text.filter(byte => byte.is_digit()) }

pub fn Figure.read(received: Str, mark: DecimalMark) -> Figure {
  // Every digit is printed, in its order, and none is added.
  claim digits(result.left) + digits(result.right) == digits(received)

  start = number_start(received, mark) else return Figure { left: received, right: "" }
  end = units_end(received, start, mark)
  left = with_minus(received[..start]) + in_thousands(received[start..end])
  prove received.bytes
    == received.bytes[..start] + received.bytes[start..end] + received.bytes[end..]
  Figure { left, right: with_comma(received[end..], mark) }
}

pub fn Figure.text(self) -> Text { @left + @right }

// Where the first number begins, which for ".5" is at its mark.
fn number_start(text: Str, mark: DecimalMark) -> Size? {
  at = try text.bytes.find_where(byte => byte.is_digit())
  before = text[..at]
  is_bare_fraction = before.ends_with(mark.sign) and not ends_in_letter(before[..at - 1])
  if is_bare_fraction { at - 1 } else { at }
}

// The point in "c.5" ends an abbreviation.
fn ends_in_letter(text: Str) -> Bool { text.bytes.last() is some('a'..='z' | 'A'..='Z') }

// Where the whole part of a number ends, with any groups of thousands that it's written in.
fn units_end(text: Str, start: Size, mark: DecimalMark) -> Size {
  var end = start + digit_run(text[start..])
  if end == start or end - start > 3 or text[start] == '0' { return end }
  while thousands_group(text[end..], mark) is some(size) { end += size }
  end
}

// The size of a separator and exactly three digits, if the text begins with those.
fn thousands_group(text: Str, mark: DecimalMark) -> Size? {
  separator = spaces.first_where(space => text.starts_with(space)) else mark.thousands_sign
  rest = try text.strip_prefix(separator)
  if digit_run(rest) == 3 { separator.size + 3 } else { none }
}

fn digit_run(text: Str) -> Size {
  text.bytes.find_where(byte => not byte.is_digit()) else text.size
}

fn with_minus(prefix: Str) -> Text {
  claim digits(result) == digits(prefix)

  if prefix == "-" { minus } else { prefix }
}

fn in_thousands(units: Str) -> Text {
  claim digits(result) == digits(units)

  numerals = units.bytes.filter(byte => byte.is_digit())
  var grouped = ""
  for at, numeral in numerals {
    invariant digits(grouped) == numerals[..at]

    if at > 0 and (numerals.size - at) % 3 == 0 { grouped.add(thin_space) }
    grouped.push(numeral)
  }

  grouped
}

fn with_comma(rest: Str, mark: DecimalMark) -> Text {
  claim digits(result) == digits(rest)

  decimals = rest.strip_prefix(mark.sign) else return rest
  if digit_run(decimals) > 0 { "," + decimals } else { rest }
}
