// A value is never turned into a number. It stays the text that the author sent, so there's no
// arithmetic that could round it, and 12,50 keeps its last zero.
import unicode
import ./printing {
  after_point, as_decimals, as_lead, before_point, characters, digits, digits_size, first_point,
  first_start, grouped, grouped_digit, groups_size, has_only_decimals, has_sound_numbers,
  is_after_bare_mark, is_after_letter, is_nil, is_run_on, is_run_on_from, is_suited,
  is_after_opening, keystrokes, left_half, right_half, separator_size, units_size,
}

part proofs/figure

// How the author's file writes decimals. The book always has a comma.
pub table DecimalMark | sign: Str | thousands_sign: Str {
  comma               | ","       | "."
  point               | "."       | ","
}

// Whether units of four digits get a thin space, as a count should and a year shouldn't.
pub type FourDigits = spaced | as_typed

// A value as it's printed, cut in two where its column lines up. That's just before the comma, or
// else after the units, so that a footnote's mark hangs to the right.
pub data Figure { left: Text, right: Text }

pub const thin_space = "\u{202f}"
pub const minus = "−"

// An author often types a dash for a minus.
const signs: List<Text> = ["-", minus, "–", "+", "±"]

const spaces: List<Text> = [" ", "\u{a0}", "\u{2009}", thin_space, "'", "’"]

pub fn Figure.read(received: Str, mark: DecimalMark, four_digits: FourDigits = :spaced) -> Figure {
  // Every digit is printed, in its order, and none is added.
  claim digits(result.left) + digits(result.right) == digits(received)

  // Nor is a sign, a bracket or any other character lost, added or moved past a digit.
  claim characters(result.left) + characters(result.right) == characters(received)

  // A cell that doesn't suit the mark gains and loses nothing at all, but for its minuses.
  claim if not mark.suits_each_number(received) {
    keystrokes(result.left) + keystrokes(result.right) == keystrokes(received)
  }

  // See `numbers_keep_their_size` for what this means for thousands and decimals.
  claim result.left == left_half(received, mark, four_digits)
    and result.right == right_half(received, mark, four_digits)

  // One number with the other mark casts doubt on the rest, as in "1.234 (0.021)".
  is_converted = mark.suits_each_number(received)
  (units, after) = up_to_units(received, mark, four_digits, is_converted, takes_sign: true)
  var right = "", rest = after

  // A cell may hold more numbers, as "1.5 (0.25)" does, and each of them gets a comma.
  while not rest.is_empty() {
    invariant digits(units) + digits(right) + digits(rest) == digits(received)
    invariant characters(units) + characters(right) + characters(rest) == characters(received)
    invariant is_converted
      or keystrokes(units) + keystrokes(right) + keystrokes(rest) == keystrokes(received)
    invariant right.bytes + after_point(rest, mark, four_digits, is_converted)
      == right_half(received, mark, four_digits)
    invariant right.is_empty() == (rest.size == after.size) and rest.size <= after.size

    (next, later) = up_to_next_units(rest, mark, four_digits, is_converted)
    right.add(next)
    rest = later
  }

  Figure { left: with_opening_minus(units, has_more: not right.is_empty()), right }
}

// Sets the decimals that a text begins with, and goes on as far as the units of the next number.
fn up_to_next_units(
  text: Str,
  mark: DecimalMark,
  four_digits: FourDigits,
  is_converted: Bool,
) -> (Text, Str) {
  require not text.is_empty()
  claim not result.0.is_empty() and result.1.size < text.size
  claim digits(result.0) + digits(result.1) == digits(text)
  claim characters(result.0) + characters(result.1) == characters(text)
  claim is_converted or keystrokes(result.0) + keystrokes(result.1) == keystrokes(text)
  claim result.0.bytes + after_point(result.1, mark, four_digits, is_converted)
    == after_point(text, mark, four_digits, is_converted)

  end = numeral_run(text)
  decimals: Text = if is_converted { with_comma(text[..end], mark) } else { text[..end] }
  takes_sign = text[..end].ends_with(",")
  (units, rest) = up_to_units(text[end..], mark, four_digits, is_converted, takes_sign)
  proof characters_cut(text, end)
  proof characters_join(decimals, units)
  (decimals + units, rest)
}

// Sets a text as far as the units of its first number, and returns that and the rest. It takes a
// sign at its start if it opens the cell, or follows a comma.
fn up_to_units(
  text: Str,
  mark: DecimalMark,
  four_digits: FourDigits,
  is_converted: Bool,
  takes_sign: Bool,
) -> (Text, Str) {
  claim digits(result.0) + digits(result.1) == digits(text)
  claim characters(result.0) + characters(result.1) == characters(text)
  claim is_converted or keystrokes(result.0) + keystrokes(result.1) == keystrokes(text)
  claim result.0 == before_point(text, mark, four_digits, is_converted, takes_sign)
  claim result.1 == text.bytes[first_point(text, mark)..]

  start = number_start(text, mark) else return (text, "")
  end = units_end(text, start, mark)
  lead = signed_lead(text, start, takes_sign)
  var units = Text(text[start..end])
  is_left_closed = four_digits == :as_typed and digit_run(units) == 4
  if is_converted and not is_left_closed { units = in_thousands(units) }
  proof units_have_only_separators(text.bytes[start..], mark)
  proof characters_cut(text, end)
  proof characters_cut(text.bytes[..end], start)
  proof characters_join(lead, units)
  (lead + units, text[end..])
}

pub fn Figure.text(self) -> Text { @left + @right }

// The numbers in a cell whose decimal mark isn't known yet. Each has just its digits, commas and
// points, so "(1 234,5)" gives "1234,5".
pub fn numbers_in(cell: Str) -> List<Text> {
  var numbers = List<Text>(), rest = cell
  while rest.bytes.find_where(byte => byte.is_digit()) is some(at) {
    start = if ends_in_bare_mark(rest[..at]) { at - 1 } else { at }

    // Spaces between thousands mean the same with either mark.
    var end = min(units_end(rest, start, :comma), units_end(rest, start, :point))
    while rest.get(end) is some(',' | '.') and digit_run(rest[end + 1..]) > 0 {
      end += 1 + digit_run(rest[end + 1..])
    }

    numbers.push(rest[start..end].bytes.filter(byte => byte is '0'..='9' | ',' | '.').utf8_lossy())
    rest = rest[end..]
  }

  numbers
}

// The marks in ".5" and "(,5)" begin a number, but those in "c.5" and "1...5" don't.
fn ends_in_bare_mark(text: Str) -> Bool {
  claim result == is_after_bare_mark(text)

  before = text.strip_suffix(".") else text.strip_suffix(",") else return false
  not ends_in_letter(before) and not before.ends_with(".")
}

// Whether a number is just units, with any thousands, and then any decimals after this mark.
pub fn DecimalMark.suits(self, number: Str) -> Bool {
  rest = number[units_end(number, 0, self)..]
  decimals = rest.strip_prefix(@sign) else return rest.is_empty()
  digit_run(decimals) == decimals.size
}

// Whether a cell has no number with a stray comma or point. If it has one, it's left as it came.
pub fn DecimalMark.suits_each_number(self, cell: Str) -> Bool {
  claim result == is_suited(cell, self)

  // A decimal comma would mislead there, whichever mark the author used.
  claim if is_run_on(cell) { not result }

  if has_run_on_number(cell) { return false }
  var rest = cell
  while number_start(rest, self) is some(start) {
    invariant has_sound_numbers(rest, self) == has_sound_numbers(cell, self)

    after_units = rest[units_end(rest, start, self)..]
    if ends_in_bare_mark(rest[..start]) or not is_sound_ending(after_units, self) { return false }
    rest = after_units[numeral_run(after_units)..]
  }

  true
}

// In "[-0.5,-0.2]" decimal commas would look like the one between the numbers, and in "....512" the
// last point may be a decimal mark or just a leader.
fn has_run_on_number(cell: Str) -> Bool {
  claim result == is_run_on(cell)

  for at, byte in cell.bytes {
    if byte is ',' | '.' and begins_run_on(cell[at..]) { return true }
  }

  false
}

fn begins_run_on(text: Str) -> Bool {
  claim result == is_run_on_from(text)

  if text.strip_prefix("..") is some(rest) { return digit_run(rest) > 0 }
  signed = text.strip_prefix(",") else return false
  signs.any(sign => signed.strip_prefix(sign) is some(number) and starts_with_number(number))
}

// Where the first number begins, which for ".5" is at its mark.
fn number_start(text: Str, mark: DecimalMark) -> Size? {
  claim (result else text.size) == first_start(text, mark)
  claim if result is some(start) { start < text.size }

  at = try text.bytes.find_where(byte => byte.is_digit())
  before = text[..at]
  is_bare_fraction = before.ends_with(mark.sign) and not ends_in_letter(before[..at - 1])
  if is_bare_fraction { at - 1 } else { at }
}

// The point in "c.5" ends an abbreviation.
fn ends_in_letter(text: Str) -> Bool {
  claim result == is_after_letter(text)

  last_character(text) is some(last) and unicode.is_letter(last)
}

fn last_character(text: Str) -> Char? {
  claim if result is some(last) {
    utf8_chars(text).last() == Int(u32(last))
  } else {
    text.is_empty()
  }

  proof last_character_starts(text)
  text.chars.next_back()
}

// Where the whole part of a number ends, with any groups of thousands that it's written in.
fn units_end(text: Str, start: Size, mark: DecimalMark) -> Size {
  require start <= text.size
  claim result == start + units_size(text.bytes[start..], mark)

  var end = start + digit_run(text[start..])
  if end == start or end - start > 3 or text[start] == '0' { return end }
  while thousands_group(text[end..], mark) is some(size) {
    invariant end + groups_size(text.bytes[end..], mark)
      == start + units_size(text.bytes[start..], mark)

    end += size
  }

  end
}

// The size of a separator and exactly three digits, if the text begins with those.
fn thousands_group(text: Str, mark: DecimalMark) -> Size? {
  spec size = separator_size(text, mark)
  claim result
    == if size > 0 and digits_size(text.bytes[size..]) == 3 { some(size + 3) } else { none }

  separator = spaces.first_where(space => text.starts_with(space)) else mark.thousands_sign
  rest = try text.strip_prefix(separator)
  if digit_run(rest) == 3 { separator.size + 3 } else { none }
}

fn digit_run(text: [u8]) -> Size { text.find_where(byte => not byte.is_digit()) else text.size }

fn numeral_run(text: Str) -> Size {
  text.bytes.find_where(byte => byte is not '0'..='9' | ',' | '.') else text.size
}

// Whether the only digits that are joined to a number after its units are its decimals. If not, as
// in 12.03.1901, changing any of its signs could change its meaning.
fn is_sound_ending(rest: Str, mark: DecimalMark) -> Bool {
  claim result == has_only_decimals(rest, mark)

  joined = rest.bytes[..numeral_run(rest)]
  decimals = joined.strip_prefix(mark.sign).map(digit_run) else 0
  joined.count(byte => byte.is_digit()) == decimals
}

// What comes before the number at `start`, with a minus if that number has a hyphen for its sign.
fn signed_lead(text: Str, start: Size, takes_sign: Bool) -> Text {
  require start <= text.size
  claim digits(result) == digits(text.bytes[..start])
  claim characters(result) == characters(text.bytes[..start])
  claim keystrokes(result) == keystrokes(text.bytes[..start])
  claim result == as_lead(text, start, takes_sign)

  lead = text[..start]
  at = lead.bytes.find_last('-') else return lead
  is_first = takes_sign and at == 0
  is_sign = (is_first or ends_in_opening(lead[..at])) and starts_with_number(text[at + 1..])
  proof a_minus_counts_as_a_hyphen(lead, at)
  if is_sign { lead[..at] + minus + lead[at + 1..] } else { lead }
}

// An opening bracket, a comma, a semicolon, or a space of any width. After anything else a hyphen
// joins two things, as in "1.5-2.5".
fn ends_in_opening(text: Str) -> Bool {
  claim result == is_after_opening(text)

  last = last_character(text) else return false
  is_opening_bracket(last) or last is ',' | ';' or is_gap(last)
}

fn is_opening_bracket(character: Char) -> Bool { character is '(' | '[' | '{' }

// A space of any width.
pub fn is_gap(character: Char) -> Bool {
  character is ' ' | '\u{a0}' | '\u{2000}'..='\u{200a}' | '\u{202f}' | '\u{3000}'
}

pub fn starts_with_number(text: Str) -> Bool {
  digit_run(text.strip_prefix(".") else text.strip_prefix(",") else text) > 0
}

// A hyphen that opens a cell may stand apart from its number, as in "-$5.50". It's a sign too if
// the cell goes on past its units. By itself it stands for nil, as it does in "- (0,5)".
fn with_opening_minus(units: Str, has_more: Bool) -> Text {
  claim digits(result) == digits(units)
  claim characters(result) == characters(units)
  claim keystrokes(result) == keystrokes(units)

  unsigned = units.strip_prefix("-") else return units
  if has_more and not opens_with_nil(units) { minus + unsigned } else { units }
}

fn opens_with_nil(text: Str) -> Bool {
  claim result == is_nil(text)

  text.char_list() is ['-', second, third, ..] and is_gap(second) and is_opening_bracket(third)
}

fn in_thousands(units: Str) -> Text {
  claim digits(result) == digits(units)
  claim characters(result) == characters(digits(units))
  claim result == grouped(digits(units))

  numerals = units.bytes.filter(byte => byte.is_digit())
  var spaced = ""
  proof grouping_adds_no_character(numerals)
  for at, numeral in numerals {
    invariant spaced == range_list(0, at).flat_map(it => grouped_digit(numerals, it))

    if at > 0 and (numerals.size - at) % 3 == 0 { spaced.add(thin_space) }
    spaced.push(numeral)
  }

  spaced
}

fn with_comma(rest: Str, mark: DecimalMark) -> Text {
  claim digits(result) == digits(rest)
  claim characters(result) == characters(rest)
  claim result == as_decimals(rest, mark)

  decimals = rest.strip_prefix(mark.sign) else return rest
  if digit_run(decimals) > 0 { "," + decimals } else { rest }
}
