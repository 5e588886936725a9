// What should be printed for a cell. Nothing here runs: figure.stet is proved to agree with it.
import unicode
import ./figure { DecimalMark, FourDigits }

pub spec fn digits(text: [u8]) -> [u8] { text.filter(byte => byte.is_digit()) }

// The code points of a text, less those that part or group digits. A minus counts as a hyphen.
pub spec fn characters(text: [u8]) -> [Int] {
  utf8_chars(text)
    .filter(it => it is not 0x2c | 0x2e | 0x20 | 0xa0 | 0x2009 | 0x202f | 0x27 | 0x2019)
    .map(it => if it == 0x2212 { 0x2d } else { it })
}

// All the code points of a text, with a minus counted as a hyphen.
pub spec fn keystrokes(text: [u8]) -> [Int] {
  utf8_chars(text).map(it => if it == 0x2212 { 0x2d } else { it })
}

// A hyphen that opens a cell is a minus if anything follows the units of its first number,
// unless it's a nil.
pub spec fn left_half(cell: [u8], mark: DecimalMark, four_digits: FourDigits) -> [u8] {
  left = before_point(cell, mark, four_digits, is_suited(cell, mark), takes_sign: true)
  is_signed = left.starts_with("-") and first_point(cell, mark) < cell.size and not is_nil(left)
  if is_signed { "−".bytes + left[1..] } else { left }
}

// A hyphen, a space of any width and an opening bracket.
pub spec fn is_nil(text: [u8]) -> Bool {
  points = utf8_chars(text)
  points.size >= 3
    and points[0] == 0x2d
    and points[1] is 0x20 | 0xa0 | 0x2000..=0x200a | 0x202f | 0x3000
    and points[2] is 0x28 | 0x5b | 0x7b
}

pub spec fn right_half(cell: [u8], mark: DecimalMark, four_digits: FourDigits) -> [u8] {
  after_point(cell[first_point(cell, mark)..], mark, four_digits, is_suited(cell, mark))
}

pub spec fn is_suited(cell: [u8], mark: DecimalMark) -> Bool {
  not is_run_on(cell) and has_sound_numbers(cell, mark)
}

// No number of the cell has a stray comma or point before it, or among its digits.
pub spec fn has_sound_numbers(cell: [u8], mark: DecimalMark) -> Bool {
  decreases cell.size

  start = first_start(cell, mark)
  if start == cell.size { return true }
  rest = cell[first_point(cell, mark)..]
  not is_after_bare_mark(cell[..start])
    and has_only_decimals(rest, mark)
    and has_sound_numbers(rest[numerals_size(rest)..], mark)
}

// A number runs on from what's before it if its sign comes straight after a comma, or its digits
// straight after two points.
pub spec fn is_run_on(cell: [u8]) -> Bool {
  any at in 0..cell.size { is_run_on_from(cell[at..]) }
}

pub spec fn is_run_on_from(text: [u8]) -> Bool {
  (text.starts_with("..") and digits_size(text[2..]) > 0)
    or ((text.starts_with(",-") or text.starts_with(",+")) and is_number_next(text[2..]))
    or (text.starts_with(",±") and is_number_next(text[3..]))
    or ((text.starts_with(",−") or text.starts_with(",–")) and is_number_next(text[4..]))
}

pub spec fn is_number_next(text: [u8]) -> Bool {
  digits_size(text) > 0 or (text.size > 0 and text[0] is ',' | '.' and digits_size(text[1..]) > 0)
}

// Sets the decimals that a text begins with, and then each of the later numbers.
pub spec fn after_point(
  text: [u8],
  mark: DecimalMark,
  four_digits: FourDigits,
  is_converted: Bool,
) -> [u8] {
  decreases text.size

  if text.is_empty() { return [] }
  end = numerals_size(text)
  rest = text[end..]
  (if is_converted { as_decimals(text[..end], mark) } else { text[..end] })
    + before_point(rest, mark, four_digits, is_converted, takes_sign: text[..end].ends_with(","))
    + after_point(rest[first_point(rest, mark)..], mark, four_digits, is_converted)
}

// Where the units of the first number end. With no number, that's the end of the cell.
pub spec fn first_point(cell: [u8], mark: DecimalMark) -> Int {
  claim 0 <= result <= cell.size
  claim result > 0 or numerals_size(cell) > 0 or cell.is_empty()

  start = first_start(cell, mark)
  start + units_size(cell[start..], mark)
}

pub spec fn before_point(
  cell: [u8],
  mark: DecimalMark,
  four_digits: FourDigits,
  is_converted: Bool,
  takes_sign: Bool,
) -> [u8] {
  start = first_start(cell, mark)
  if start == cell.size { return cell }
  end = first_point(cell, mark)
  units = cell[start..end]
  is_kept =
    not is_converted or (four_digits == :as_typed and units.size == 4 and digits(units) == units)
  as_lead(cell, start, takes_sign) + if is_kept { units } else { grouped(digits(units)) }
}

// Whether all the digits that are joined on after a number's units come straight after its mark.
pub spec fn has_only_decimals(rest: [u8], mark: DecimalMark) -> Bool {
  joined = rest[..numerals_size(rest)]
  digits(joined).size
    == if joined.first() == decimal_sign(mark) { digits_size(joined[1..]) } else { 0 }
}

// A number starts at its first digit, or at a decimal mark before that which follows no letter.
pub spec fn first_start(cell: [u8], mark: DecimalMark) -> Int {
  claim 0 <= result <= cell.size

  at = cell.find_where(byte => byte.is_digit()) else return cell.size
  is_bare = at > 0 and cell[at - 1] == decimal_sign(mark) and not is_after_letter(cell[..at - 1])
  if is_bare { at - 1 } else { at }
}

pub spec fn as_lead(cell: [u8], start: Int, takes_sign: Bool) -> [u8] {
  require 0 <= start <= cell.size

  at = cell[..start].find_last('-') else return cell[..start]
  may_be_sign = (takes_sign and at == 0) or is_after_opening(cell[..at])
  is_sign = may_be_sign and is_number_next(cell[at + 1..])
  if is_sign { cell[..at] + "−".bytes + cell[at + 1..start] } else { cell[..start] }
}

pub spec fn is_after_letter(text: [u8]) -> Bool {
  utf8_chars(text).last() is some(point)
    and Char.of(point) is some(last)
    and unicode.is_letter(last)
}

// A comma or a point that doesn't end an abbreviation or a row of dots.
pub spec fn is_after_bare_mark(text: [u8]) -> Bool {
  text.last() is some(',' | '.')
    and not is_after_letter(text[..text.size - 1])
    and not text[..text.size - 1].ends_with(".")
}

// An opening bracket, a comma, a semicolon, or a space of any width.
pub spec fn is_after_opening(text: [u8]) -> Bool {
  utf8_chars(text).last()
    is some(0x28 | 0x5b | 0x7b | 0x2c | 0x3b | 0x20 | 0xa0 | 0x2000..=0x200a | 0x202f | 0x3000)
}

// Groups of thousands only follow one to three digits, of which the first isn't 0.
pub spec fn units_size(text: [u8], mark: DecimalMark) -> Int {
  claim 0 <= result <= text.size

  size = digits_size(text)
  if 1 <= size <= 3 and text[0] != '0' { size + groups_size(text[size..], mark) } else { size }
}

// A group is a separator and exactly three digits.
pub spec fn groups_size(text: [u8], mark: DecimalMark) -> Int {
  decreases text.size
  claim 0 <= result <= text.size

  size = separator_size(text, mark)
  if size == 0 or digits_size(text[size..]) != 3 { return 0 }
  size + 3 + groups_size(text[size + 3..], mark)
}

pub spec fn separator_size(text: [u8], mark: DecimalMark) -> Int {
  claim 0 <= result <= text.size

  if text.starts_with(if mark == :comma { "." } else { "," }) { return 1 }
  if text.starts_with(" ") or text.starts_with("'") { return 1 }
  if text.starts_with("\u{a0}") { return 2 }
  if text.starts_with("\u{2009}") or text.starts_with("\u{202f}") or text.starts_with("’") {
    3
  } else {
    0
  }
}

// Digits in threes from the right, with thin spaces between.
pub spec fn grouped(units: [u8]) -> [u8] {
  range_list(0, units.size).flat_map(at => grouped_digit(units, at))
}

pub spec fn grouped_digit(units: [u8], at: Int) -> [u8] {
  digit = units.get(at) else return []
  if at > 0 and (units.size - at) % 3 == 0 { "\u{202f}".bytes + [digit] } else { [digit] }
}

// The author's mark becomes a comma if decimals follow it. Any other sign is left alone.
pub spec fn as_decimals(text: [u8], mark: DecimalMark) -> [u8] {
  has_mark = text.size > 1 and text[0] == decimal_sign(mark) and text[1].is_digit()
  if has_mark { ",".bytes + text[1..] } else { text }
}

pub spec fn decimal_sign(mark: DecimalMark) -> u8 {
  if mark == :comma { ',' } else { '.' }
}

pub spec fn digits_size(text: [u8]) -> Int {
  text.find_where(byte => not byte.is_digit()) else text.size
}

pub spec fn numerals_size(text: [u8]) -> Int {
  text.find_where(byte => byte is not '0'..='9' | ',' | '.') else text.size
}
