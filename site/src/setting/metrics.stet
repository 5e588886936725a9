// Measures and wraps text in Times. Every length in this folder is in thousandths of an em, so a
// layout is exact, the same in each browser, and the same at any type size that gives it equal
// room.
import ../table/figure { thin_space }

pub const em = 1000
pub const word_space_width = 250
pub const thin_space_width = 170

pub type Style = roman | italic | bold

// Each line of these files has a width, and then the characters that have it.
const roman_file: Str = embed "times/roman.txt"
const italic_file: Str = embed "times/italic.txt"
const bold_file: Str = embed "times/bold.txt"

const roman_widths = read_widths(roman_file)
const italic_widths = read_widths(italic_file)
const bold_widths = read_widths(bold_file)

fn read_widths(file: Str) -> Map<Char, u16> {
  var widths = Map<Char, u16>()
  for line in file.lines() {
    (number, some(characters)) = line.cut(' ') else panic("a line has two parts")
    width = u16(number.to_int() else panic("a line begins with a width"))
    for character in characters.chars { widths[character] = width }
  }

  for space in " \u{a0}".chars { widths[space] = word_space_width }
  for space in "\u{2009}{thin_space}".chars { widths[space] = thin_space_width }
  widths
}

// A character that Times lacks gets a whole em, which is right for Chinese and roomy for most
// others.
fn character_width(character: Char, style: Style) -> u16 {
  known = match style {
    :roman => roman_widths.get(character)
    :italic => italic_widths.get(character)
    :bold => bold_widths.get(character)
  }

  known else em
}

pub fn width_of(text: Str, style: Style = :roman) -> Size {
  var width: Size = 0
  for character in text.chars { width += character_width(character, style) }
  width
}

// Whether `width_of` knows every character, and so doesn't have to guess.
pub fn is_measured(text: Str) -> Bool {
  for character in text.chars {
    if not roman_widths.has(character) { return false }
  }

  true
}

// The narrowest that a text can be wrapped.
pub fn least_width(text: Str, style: Style = :roman) -> Size {
  unbreakable_pieces(text).map(piece => width_of(piece, style)).max() else 0
}

// Whether these lines are the words of a text, whole and in order, with one space between words.
pub spec fn spell(lines: [Text], text: [u8]) -> Bool {
  if text.word_list().is_empty() { return lines.size == 1 and lines[0].is_empty() }
  run_on(lines) == spaced(text.word_list())
}

spec fn run_on(lines: [Text]) -> [u8] { lines.flat_map(line => line.bytes + " ".bytes) }

spec fn spaced(words: [List<u8>]) -> [u8] { words.flat_map(word => word + " ".bytes) }

// There's always a line, even for no text. A piece that's wider than `width` has one to itself.
pub fn wrap(text: Str, width: Int, style: Style = :roman) -> List<Text> {
  claim spell(result, text)

  var lines = List<Text>(), line = ""
  pieces = unbreakable_pieces(text)
  for at, piece in pieces {
    invariant line.is_empty() == (at == 0) and (at > 0 or lines.is_empty())
    invariant at == 0 or run_on(lines) + line.bytes + " ".bytes == run_on(pieces[..at])

    if line.is_empty() {
      line = piece
    } else if width_of("{line} {piece}", style) <= width {
      line.add(" {piece}")
    } else {
      lines.push(replace(edit line, piece))
    }
  }

  lines.push(line)
  lines
}

// The words of a text, except that a number such as "10 000" stays in one piece.
fn unbreakable_pieces(text: Str) -> List<Text> {
  claim run_on(result) == spaced(text.word_list())
  claim every piece in result { not piece.is_empty() }

  var pieces = List<Text>()
  for word in text.words() {
    invariant run_on(pieces) + spaced(_rest.remaining()) == spaced(text.word_list())

    if word[0].is_digit() and edit pieces.last() is some(last) and ends_in_digit(last) {
      last.add(" {word}")
    } else {
      pieces.push(word)
    }
  }

  pieces
}

fn ends_in_digit(text: Str) -> Bool { text.bytes.last() is some('0'..='9') }
