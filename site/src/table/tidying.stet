// Tidies the words that are typed or pasted, so that they print as they were meant.
import unicode
import ./figure { starts_with_number }

// A word processor has other ways to end a line, which would be printed as boxes.
const rare_line_ends: List<Text> = ["\u{b}", "\u{85}", "\u{2028}", "\u{2029}"]

// Text that's copied from a PDF may have this for a hyphen or a minus, and it would print as
// nothing.
const soft_hyphen = "\u{ad}"

// A label's cell is tidied and then curled. Names, wordings and the caption are read in the same
// way.
pub fn read_as_label(entered: Str) -> Text { curled(tidied(entered)) }

pub fn tidied(entered: Str) -> Text {
  var text = Text(unicode.trim(entered))
  for line_end in rare_line_ends {
    if text.contains(line_end) { text = text.replace(line_end, " ") }
  }

  with_signs_shown(text.words().list().join(" "))
}

// A reader can't see which space was typed, how an accent was, or a character that isn't drawn.
pub fn as_seen(label: Str) -> Text {
  drawn = unicode.split_where(label, unicode.is_default_ignorable).join("")
  unicode.nfc(unicode.words(drawn).join(" "))
}

// A quote opens at the start, or after a space, an opening bracket or an opening quote.
pub fn curled(text: Str) -> Text {
  // No straight quote is left, and nothing else is changed, lost or added.
  claim not utf8_chars(result).any(it => it is 0x22 | 0x27)
  claim straightened(result) == straightened(text)

  var printed = "", opens = true
  for typed in text.chars {
    character = curl(typed, opens)
    printed.push_char(character)
    opens =
      character.is_space() or character is '(' | '[' | '{' | '⟨' | '‘' | '“' | '‚' | '„' | '‹' | '«'
  }

  printed
}

table curl(character: Char, opens: Bool) -> Char {
  '\'' | true  => '‘'
  '\'' | false => '’'
  '"'  | true  => '“'
  '"'  | false => '”'
  _    | _     => character
}

spec fn straightened(text: [u8]) -> [Int] {
  utf8_chars(text).map(it => match it {
    0x2018 | 0x2019 => 0x27
    0x201c | 0x201d => 0x22
    else => it
  })
}

fn with_signs_shown(text: Str) -> Text {
  var shown = "", rest = text
  while rest.cut_text(soft_hyphen) is (before, some(after)) {
    shown.add(before)
    shown.add(if starts_with_number(after) { "-" } else { soft_hyphen })
    rest = after
  }

  shown + rest
}
