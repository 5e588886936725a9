// Tidies the words that are typed or pasted, so that they print as they were meant.
import unicode
import ./figure { starts_with_number }

// A word processor has other ways to end a line, which would be printed as boxes.
const rare_line_ends: List<Text> = ["\u{b}", "\u{85}", "\u{2028}", "\u{2029}"]

// Text that's copied from a PDF may have this for a hyphen or a minus, and it would print as
// nothing.
const soft_hyphen = "\u{ad}"

pub fn tidied(entered: Str) -> Text {
  var text = Text(unicode.trim(entered))
  for line_end in rare_line_ends {
    if text.contains(line_end) { text = text.replace(line_end, " ") }
  }

  with_signs_shown(text.words().list().join(" "))
}

fn with_signs_shown(text: Str) -> Text {
  var shown = "", rest = text
  while rest.cut_text(soft_hyphen) is (before, some(after)) {
    shown.add(before)
    shown.add(if starts_with_number(after) { "-" } else { soft_hyphen })
    rest = after
  }

  shown + rest
}
