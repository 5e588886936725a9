test "widths are those of Times" {
  expect width_of("Women") == 944 + 500 + 778 + 444 + 500
  expect width_of("Women", :bold) == 1000 + 500 + 833 + 444 + 556
  expect width_of("1{thin_space}234,5") == 5 * 500 + 170 + 250
  expect width_of("Łódź") == 611 + 500 + 500 + 444 and is_measured("Łódź")
  expect width_of("東京") == 2 * em and not is_measured("東京")
}

test "a heading wraps between its words, and never inside a number" {
  expect wrap("Trade and transport", 4026) == ["Trade and", "transport"]
  expect wrap("Trade and transport", 4025) == ["Trade", "and", "transport"]
  expect wrap("Over 10 000 souls", 0) == ["Over", "10 000", "souls"]
  expect wrap("", 0) == [""]
}

test "wrapping loses no word, and fits any width from the least up" (
  text: Text,
  spare: u16,
  style: Style,
) {
  width = least_width(text, style) + spare
  lines = wrap(text, width, style)
  expect lines.join(" ") == text.words().list().join(" ")
  expect lines.all(line => width_of(line, style) <= width)
}

pub fn characters_of_times() -> List<Char> { roman_widths.keys() }

test "each style has the same characters, so none is held to a width that was guessed" {
  expect Set.of(bold_widths.keys()) == Set.of(characters_of_times())
  expect Set.of(italic_widths.keys()) == Set.of(characters_of_times())
}
