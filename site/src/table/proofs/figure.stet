// Why no character of a figure is lost.
part of figure

proof fn characters_join(a: [u8], b: [u8]) {
  require is_utf8(a)
  claim characters(a + b) == characters(a) + characters(b)
  claim keystrokes(a + b) == keystrokes(a) + keystrokes(b)
}

proof fn characters_cut(text: [u8], at: Int) {
  require is_utf8(text) and text.is_boundary(at)
  claim is_utf8(text[..at]) and is_utf8(text[at..])
  claim characters(text) == characters(text[..at]) + characters(text[at..])
  claim keystrokes(text) == keystrokes(text[..at]) + keystrokes(text[at..])

  utf8_chars_cut(text, at)
}

proof fn a_minus_counts_as_a_hyphen(text: [u8], at: Int) {
  require is_utf8(text) and 0 <= at < text.size and text[at] == '-'
  claim characters(text[..at] + minus.bytes + text[at + 1..]) == characters(text)
  claim keystrokes(text[..at] + minus.bytes + text[at + 1..]) == keystrokes(text)

  characters_cut(text, at)
  characters_cut(text[at..], 1)
  prove characters(minus) == characters("-") and keystrokes(minus) == keystrokes("-")
}

proof fn grouping_adds_no_character(units: [u8]) {
  require units.all(byte => byte.is_digit())
  claim characters(grouped(units)) == characters(units)

  some_groups_add_no_character(units, units.size)
}

proof fn some_groups_add_no_character(units: [u8], end: Int) {
  require units.all(byte => byte.is_digit()) and 0 <= end <= units.size
  decreases end

  spec spaced = range_list(0, end).flat_map(at => grouped_digit(units, at))
  claim is_utf8(spaced) and characters(spaced) == characters(units[..end])

  if end > 0 {
    (last, digit) = (end - 1, units[end - 1])
    some_groups_add_no_character(units, last)

    // The last digit comes with at most a thin space, which isn't a character.
    characters_join(
      range_list(0, last).flat_map(at => grouped_digit(units, at)),
      grouped_digit(units, last),
    )
    characters_join(thin_space, [digit])
    utf8_ascii(units[..last])
    characters_join(units[..last], [digit])
    prove units[..end] == units[..last] + [digit] and characters(thin_space) == []
  }
}

spec fn has_only_separators(units: [u8]) -> Bool {
  is_utf8(units) and is_utf8(digits(units)) and characters(units) == characters(digits(units))
}

proof fn units_have_only_separators(text: [u8], mark: DecimalMark) {
  claim has_only_separators(text[..units_size(text, mark)])

  size = digits_size(text)
  end = units_size(text, mark)
  run_has_only_separators(text[..size])
  if end > size {
    groups_have_only_separators(text[size..], mark)
    both_have_only_separators(text[..size], text[size..][..end - size])
  }
}

proof fn groups_have_only_separators(text: [u8], mark: DecimalMark) {
  decreases text.size
  claim has_only_separators(text[..groups_size(text, mark)])

  size = separator_size(text, mark)
  end = groups_size(text, mark)
  if end > 0 {
    (separator, group, later) =
      (text[..size], text[size..size + 3], text[size + 3..][..end - size - 3])
    prove has_only_separators(separator)
    run_has_only_separators(group)
    groups_have_only_separators(text[size + 3..], mark)
    both_have_only_separators(separator + group, later)
  }
}

proof fn run_has_only_separators(run: [u8]) {
  require run.all(byte => byte.is_digit())
  claim has_only_separators(run)

  prove digits(run) == run
}

proof fn both_have_only_separators(a: [u8], b: [u8]) {
  require has_only_separators(a) and has_only_separators(b)
  claim has_only_separators(a + b)

  characters_join(a, b)
}

// The last character begins at the last byte that doesn't continue another.
proof fn last_character_starts(text: [u8]) {
  require is_utf8(text)
  claim every at in 0..text.size {
    if text.is_boundary(at) and at + utf8_width(text[at]) == text.size {
      utf8_chars(text).last() == utf8_point(text, at)
    }
  }
}
