// Why each number is read just as it was written.
part of magnitude

// Whether a number would stop where this text begins.
spec fn ends_number(rest: [u8], mark: DecimalMark) -> Bool {
  digits_size(rest) == 0
    and groups_size(rest, mark) == 0
    and has_no_digit(rest[..numerals_size(rest)])
}

proof fn halves_keep_their_size(
  numbers: [Number],
  tail: [u8],
  mark: DecimalMark,
  four_digits: FourDigits,
) {
  require numbers.size > 0 and has_no_digit(tail)
  require every number in numbers { number.is_well_written(mark) }
  require every number in numbers[1..] { number.stands_apart(mark) }
  require not is_run_on(written(numbers, mark) + tail)

  spec cell = written(numbers, mark) + tail
  claim numerals(left_half(cell, mark, four_digits))
    == numerals(numbers[0].lead) + numbers[0].units()
  claim numerals(left_half(cell, mark, four_digits)) + numerals(right_half(cell, mark, four_digits))
    == meant(numbers) + numerals(tail)

  (number, rest) = (numbers[0], written(numbers[1..], mark) + tail)
  split_first(numbers, mark)
  later_numbers(numbers[1..], tail, mark, four_digits)
  one_number(cell, number, rest, mark, four_digits, true)
  left = before_point(cell, mark, four_digits, true, true)
  prove if left.starts_with("-") { numerals("−".bytes + left[1..]) == numerals(left) }
}

proof fn split_first(numbers: [Number], mark: DecimalMark) {
  require numbers.size > 0

  spec number = numbers[0]
  claim written(numbers, mark)
    == number.lead
      + number.written_units()
      + number.fraction(decimal_sign(mark))
      + written(numbers[1..], mark)
  claim meant(numbers)
    == numerals(number.lead) + number.units() + number.fraction(',') + meant(numbers[1..])
}

proof fn later_numbers(numbers: [Number], tail: [u8], mark: DecimalMark, four_digits: FourDigits) {
  require has_no_digit(tail)
  require every number in numbers { number.is_well_written(mark) and number.stands_apart(mark) }
  decreases numbers.size

  spec text = written(numbers, mark) + tail
  claim ends_number(text, mark)
  claim has_sound_numbers(text[numerals_size(text)..], mark)
  claim numerals(after_point(text, mark, four_digits, true)) == meant(numbers) + numerals(tail)

  if numbers.size > 0 {
    rest = written(numbers[1..], mark) + tail
    split_first(numbers, mark)
    later_numbers(numbers[1..], tail, mark, four_digits)
    later_number(text, numbers[0], rest, mark, four_digits)
  }
}

// The commas and points that its lead begins with are set along with the decimals before them.
proof fn later_number(
  text: [u8],
  number: Number,
  rest: [u8],
  mark: DecimalMark,
  four_digits: FourDigits,
) {
  require number.is_well_written(mark) and number.stands_apart(mark) and ends_number(rest, mark)
  require text == number.lead + number.written_units() + number.fraction(decimal_sign(mark)) + rest
  claim ends_number(text, mark)
  claim has_sound_numbers(text[numerals_size(text)..], mark)
    == has_sound_numbers(rest[numerals_size(rest)..], mark)
  claim numerals(after_point(text, mark, four_digits, true))
    == numerals(number.lead)
      + number.units()
      + number.fraction(',')
      + numerals(after_point(rest, mark, four_digits, true))

  end = numerals_size(number.lead)
  prove end < number.lead.size and numerals_size(text) == end
  lead_ends_number(text, number, mark)
  prove as_decimals(text[..end], mark) == number.lead[..end]
  shorter = Number { ..number, lead: number.lead[end..] }
  utf8_ascii(number.lead[..end])
  utf8_chars_join(number.lead[..end], shorter.lead)
  prove number.lead == number.lead[..end] + shorter.lead
  prove if number.first.is_empty() { not is_after_letter(shorter.lead) }
  shorter_lead_has_no_bare_mark(number.lead, end)
  takes_sign = text[..end].ends_with(",")
  one_number(text[end..], shorter, rest, mark, four_digits, takes_sign)
  later = text[end..]
  prove after_point(text, mark, four_digits, true)
    == number.lead[..end]
      + before_point(later, mark, four_digits, true, takes_sign)
      + after_point(later[first_point(later, mark)..], mark, four_digits, true)
  prove numerals(number.lead) == numerals(number.lead[..end]) + numerals(shorter.lead)
  prove shorter.units() == number.units() and shorter.fraction(',') == number.fraction(',')
}

proof fn shorter_lead_has_no_bare_mark(lead: [u8], end: Int) {
  require has_no_digit(lead)
    and end == numerals_size(lead)
    and end < lead.size
    and not is_after_bare_mark(lead)
  claim not is_after_bare_mark(lead[end..])

  if lead.last() is some(',' | '.') {
    before = lead[end..lead.size - 1]
    utf8_chars_join(lead[..end], before)
    signs_are_not_letters(lead[..end])
  }
}

proof fn signs_are_not_letters(signs: [u8]) {
  require every sign in signs { sign is ',' | '.' }
  claim not is_after_letter(signs)
}

proof fn lead_ends_number(text: [u8], number: Number, mark: DecimalMark) {
  require has_no_digit(number.lead) and number.stands_apart(mark) and number.lead.is_prefix_of(text)
  require text.size > number.lead.size and text[number.lead.size] is '0'..='9' | ',' | '.'
  claim ends_number(text, mark)
}

proof fn one_number(
  cell: [u8],
  number: Number,
  rest: [u8],
  mark: DecimalMark,
  four_digits: FourDigits,
  takes_sign: Bool,
) {
  require number.is_well_written(mark) and ends_number(rest, mark)
  require cell == number.lead + number.written_units() + number.fraction(decimal_sign(mark)) + rest
  claim has_sound_numbers(cell, mark) == has_sound_numbers(rest[numerals_size(rest)..], mark)
  claim numerals(before_point(cell, mark, four_digits, true, takes_sign))
    == numerals(number.lead) + number.units()
  claim numerals(after_point(cell[first_point(cell, mark)..], mark, four_digits, true))
    == number.fraction(',') + numerals(after_point(rest, mark, four_digits, true))

  (start, units) = (number.lead.size, number.written_units())
  after = number.fraction(decimal_sign(mark)) + rest
  number_starts_after_lead(cell, number, rest, mark)
  units_are_found(number, after, mark)
  ending_has_only_decimals(number, rest, mark)
  prove cell[first_point(cell, mark)..] == after and cell[start..first_point(cell, mark)] == units
  lead_keeps_numerals(cell, start, takes_sign)
  grouping_keeps_numerals(digits(units))
  decimals_get_a_comma(number, rest, mark, four_digits)
}

proof fn number_starts_after_lead(cell: [u8], number: Number, rest: [u8], mark: DecimalMark) {
  require number.is_well_written(mark)
  require cell == number.lead + number.written_units() + number.fraction(decimal_sign(mark)) + rest
  claim first_start(cell, mark) == number.lead.size < cell.size
}

proof fn units_are_found(number: Number, after: [u8], mark: DecimalMark) {
  require number.is_well_written(mark) and digits_size(after) == 0 and groups_size(after, mark) == 0
  claim units_size(number.written_units() + after, mark) == number.written_units().size
  claim digits(number.written_units()) == number.units()

  groups = number.thousands.flat_map(it => it.separator + it.digits)
  groups_are_found(number.thousands, after, mark)
  run_is_found(number.first, groups + after)
}

proof fn groups_are_found(thousands: [Group], after: [u8], mark: DecimalMark) {
  require every group in thousands { group.is_well_written(mark) }
  require digits_size(after) == 0 and groups_size(after, mark) == 0
  decreases thousands.size

  spec groups = thousands.flat_map(it => it.separator + it.digits)
  claim digits_size(groups + after) == 0 and groups_size(groups + after, mark) == groups.size
  claim digits(groups) == thousands.flat_map(it => it.digits)

  if thousands.first() is some(group) {
    later = thousands[1..].flat_map(it => it.separator + it.digits)
    prove thousands == [group] + thousands[1..]
    prove groups == group.separator + group.digits + later
    groups_are_found(thousands[1..], after, mark)
    group_is_found(group, later + after, mark)
  }
}

proof fn group_is_found(group: Group, after: [u8], mark: DecimalMark) {
  require group.is_well_written(mark) and digits_size(after) == 0

  spec text = group.separator + group.digits + after
  claim digits_size(text) == 0
    and groups_size(text, mark) == group.separator.size + 3 + groups_size(after, mark)
  claim digits(group.separator + group.digits) == group.digits
}

proof fn run_is_found(run: [u8], after: [u8]) {
  require are_digits(run) and digits_size(after) == 0
  claim digits_size(run + after) == run.size and digits(run) == run
}

proof fn lead_keeps_numerals(cell: [u8], start: Int, takes_sign: Bool) {
  require 0 <= start <= cell.size
  claim numerals(as_lead(cell, start, takes_sign)) == numerals(cell[..start])
}

proof fn grouping_keeps_numerals(units: [u8]) {
  require are_digits(units)
  claim numerals(grouped(units)) == units

  prove every end in 0..=units.size {
    numerals(range_list(0, end).flat_map(at => grouped_digit(units, at))) == units[..end]
  }
}

proof fn ending_has_only_decimals(number: Number, rest: [u8], mark: DecimalMark) {
  require are_digits(number.decimals) and ends_number(rest, mark)

  spec text = number.fraction(decimal_sign(mark)) + rest
  claim has_only_decimals(text, mark) and has_only_decimals(text[..numerals_size(text)], mark)

  (fraction, signs) = (number.fraction(decimal_sign(mark)), rest[..numerals_size(rest)])
  prove numerals_size(text) == fraction.size + signs.size
  prove text[..numerals_size(text)] == fraction + signs
  prove numerals_size(fraction + signs) == fraction.size + signs.size
  prove digits(signs) == [] and digits_size(signs) == 0
  run_is_found(number.decimals, signs)
  prove digits(fraction + signs) == number.decimals
  prove if number.decimals.size > 0 { (fraction + signs)[1..] == number.decimals + signs }
}

proof fn decimals_get_a_comma(
  number: Number,
  rest: [u8],
  mark: DecimalMark,
  four_digits: FourDigits,
) {
  require are_digits(number.decimals) and ends_number(rest, mark)

  spec text = number.fraction(decimal_sign(mark)) + rest
  claim numerals(after_point(text, mark, four_digits, true))
    == number.fraction(',') + numerals(after_point(rest, mark, four_digits, true))

  if number.decimals.size > 0 {
    (size, end) = (1 + number.decimals.size, numerals_size(rest))
    prove numerals_size(text) == size + end
    ending_has_only_decimals(number, rest, mark)
    prove as_decimals(text[..size + end], mark) == number.fraction(',') + rest[..end]
    prove after_point(text, mark, four_digits, true)
      == number.fraction(',') + after_point(rest, mark, four_digits, true)
    prove numerals(number.fraction(',')) == number.fraction(',')
  }
}
