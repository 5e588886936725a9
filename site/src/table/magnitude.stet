// A figure that kept all its digits could still be a thousand times off. This says that none is. It
// starts from the numbers that an author means, and knows nothing of how a cell is read.
import ./figure { DecimalMark, Figure, FourDigits }
import ./printing {
  after_point, as_decimals, as_lead, before_point, decimal_sign, digits, digits_size, first_point,
  first_start, grouped, grouped_digit, groups_size, has_only_decimals, has_sound_numbers,
  is_after_bare_mark, is_after_letter, is_run_on, left_half, numerals_size, right_half,
  separator_size, units_size,
}

part proofs/magnitude

// `lead` is whatever stands before the number, such as " (-". In 12,345.6, `first` is 12, there's
// one group of thousands, and `decimals` is 6.
pub spec data Number { lead: List<u8>, first: List<u8>, thousands: List<Group>, decimals: List<u8> }

pub spec data Group { separator: List<u8>, digits: List<u8> }

// Each number of a cell is printed with all its units, and no comma or point among them. Then come
// a comma and all its decimals, if it has any. The column lines up after the first number's units.
pub proof fn numbers_keep_their_size(
  cell: Str,
  numbers: [Number],
  tail: [u8],
  mark: DecimalMark,
  four_digits: FourDigits,
) {
  require numbers.size > 0 and cell.bytes == written(numbers, mark) + tail
  require every number in numbers { number.is_well_written(mark) }
  require every number in numbers[1..] { number.stands_apart(mark) }
  require has_no_digit(tail) and not is_run_on(cell)
  claim if Figure.read(cell, mark, four_digits) returns figure {
    numerals(figure.left) == numerals(numbers[0].lead) + numbers[0].units()
      and numerals(figure.left) + numerals(figure.right) == meant(numbers) + numerals(tail)
  }

  halves_keep_their_size(numbers, tail, mark, four_digits)
}

// The digits, commas and points of a text, which are what a reader takes a number's size from.
spec fn numerals(text: [u8]) -> [u8] { text.filter(byte => byte is '0'..='9' | ',' | '.') }

spec fn written(numbers: [Number], mark: DecimalMark) -> [u8] {
  numbers.flat_map(it => it.lead + it.written_units() + it.fraction(decimal_sign(mark)))
}

spec fn meant(numbers: [Number]) -> [u8] {
  numbers.flat_map(it => numerals(it.lead) + it.units() + it.fraction(','))
}

spec fn Number.written_units(self) -> [u8] {
  @first + @thousands.flat_map(it => it.separator + it.digits)
}

spec fn Number.units(self) -> [u8] { @first + @thousands.flat_map(it => it.digits) }

spec fn Number.fraction(self, sign: u8) -> [u8] {
  if @decimals.is_empty() { [] } else { [sign] + @decimals }
}

spec fn Number.is_well_written(self, mark: DecimalMark) -> Bool {
  has_no_digit(@lead)
    and @lead.last() != decimal_sign(mark)
    and not is_after_bare_mark(@lead)
    and are_digits(@first)
    and are_digits(@decimals)
    and (@first.size > 0 or (@decimals.size > 0 and not is_after_letter(@lead)))
    and (@thousands.is_empty() or (1 <= @first.size <= 3 and @first[0] != '0'))
    and every group in @thousands { group.is_well_written(mark) }
}

spec fn Group.is_well_written(self, mark: DecimalMark) -> Bool {
  is_separator(@separator, mark) and @digits.size == 3 and are_digits(@digits)
}

// Digits that are joined only by commas, points or a space between thousands are one number.
spec fn Number.stands_apart(self, mark: DecimalMark) -> Bool {
  @lead.any(byte => byte is not ',' | '.') and not is_separator(@lead, mark)
}

spec fn is_separator(text: [u8], mark: DecimalMark) -> Bool {
  text == (if mark == :comma { "." } else { "," })
    or text == " "
    or text == "\u{a0}"
    or text == "\u{2009}"
    or text == "\u{202f}"
    or text == "'"
    or text == "’"
}

spec fn are_digits(text: [u8]) -> Bool { text.all(byte => byte.is_digit()) }

spec fn has_no_digit(text: [u8]) -> Bool { text.all(byte => not byte.is_digit()) }
