// All the allowances for a table that was saved by an older version of the page. Its source stays
// as it was saved until it's edited, so it has to be read through these.
import ../table/rewording { Wording }
import ../table/tidying { curled }
import ./cells { Separator, guess_separator }
import ./source { Source }

// The separator couldn't be chosen, and was guessed on each visit.
pub fn separator_of(source: Source) -> Separator {
  source.separator else guess_separator(source.text)
}

// Quotes weren't curled, so a label in an order may have straight ones.
pub fn order_of(source: Source, level: Int) -> List<Text> {
  (source.orders.get(level) else []).map(label => curled(label))
}

// An edit left behind the names of the levels that it removed. Now it drops those, and settles the
// separator, even if nothing is typed. So this is what to compare an edit with.
pub fn as_any_edit_leaves_it(source: Source, level_count: Size) -> Source {
  Source { ..source, separator: separator_of(source), names: source.names.first_items(level_count) }
}

// A wording could have nothing to see.
pub fn without_blanks(wordings: [Wording]) -> List<Wording> {
  wordings.filter(it => not it.is_blank())
}
