// What a person should check before setting a table. None of it is sure to be a mistake, so the
// table can still be set.
import ../table/dataset { Dataset, Level }
import ../table/figure { Figure, FourDigits }
import ../table/tidying { as_seen }
import ./cells { lines_with_dittos, read_rows }
import ./guess { evident_mark, values_in }
import ./older_saves
import ./source { Source }

const most_named = 12

// `dataset` is what the source was read as.
pub fn warnings_for(source: Source, dataset: Dataset) -> List<Text> {
  (text, separator) = (source.text[..], older_saves.separator_of(source))
  (rows, dittos) = (read_rows(text, separator), lines_with_dittos(text, separator)) catch _ {
    panic("the source has been read")
  }

  values = values_in(rows, source.shape)
  [
    naming(
      "A quotation mark by itself runs cells together, so write out any ditto on these lines",
      dittos.map(line => "{line}"),
      ", ",
    ),
    // A line with no values may be a group's heading, or just a row with no data.
    naming("These labels have no values, and won't be printed", dataset.unused_labels(), ", "),
    doubt_about_mark(values, source.four_digits),
    naming(
      "These values don't suit that decimal mark, so check how they're set",
      values.filter(value => not source.mark.suits_each_number(value)),
      " · ",
    ),
    naming(
      "These labels are typed in two ways that look alike, so each has two headings",
      dataset.levels.flat_map(twin_labels),
      ", ",
    ),
  ].filter_map(it => it)
}

// Each move has a level's old number and its new one.
pub fn notice_of_moves(moves: [(Size, Size)], dataset: Dataset) -> Text? {
  naming(
    "These levels seem to have moved, and what you set on each goes with it",
    moves.map(((from, to)) => "{dataset.name_in_controls(to)} (was level {from + 1})"),
    ", ",
  )
}

fn naming(opening: Str, items: [Text], joint: Str) -> Text? {
  if items.is_empty() { return none }
  named = items.first_items(most_named)
  others: Text = if items.size > named.size { " and {items.size - named.size} more" } else { "" }
  "{opening}: {named.join(joint)}{others}."
}

fn doubt_about_mark(values: [Text], four_digits: FourDigits) -> Text? {
  if evident_mark(values) is not none { return none }
  for value in values {
    with_comma = Figure.read(value, :comma, four_digits).text()
    with_point = Figure.read(value, :point, four_digits).text()
    if with_comma != with_point {
      return "No number settles the decimal mark, so it's a guess. The value {value} is set as {with_comma} with the comma, and as {with_point} with the point."
    }
  }

  none
}

fn twin_labels(level: Level) -> List<Text> {
  var counts = Map<Text, Int>()
  for label in level.labels { counts.get_or_insert(as_seen(label), 0) += 1 }
  counts.keys().filter(reading => counts[reading] > 1)
}
