// What a person should check before setting a table. None of it is sure to be a mistake, so the
// table can still be set.
import unicode
import ../table/dataset { Dataset, Level }
import ./cells { Row, lines_with_dittos, read_rows }
import ./source { Source }

const most_named = 12

// `dataset` is what the source was read as.
pub fn warnings_for(source: Source, dataset: Dataset) -> List<Text> {
  (text, separator) = (source.text[..], source.parted_by())
  (rows, dittos) = (read_rows(text, separator), lines_with_dittos(text, separator)) catch _ {
    panic("the source has been read")
  }

  [
    naming(
      "A quotation mark by itself runs cells together, so write out any ditto on these lines",
      dittos.map(line => "{line}"),
      ", ",
    ),
    // A line with no values may be a group's heading, or just a row with no data.
    naming("These labels have no values, and won't be printed", dataset.unused_labels(), ", "),
    naming(
      "These values don't suit that decimal mark, so check how they're set",
      unsuited_values(source, rows),
      " · ",
    ),
    naming(
      "These labels are typed in two ways that look alike, so each has two headings",
      dataset.levels.flat_map(twin_labels),
      ", ",
    ),
  ].filter_map(it => it)
}

fn naming(opening: Str, items: [Text], joint: Str) -> Text? {
  if items.is_empty() { return none }
  named = items.first_items(most_named)
  others: Text = if items.size > named.size { " and {items.size - named.size} more" } else { "" }
  "{opening}: {named.join(joint)}{others}."
}

fn twin_labels(level: Level) -> List<Text> {
  var counts = Map<Text, Int>()
  for label in level.labels { counts.get_or_insert(as_seen(label), 0) += 1 }
  counts.keys().filter(reading => counts[reading] > 1)
}

// A reader can't see which space was typed, how an accent was, or a character that isn't drawn.
fn as_seen(label: Str) -> Text {
  drawn = unicode.split_where(label, unicode.is_default_ignorable).join("")
  unicode.nfc(unicode.words(drawn).join(" "))
}

fn unsuited_values(source: Source, rows: [Row]) -> List<Text> {
  rows[source.shape.heading_rows..].flat_map(row => {
    values = row.cells[min(source.shape.label_columns, row.cells.size)..]
    values.filter(value => not source.mark.suits_each_number(value))
  })
}
