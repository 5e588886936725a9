// The typesetter's own words for some labels, which are printed in place of the author's.
import json { Json }
import ./dataset { Dataset, Level }
import ./pairing { Pairing }
import ./wording { as_seen, curled, tidied }

// `label` is the author's. A table's wordings are kept in the order that they were typed.
pub data Wording is Json { level: Size, label: Text, words: Text }

fn Wording.is_for(self, level: Int, label: Str) -> Bool { @level == level and @label == label }

pub fn words_for(wordings: [Wording], level: Int, label: Str) -> Text? {
  wordings.last_where(it => it.is_for(level, label))?.words
}

// What's typed is read as a label is. If that leaves nothing, the label has no wording.
pub fn with_wording(wordings: [Wording], level: Size, label: Str, typed: Str) -> List<Wording> {
  spec meant = curled(tidied(typed))
  claim (words_for(result, level, label) else "") == meant
  claim if words_for(result, level, label) is some(kept) { not as_seen(kept).is_empty() }
  claim result.filter(it => not it.is_for(level, label))
    == wordings.filter(it => not it.is_for(level, label))

  words = curled(tidied(typed))
  if words_for(wordings, level, label) == words { return wordings }
  others = wordings.filter(it => not it.is_for(level, label))
  if words.is_empty() { others } else { others + [Wording { level, label, words }] }
}

// The table as it's printed.
pub fn reworded(dataset: Dataset, wordings: [Wording]) -> Dataset {
  claim if wordings.is_empty() { result == dataset }
  claim result.facts == dataset.facts and result.heading == dataset.heading
  claim result.levels.size == dataset.levels.size
  claim every level, sent in dataset.levels {
    has_twins(sent.labels) or has_no_new_twins(result.levels[level].labels, sent.labels)
  }

  claim every level, sent in dataset.levels {
    result.levels[level].name == sent.name
      and are_reworded(result.levels[level].labels, sent.labels, level, wordings)
  }

  dataset.relabeled(List.filled_by(dataset.levels.size, level => {
    printed_labels(dataset.levels[level].labels, level, wordings)
  }))
}

// Each label is in its own place, in its wording if it has one. It only keeps the author's words
// instead if another label is printed in that wording. No two come to read the same.
spec fn are_reworded(printed: [Text], labels: [Text], level: Int, wordings: [Wording]) -> Bool {
  wanted = labels.map(label => words_for(wordings, level, label) else label)
  printed.size == labels.size
    and (every at, label in labels {
      printed[at] == wanted[at] or (printed[at] == label and printed.has(wanted[at]))
    })
    // Nothing is held back unless there's a clash.
    and (has_twins(wanted) or printed == wanted)
    and (has_twins(labels) or not has_twins(printed))
}

// Two labels only look alike in print if both are just as the author sent them.
spec fn has_no_new_twins(printed: [Text], labels: [Text]) -> Bool {
  printed.size == labels.size and every at, words in printed {
    words == labels[at]
      or every other in 0..printed.size { other == at or as_seen(printed[other]) != as_seen(words) }
  }
}

spec fn has_twins(labels: [Text]) -> Bool {
  any later in 0..labels.size {
    any earlier in 0..later { labels[earlier] == labels[later] }
  }
}

// A reader couldn't tell two labels apart that had the same words, so the latest wording that
// clashes is held back. The author's words that then return may clash with another.
fn printed_labels(labels: [Text], level: Int, wordings: [Wording]) -> List<Text> {
  claim are_reworded(result, labels, level, wordings)

  places = wordings.filter(it => it.level == level).filter_map(it => labels.find(it.label))
  if places.is_empty() { return labels }
  var printed = labels.map(label => words_for(wordings, level, label) else label)
  spec wanted = printed
  prove has_twins(labels) or every at, label in labels { wanted[at] == label or places.has(at) }
  loop {
    invariant printed.size == labels.size and (has_twins(wanted) or printed == wanted)
    invariant every at, label in labels {
      printed[at] == wanted[at] or (printed[at] == label and printed.has(wanted[at]))
    }

    twice = repeated(printed)
    clash = places.last_where(at => printed[at] != labels[at] and twice.has(printed[at])) else {
      // Every reworded label has been looked at, so any twins that are left are the author's.
      prove has_twins(labels)
        or every at in 0..labels.size { printed[at] == labels[at] or not twice.has(printed[at]) }

      return printed
    }

    printed[clash] = labels[clash]
  }
}

fn repeated(labels: [Text]) -> Set<Text> {
  claim every at, label in labels {
    result.has(label) == any other in 0..labels.size { other != at and labels[other] == label }
  }

  var seen = Set<Text>(), twice = Set<Text>()
  for done, label in labels {
    invariant every words: Text { seen.has(words) == labels[..done].has(words) }
    invariant every words: Text {
      twice.has(words) == any later in 0..done {
        labels[later] == words and any earlier in 0..later { labels[earlier] == words }
      }
    }

    if seen.has(label) { twice.add(label) } else { seen.add(label) }
  }

  twice
}

// The wordings that aren't printed. `printed` is the dataset as it was reworded by them.
pub fn held_back(wordings: [Wording], dataset: Dataset, printed: Dataset) -> List<Wording> {
  wordings.filter(it => {
    dataset.levels.get(it.level)?.labels.find(it.label) is some(at)
      and printed.levels[it.level].labels[at] != it.words
  })
}

// The wordings that outlast an edit of the data, after which the table has these levels.
pub fn carried_over(wordings: [Wording], pairing: Pairing, after: [Level]) -> List<Wording> {
  // No wording outlasts its label, or is passed to a label with other words.
  claim every kept in result {
    after.get(kept.level) is some(level)
      and level.labels.has(kept.label)
      and wordings.any(it => it.label == kept.label and it.words == kept.words)
  }

  wordings
    .filter_map(it => Wording { ..it, level: try pairing.successor(it.level) })
    .filter(it => after.get(it.level) is some(level) and level.labels.has(it.label))
}
