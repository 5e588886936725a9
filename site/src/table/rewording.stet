// The typesetter's own words for some labels, which are printed in place of the author's.
import json { Json }
import ./dataset { Dataset }
import ./wording { curled, tidied }

// `label` is the author's. A table's wordings are kept in the order that they were typed.
pub data Wording is Json { level: Size, label: Text, words: Text }

fn Wording.is_for(self, level: Int, label: Str) -> Bool { @level == level and @label == label }

pub fn words_for(wordings: [Wording], level: Int, label: Str) -> Text? {
  wordings.last_where(it => it.is_for(level, label))?.words
}

// What's typed is read as a label is. If that leaves nothing, the label has no wording.
pub fn with_wording(wordings: [Wording], level: Size, label: Str, typed: Str) -> List<Wording> {
  words = curled(tidied(typed))
  if words_for(wordings, level, label) == words { return wordings }
  others = wordings.filter(it => not it.is_for(level, label))
  if words.is_empty() { others } else { others + [Wording { level, label, words }] }
}

// The table as it's printed.
pub fn reworded(dataset: Dataset, wordings: [Wording]) -> Dataset {
  dataset.relabeled(List.filled_by(dataset.levels.size, level => {
    printed_labels(dataset.levels[level].labels, wordings.filter(it => it.level == level))
  }))
}

// A reader couldn't tell two labels apart that had the same words, so the latest wording that
// clashes is held back. The author's words that then return may clash with another.
fn printed_labels(labels: [Text], take wordings: List<Wording>) -> List<Text> {
  while not wordings.is_empty() {
    printed = with_words(labels, wordings)
    twice = repeated(printed)
    wordings.remove(wordings.find_last_where(it => twice.has(it.words)) else return printed)
  }

  labels
}

fn with_words(labels: [Text], wordings: [Wording]) -> List<Text> {
  chosen = Map.of(wordings, it => (it.label, it.words))
  labels.map(label => chosen.get(label) else label)
}

fn repeated(labels: [Text]) -> Set<Text> {
  var seen = Set<Text>(), twice = Set<Text>()
  for label in labels {
    if seen.has(label) { twice.add(label) } else { seen.add(label) }
  }

  twice
}
