// The typesetter's own words for some labels, which are printed in place of the author's.
import json { Json }
import ./dataset { Dataset, Level }
import ./wording { curled, tidied }

// `label` is the author's. A table's wordings are kept in the order that they were typed.
pub data Wording is Json { level: Size, label: Text, words: Text }

fn Wording.is_for(self, level: Int, label: Str) -> Bool { @level == level and @label == label }

pub fn words_for(wordings: [Wording], level: Int, label: Str) -> Text? {
  wordings.last_where(it => it.is_for(level, label))?.words
}

// What's typed is read as a label is. If that leaves nothing, the label has no wording.
pub fn with_wording(wordings: [Wording], level: Size, label: Str, typed: Str) -> List<Wording> {
  words = curled(tidied(typed))
  if words_for(wordings, level, label) == words { return wordings }
  others = wordings.filter(it => not it.is_for(level, label))
  if words.is_empty() { others } else { others + [Wording { level, label, words }] }
}

// The table as it's printed.
pub fn reworded(dataset: Dataset, wordings: [Wording]) -> Dataset {
  dataset.relabeled(List.filled_by(dataset.levels.size, level => {
    printed_labels(dataset.levels[level].labels, wordings.filter(it => it.level == level))
  }))
}

// A reader couldn't tell two labels apart that had the same words, so the latest wording that
// clashes is held back. The author's words that then return may clash with another.
fn printed_labels(labels: [Text], take wordings: List<Wording>) -> List<Text> {
  while not wordings.is_empty() {
    printed = with_words(labels, wordings)
    twice = repeated(printed)
    wordings.remove(wordings.find_last_where(it => twice.has(it.words)) else return printed)
  }

  labels
}

fn with_words(labels: [Text], wordings: [Wording]) -> List<Text> {
  chosen = Map.of(wordings, it => (it.label, it.words))
  labels.map(label => chosen.get(label) else label)
}

fn repeated(labels: [Text]) -> Set<Text> {
  var seen = Set<Text>(), twice = Set<Text>()
  for label in labels {
    if seen.has(label) { twice.add(label) } else { seen.add(label) }
  }

  twice
}

// The wordings that aren't printed. `printed` is the dataset as it was reworded by them.
pub fn held_back(wordings: [Wording], dataset: Dataset, printed: Dataset) -> List<Wording> {
  wordings.filter(it => {
    dataset.levels.get(it.level)?.labels.find(it.label) is some(at)
      and printed.levels[it.level].labels[at] != it.words
  })
}

// The wordings whose levels have their labels.
pub fn still_wanted(wordings: [Wording], levels: [Level]) -> List<Wording> {
  wordings.filter(it => levels.get(it.level) is some(level) and level.labels.has(it.label))
}

// The wordings that outlast an edit of the data, which may have added, removed or moved a level.
pub fn carried_over(wordings: [Wording], before: [Level], after: [Level]) -> List<Wording> {
  places = new_places(before, after)
  moved = wordings.filter_map(it => Wording { ..it, level: try places.get(it.level) })
  still_wanted(moved, after)
}

// Pairs each level with what it has become, taking the likeliest pairs first. A level is known by
// its name, or else by having some of its labels in the same place, or else by having most of them.
fn new_places(before: [Level], after: [Level]) -> Map<Size, Size> {
  var pairs = List<((Bool, Bool, Int), Size, Size)>()
  for from, was in before {
    labels = Set.of(was.labels)
    for to, now in after {
      is_namesake = was.name is not none and was.name == now.name
      is_in_place = from == to and before.size == after.size
      shared = now.labels.count(label => labels.has(label))
      if is_namesake or shared > 0 {
        pairs.push(((not is_namesake, not is_in_place, -shared), from, to))
      }
    }
  }

  var places = Map<Size, Size>()
  for (_, from, to) in pairs.sorted() {
    if not places.has(from) and not places.values().has(to) { places[from] = to }
  }

  places
}
