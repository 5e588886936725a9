// The typesetter's own words for some labels, which are printed in place of the author's.
import json { Json }
import ./dataset { Dataset, Level }
import ./pairing { Pairing }
import ./tidying { as_seen, curled, read_as_label, tidied }

// `label` is the author's. A table's wordings are kept in the order that they were typed.
pub data Wording is Json { level: Size, label: Text, words: Text }

fn Wording.is_for(self, level: Int, label: Str) -> Bool { @level == level and @label == label }

pub fn Wording.is_blank(self) -> Bool { as_seen(@words).is_empty() }

pub fn words_for(wordings: [Wording], level: Int, label: Str) -> Text? {
  wordings.last_where(it => it.is_for(level, label))?.words
}

// If what's typed has nothing to see, the label has no wording.
pub fn with_wording(wordings: [Wording], level: Size, label: Str, typed: Str) -> List<Wording> {
  spec meant = curled(tidied(typed))
  claim (words_for(result, level, label) else "")
    == if as_seen(meant).is_empty() { "" } else { meant }
  claim if words_for(result, level, label) is some(kept) { not as_seen(kept).is_empty() }
  claim result.filter(it => not it.is_for(level, label))
    == wordings.filter(it => not it.is_for(level, label))

  wording = Wording { level, label, words: read_as_label(typed) }
  others = wordings.filter(it => not it.is_for(level, label))
  if wording.is_blank() { return others }
  if words_for(wordings, level, label) == wording.words { wordings } else { others + [wording] }
}

// The table as it's printed.
pub fn reworded(dataset: Dataset, wordings: [Wording]) -> Dataset {
  claim if wordings.is_empty() { result == dataset }
  claim result.facts == dataset.facts and result.heading == dataset.heading
  claim result.levels.size == dataset.levels.size
  claim every level, sent in dataset.levels {
    result.levels[level].name == sent.name
      and are_reworded(result.levels[level].labels, sent.labels, level, wordings)
  }

  dataset.relabeled(List.filled_by(dataset.levels.size, level => {
    printed_labels(dataset.levels[level].labels, level, wordings)
  }))
}

// Each label is in its own place, in its wording if it has one. It only keeps the author's words
// instead if another label that's printed looks like that wording.
spec fn are_reworded(printed: [Text], labels: [Text], level: Int, wordings: [Wording]) -> Bool {
  wanted = labels.map(label => words_for(wordings, level, label) else label)
  printed.size == labels.size
    and (every at, label in labels {
      printed[at] == wanted[at] or (printed[at] == label and is_taken(wanted[at], printed, at))
    })
    // Nothing is held back unless there's a clash.
    and (has_twins(wanted.map(as_seen)) or printed == wanted)
    and (has_twins(labels) or has_no_new_twins(printed, labels))
}

// Two labels only look alike in print if both are just as the author sent them.
spec fn has_no_new_twins(printed: [Text], labels: [Text]) -> Bool {
  every at, words in printed { words == labels.get(at) or not is_taken(words, printed, at) }
}

// Whether a label, other than the one at `own`, looks like these words.
spec fn is_taken(words: Str, printed: [Text], own: Int) -> Bool {
  any at, other in printed { at != own and as_seen(other) == as_seen(words) }
}

spec fn has_twins(labels: [Text]) -> Bool {
  any later in 0..labels.size {
    any earlier in 0..later { labels[earlier] == labels[later] }
  }
}

// A reader couldn't tell two labels apart that looked alike, so a wording that clashes is held
// back.
fn printed_labels(labels: [Text], level: Int, wordings: [Wording]) -> List<Text> {
  claim are_reworded(result, labels, level, wordings)

  places = wordings.filter(it => it.level == level).filter_map(it => labels.find(it.label))
  if places.is_empty() { return labels }
  wanted = labels.map(label => words_for(wordings, level, label) else label)
  prove has_twins(labels) or every at, label in labels { wanted[at] == label or places.has(at) }
  without_clashes(wanted, labels, places)
}

// Wordings give way to the author's words one at a time, since those may clash with another.
// `places` are the labels that have wordings, in the order that those were typed.
fn without_clashes(wanted: [Text], labels: [Text], places: [Int]) -> List<Text> {
  require wanted.size == labels.size and places.all(at => 0 <= at < labels.size)
  claim have_given_way(result, wanted, labels, places)
  claim every at, words in result { words == wanted[at] or is_taken(wanted[at], result, at) }
  claim every at in places {
    result[at] == labels[at] or not is_taken(result[at], result, at)
  }

  var printed = wanted.list(), looks = wanted.map(as_seen)
  loop {
    invariant have_given_way(printed, wanted, labels, places) and looks.size == printed.size
    invariant every at, words in printed { looks[at] == as_seen(words) }

    // Only one label gives up a look at a time, so another always keeps it.
    invariant every words in wanted { looks.has(as_seen(words)) }
    invariant every at, words in printed {
      words == wanted[at]
        or looks[at] != as_seen(wanted[at])
        or has_lasting_twin(at, looks, labels, places)
    }

    // The latest that clashes goes first. But it wouldn't end a clash to give up a wording that
    // looks like its own label, so that one only goes if the others have left it clashing.
    twice = repeated(looks)
    held = places.last_where(at => twice.has(looks[at]) and looks[at] != as_seen(labels[at]))
      else places.last_where(at => twice.has(looks[at]) and printed[at] != labels[at])
      else return printed

    printed[held] = labels[held]
    looks[held] = as_seen(labels[held])
  }
}

spec fn have_given_way(printed: [Text], wanted: [Text], labels: [Text], places: [Int]) -> Bool {
  printed.size == wanted.size == labels.size
    and (has_twins(wanted.map(as_seen)) or printed == wanted)
    and every at, words in printed {
      words == wanted[at] or (places.has(at) and words == labels[at])
    }
}

// Whether another label has the look of the one at `own`, and would even in the author's words.
spec fn has_lasting_twin(own: Int, looks: [Text], labels: [Text], places: [Int]) -> Bool {
  any at, look in looks {
    at != own
      and look == looks.get(own)
      and (not places.has(at) or (labels.get(at) is some(label) and look == as_seen(label)))
  }
}

fn repeated(labels: [Text]) -> Set<Text> {
  claim every at, label in labels {
    result.has(label) == any other in 0..labels.size { other != at and labels[other] == label }
  }

  var seen = Set<Text>(), twice = Set<Text>()
  for done, label in labels {
    invariant every words: Text { seen.has(words) == labels[..done].has(words) }
    invariant every words: Text {
      twice.has(words) == any later in 0..done {
        labels[later] == words and any earlier in 0..later { labels[earlier] == words }
      }
    }

    if seen.has(label) { twice.add(label) } else { seen.add(label) }
  }

  twice
}

// The wordings that aren't printed. `printed` is the dataset as it was reworded by them.
pub fn held_back(wordings: [Wording], dataset: Dataset, printed: Dataset) -> List<Wording> {
  wordings.filter(it => {
    dataset.levels.get(it.level)?.labels.find(it.label) is some(at)
      and printed.levels[it.level].labels[at] != it.words
  })
}

// The wordings that outlast an edit of the data, after which the table has these levels.
pub fn carried_over(wordings: [Wording], pairing: Pairing, after: [Level]) -> List<Wording> {
  // A wording is kept just when the level that's paired with its own has its label, and is then
  // there.
  claim every kept in result {
    after.get(kept.level) is some(level)
      and level.labels.has(kept.label)
      and pairing.origins.get(kept.level) is some(some(from))
      and wordings.has(Wording { ..kept, level: from })
  }

  claim every wording in wordings {
    every to, origin in pairing.origins {
      if origin == wording.level
          and after.get(to) is some(level)
          and level.labels.has(wording.label) {
        result.has(Wording { ..wording, level: to })
      }
    }
  }

  wordings
    .filter_map(it => Wording { ..it, level: try pairing.successor(it.level) })
    .filter(it => after.get(it.level) is some(level) and level.labels.has(it.label))
}
