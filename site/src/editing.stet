// What an edit of the data keeps. One pairing of the old levels with the new carries all that was
// set on them: the names and orders in `Edit.new`, and the outlines and wordings in `applied_to`.
import ./files/older_saves
import ./files/source { Problem, Source }
import ./job { Job }
import ./table/pairing { Pairing, TextLevel }
import ./table/rewording { carried_over }

// A source and the levels that its text has, which take a reading of the whole text to find.
pub type Version { source: Source, levels: List<TextLevel> }

pub fn Version.new(source: Source) -> Version {
  levels = source.text_levels()
  Version { source: older_saves.as_any_edit_leaves_it(source, levels.size), levels }
}

fn Version.has_cells_of(self, other: Source) -> Bool {
  @source.text == other.text
    and @source.shape == other.shape
    and @source.separator == other.separator
}

// The text may be changed after a name is typed, so this has the version that it was typed for.
pub type TypedName { version: Version, level: Size, name: Text }

fn TypedName.level_among(self, levels: [TextLevel]) -> Size? {
  Pairing(@version.levels, levels).successor(@level)
}

pub type Edit {
  // What was entered, with the names and orders that its levels have kept or been given.
  pub readonly source: Source,
  // The old and new numbers of each level that's in another place in the text.
  pub readonly moves: List<(Size, Size)>,
  // Whether giving the edit up would lose anything.
  pub readonly has_changes: Bool,
  pairing: Pairing,
  // This is none if nothing had to be paired, so that they weren't looked for.
  levels: List<TextLevel>?,
  typed_names: List<TypedName>,
}

// A new table has no version `before`, and so keeps nothing but the names that are typed for it.
pub fn Edit.new(before: Version?, entered: Source, typed_names: [TypedName] = []) -> Edit {
  found = levels_to_pair(entered, before, typed_names)
  was = before?.levels else []
  now = found else []
  pairing = Pairing(was, now)

  var source = copy entered
  source.orders = pairing.carried(before?.source.orders else [], [])
  source.names = pairing.carried(before?.source.names else [], "")
  for typed in typed_names {
    level = typed.level_among(now) else continue
    source.names.grow_to(level + 1, "")
    source.names[level] = typed.name
  }

  Edit {
    moves: pairing.moves(was, now),
    has_changes: differs_from(source, before),
    source,
    pairing,
    levels: found,
    typed_names,
  }
}

// The typed names, once this one has been typed for a level.
pub fn Edit.names_with(self, level: Size, name: Str) -> List<TypedName> {
  version = Version { source: @source, levels: @levels else @source.text_levels() }
  others = @typed_names.filter(it => it.level_among(version.levels) != level)
  others + [TypedName { version, level, name }]
}

// `job` is the one whose source was edited. Its outlines are kept if the table has the same shape
// and as many levels.
pub fn Edit.applied_to(self, job: Job) -> Job fails Problem {
  received = @source.read()
  levels = received.dataset.levels
  keeps_outlines =
    @source.shape == job.source.shape and levels.size == job.arrangement.level_count()
  Job {
    ..job,
    source: @source,
    arrangement: if keeps_outlines {
      @pairing.arranged_as(job.arrangement)
    } else {
      received.arrangement
    },
    wordings: carried_over(job.wordings, @pairing, levels),
  }
}

// This is asked at every key, so the text is only read if no version has the same cells.
fn levels_to_pair(entered: Source, before: Version?, typed_names: [TypedName]) -> List<TextLevel>? {
  if before is some(it) and it.has_cells_of(entered) { return it.levels }
  if typed_names.last()?.version is some(it) and it.has_cells_of(entered) { return it.levels }
  if before is none and typed_names.is_empty() { none } else { entered.text_levels() }
}

// An order can't be set in the dialog, so one that differs has only gone with its level.
fn differs_from(source: Source, before: Version?) -> Bool {
  began = before?.source else return not source.text.is_blank()
  Source { ..began, orders: source.orders } != source
}
