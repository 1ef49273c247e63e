// Works out what would make the copy match the source. The code calls the copy `mirror`, since
// `copy` is a keyword.
import ./attributes { Runner }
import ./trees { Entry, Kind, Tree }

// No plan has a `refresh`. It's the new copy that a run makes of a file whose attributes it can't
// set.
pub type Action = add | update | set_attributes | rename(from: Text) | refresh

// `entry` is what the path should hold afterward.
pub data Change { path: Text, entry: Entry, action: Action }

// `entry` is what the copy holds now.
pub data Deletion { path: Text, entry: Entry }

// The lists are carried out in this order.
pub data Plan {
  drafts: List<Text> = [],  // A run that was killed left these files half written.
  changes: List<Change> = [],  // A folder comes before what's in it.
  vacated: List<Text> = [],  // Renames empty these folders, so removing them deletes nothing.
  deletions: List<Deletion> = [],  // A folder comes after what's in it.
  replacements: List<Change> = [],  // These wait until an entry of another type is out of the way.
  expired: List<Text> = [],  // the stamps of the history's folders that are due to go, oldest first
}

pub fn Plan.is_empty(self) -> Bool { self == Plan {} }

// The source has no such entry, and that isn't just because something couldn't be read.
pub spec fn has_left(source: Tree, deletion: Deletion) -> Bool {
  not source.hides(deletion.path)
    and not (source.entries.get(deletion.path) is some(entry)
      and entry.kind() == deletion.entry.kind())
}

pub spec fn moves_nothing_hidden(changes: [Change], source: Tree) -> Bool {
  every change in changes {
    if change.action is :rename(from) { not source.hides(from) }
  }
}

// The plan deletes only what has left the source, and takes nothing from below an unreadable
// folder.
pub spec fn Plan.is_safe_for(self, source: Tree) -> Bool {
  (every deletion in @deletions { has_left(source, deletion) })
    and (every path in @drafts { not source.hides(path) })
    and (every path in @vacated { not source.hides(path) })
    and moves_nothing_hidden(@changes, source)
    and moves_nothing_hidden(@replacements, source)
}

// The copy has an entry there that has left the source, so it's due to go.
pub spec fn is_surplus(source: Tree, mirror: Tree, path: Str) -> Bool {
  mirror.entries.get(path) is some(held)
    and not source.hides(path)
    and not source.has_kind(path, held.kind())
}

// It writes what the source has at that path. It only alters an entry of the same type, and only
// moves one that's due to go.
pub spec fn is_called_for(change: Change, source: Tree, mirror: Tree) -> Bool {
  not source.hides(change.path)
    and source.has_kind(change.path, change.entry.kind())
    and match change.action {
      :add => true
      :update | :set_attributes => mirror.has_kind(change.path, change.entry.kind())
      :rename(from) => is_surplus(source, mirror, from)
      :refresh => false
    }
}

// What comes before the deletions doesn't write where something is due to go, so it can't get
// around the brake, or disturb an entry that's waiting to be renamed.
pub spec fn Plan.fits(self, source: Tree, mirror: Tree) -> Bool {
  (every change in @changes {
    is_called_for(change, source, mirror) and not is_surplus(source, mirror, change.path)
  })
    and (every change in @replacements { is_called_for(change, source, mirror) })
    and (every deletion in @deletions { is_surplus(source, mirror, deletion.path) })
    and (every deletion in @deletions { mirror.has_kind(deletion.path, deletion.entry.kind()) })
    and (every path in @drafts { mirror.drafts.has(path) })
    and (every path in @vacated { is_surplus(source, mirror, path) })
}

pub spec fn moves_from(changes: [Change], path: Str) -> Bool {
  any change in changes { change.action is :rename(from) and from == path }
}

// Whether the entry goes without being counted as a deletion.
pub spec fn Plan.clears(self, path: Str) -> Bool {
  moves_from(@changes, path) or moves_from(@replacements, path) or @vacated.has(path)
}

// A folder only escapes the count if a rename takes something out of it, or out of one below it.
pub spec fn Plan.vacates_by_renames(self) -> Bool {
  every folder in @vacated {
    any path: Text { @clears(path) and trees.parent_of(path) == folder }
  }
}

// `is_same_file` is asked about each path that has a file of the same size in both trees. Nothing
// is written at the paths in `blocked`.
pub fn compare(
  source: Tree,
  mirror: Tree,
  blocked: Set<Text>,
  runner: Runner,
  is_same_file: fn(Str) -> Bool,
) -> Plan {
  claim result.is_safe_for(source)
  claim result.fits(source, mirror) and result.vacated.is_empty()

  var changes = List<Change>(), replacements = List<Change>(), waiting = Set<Text>()
  for path in source.entries.keys().sorted() {
    entry = source.entries[path].for_copy(runner)
    if entry is :special | :unreadable(_) { continue }
    if source.is_unknown(path) or mirror.is_unknown(path) or blocked.has(path) { continue }

    present = mirror.entries.get(path)
    if present is some(held) and held.kind() == entry.kind() {
      if is_outdated(held, entry, () => is_same_file(path)) {
        changes.push(Change { path, entry, action: :update })
      } else if entry.attributes() is some(wanted) and held.attributes()?.meets(wanted) == false {
        changes.push(Change { path, entry, action: :set_attributes })
      }
    } else if present is not none or waiting.has(trees.parent_of(path)) {
      waiting.add(path)
      replacements.push(Change { path, entry, action: :add })
    } else {
      changes.push(Change { path, entry, action: :add })
    }
  }

  drafts = mirror.drafts.filter(path => not source.is_unknown(path))
  Plan { drafts, changes, deletions: find_deletions(source, mirror), replacements }
}

fn is_outdated(held: Entry, wanted: Entry, has_same_bytes: fn() -> Bool) -> Bool {
  match (held, wanted) {
    (:file(held_size, _), :file(size, _)) => held_size != size or not has_same_bytes()
    (:link(held_target), :link(target)) => held_target != target
    else => false
  }
}

// A folder has to stay while something excluded is below it.
fn find_deletions(source: Tree, mirror: Tree) -> List<Deletion> {
  claim every deletion in result { has_left(source, deletion) }
  claim every deletion in result { is_surplus(source, mirror, deletion.path) }
  claim every deletion in result { mirror.has_kind(deletion.path, deletion.entry.kind()) }

  var deletions = List<Deletion>()
  for path, entry in mirror.entries {
    if entry is :unreadable(_) or mirror.holders.has(path) { continue }
    if is_gone(source, path, entry.kind()) { deletions.push(Deletion { path, entry }) }
  }

  deletions.sorted_by(deletion => deletion.path[..]).reversed()
}

// Whether the source is known to have no entry of this kind at the path.
fn is_gone(source: Tree, path: Str, kind: Kind) -> Bool {
  if source.entries.get(path) is some(entry) and entry.kind() == kind { return false }
  not source.is_unknown(path)
}

// Turns additions into renames, and drops the deletions that those make needless. `renames` has the
// old path for each new one.
pub fn Plan.with_renames(self, renames: Map<Text, Text>, mirror: Tree) -> Plan {
  claim every source: Tree {
    if @is_safe_for(source) { result.is_safe_for(source) }
  }

  claim every source: Tree {
    if @fits(source, mirror) { result.fits(source, mirror) }
  }

  claim result.vacates_by_renames()

  changes = @changes.map(change => as_rename(change, renames))
  replacements = @replacements.map(change => as_rename(change, renames))
  moved = moved_by(changes).union(moved_by(replacements))
  doomed = Set.of(@deletions.map(deletion => deletion.path))
  if not doomed.has_all(moved) { panic("only what would be deleted is renamed") }

  prove every path in moved {
    any deletion in @deletions { deletion.path == path }
  }

  prove every change in changes {
    if change.action is :rename(from) { moved.has(from) }
  }

  prove every change in replacements {
    if change.action is :rename(from) { moved.has(from) }
  }

  prove every source: Tree {
    if @is_safe_for(source) {
      every path in moved { not source.hides(path) }
    }
  }

  prove every source: Tree {
    if @fits(source, mirror) {
      every path in moved { is_surplus(source, mirror, path) }
    }
  }

  (vacated, deletions) = sort_out(@deletions, moved, mirror)
  Plan { drafts: @drafts, changes, vacated, deletions, replacements, expired: @expired }
}

// Returns the folders that the moves will empty, and the deletions that are still needed.
fn sort_out(doomed: [Deletion], moved: Set<Text>, mirror: Tree) -> (List<Text>, List<Deletion>) {
  claim every path in result.0 {
    any deletion in doomed { deletion.path == path }
  }

  claim every deletion in result.1 { doomed.has(deletion) }
  claim every folder in result.0 { is_above_any(folder, moved, result.0) }

  // Renames can't empty a folder that holds something unreadable, or something to be deleted.
  var occupied = Set<Text>()
  for path, entry in mirror.entries {
    if entry is :unreadable(_) { occupied.add(trees.parent_of(path)) }
  }

  var vacated = List<Text>(), deletions = List<Deletion>(), moved_from = Set<Text>()
  for deletion in doomed {
    invariant every folder in moved_from { is_above_any(folder, moved, vacated) }

    path = deletion.path
    is_vacated = moved_from.has(path) and not occupied.has(path)
    if is_vacated { vacated.push(path) }
    if is_vacated or moved.has(path) {
      moved_from.add(trees.parent_of(path))
    } else {
      occupied.add(trees.parent_of(path))
      deletions.push(deletion)
    }
  }

  (vacated, deletions)
}

spec fn is_above_any(folder: Str, moved: Set<Text>, vacated: [Text]) -> Bool {
  (any path in moved { trees.parent_of(path) == folder })
    or any path in vacated { trees.parent_of(path) == folder }
}

fn moved_by(changes: [Change]) -> Set<Text> {
  claim every path: Text { result.has(path) == moves_from(changes, path) }

  var moved = Set<Text>()
  for change in changes {
    if change.action is :rename(from) { moved.add(from) }
  }

  moved
}

fn as_rename(change: Change, renames: Map<Text, Text>) -> Change {
  from = renames.get(change.path) else return change
  Change { ..change, action: :rename(from) }
}
