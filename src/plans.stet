// Works out what would make the copy match the source. The code calls the copy `mirror`, since
// `copy` is a keyword.
import ./attributes { Runner }
import ./trees { Entry, Kind, Tree }

pub type Action = add | update | set_attributes | rename(from: Text)

// `entry` is what the path should hold afterward.
pub data Change { path: Text, entry: Entry, action: Action }

// `entry` is what the copy holds now.
pub data Deletion { path: Text, entry: Entry }

// The lists are carried out in this order.
pub data Plan {
  drafts: List<Text> = [],  // A run that was killed left these files half written.
  changes: List<Change> = [],  // A folder comes before what's in it.
  vacated: List<Text> = [],  // Renames empty these folders, so removing them deletes nothing.
  deletions: List<Deletion> = [],  // A folder comes after what's in it.
  replacements: List<Change> = [],  // These wait until an entry of another type is out of the way.
}

pub fn Plan.is_empty(self) -> Bool {
  @changes.is_empty() and @deletions.is_empty() and @replacements.is_empty()
}

// The source has no such entry, and that isn't just because something couldn't be read.
pub spec fn has_left(source: Tree, deletion: Deletion) -> Bool {
  not source.hides(deletion.path)
    and not (source.entries.get(deletion.path) is some(entry)
      and entry.kind() == deletion.entry.kind())
}

pub spec fn moves_nothing_hidden(changes: [Change], source: Tree) -> Bool {
  every change in changes {
    if change.action is :rename(from) { not source.hides(from) }
  }
}

// The plan deletes only what has left the source, and takes nothing from below an unreadable
// folder.
pub spec fn Plan.is_safe_for(self, source: Tree) -> Bool {
  (every deletion in @deletions { has_left(source, deletion) })
    and (every path in @drafts { not source.hides(path) })
    and (every path in @vacated { not source.hides(path) })
    and moves_nothing_hidden(@changes, source)
    and moves_nothing_hidden(@replacements, source)
}

// `is_same_file` is asked about each path that has a file of the same size in both trees.
pub fn compare(source: Tree, mirror: Tree, runner: Runner, is_same_file: fn(Str) -> Bool) -> Plan {
  claim result.is_safe_for(source)

  var changes = List<Change>(), replacements = List<Change>(), waiting = Set<Text>()
  for path in source.entries.keys().sorted() {
    entry = source.entries[path].for_copy(runner)
    if entry is :special | :unreadable(_) or mirror.is_unknown(path) { continue }

    present = mirror.entries.get(path)
    if present is some(held) and held.kind() == entry.kind() {
      if is_outdated(held, entry, () => is_same_file(path)) {
        changes.push(Change { path, entry, action: :update })
      } else if entry.attributes() is some(wanted) and held.attributes()?.meets(wanted) == false {
        changes.push(Change { path, entry, action: :set_attributes })
      }
    } else if present is not none or waiting.has(trees.parent_of(path)) {
      waiting.add(path)
      replacements.push(Change { path, entry, action: :add })
    } else {
      changes.push(Change { path, entry, action: :add })
    }
  }

  drafts = mirror.drafts.filter(path => not source.is_unknown(path))
  Plan { drafts, changes, deletions: find_deletions(source, mirror), replacements }
}

fn is_outdated(held: Entry, wanted: Entry, has_same_bytes: fn() -> Bool) -> Bool {
  match (held, wanted) {
    (:file(held_size, _), :file(size, _)) => held_size != size or not has_same_bytes()
    (:link(held_target), :link(target)) => held_target != target
    else => false
  }
}

fn find_deletions(source: Tree, mirror: Tree) -> List<Deletion> {
  claim every deletion in result { has_left(source, deletion) }

  var deletions = List<Deletion>()
  for path, entry in mirror.entries {
    if entry is not :unreadable(_) and is_gone(source, path, entry.kind()) {
      deletions.push(Deletion { path, entry })
    }
  }

  deletions.sorted_by(deletion => deletion.path[..]).reversed()
}

// Whether the source is known to have no entry of this kind at the path.
fn is_gone(source: Tree, path: Str, kind: Kind) -> Bool {
  if source.entries.get(path) is some(entry) and entry.kind() == kind { return false }
  not source.is_unknown(path)
}

// Turns additions into renames, and drops the deletions that those make needless. `renames` has the
// old path for each new one.
pub fn Plan.with_renames(self, renames: Map<Text, Text>, mirror: Tree) -> Plan {
  claim every source: Tree {
    if @is_safe_for(source) { result.is_safe_for(source) }
  }

  moved = Set.of(renames.values())
  doomed = Set.of(@deletions.map(deletion => deletion.path))
  if not doomed.has_all(moved) { panic("only what would be deleted is renamed") }

  // Renames can't empty a folder that holds something unreadable, or something to be deleted.
  var occupied = Set<Text>()
  for path, entry in mirror.entries {
    if entry is :unreadable(_) { occupied.add(trees.parent_of(path)) }
  }

  var vacated = List<Text>(), deletions = List<Deletion>(), moved_from = Set<Text>()
  for deletion in @deletions {
    path = deletion.path
    is_vacated = moved_from.has(path) and not occupied.has(path)
    if is_vacated { vacated.push(path) }
    if is_vacated or moved.has(path) {
      moved_from.add(trees.parent_of(path))
    } else {
      occupied.add(trees.parent_of(path))
      deletions.push(deletion)
    }
  }

  Plan {
    drafts: @drafts,
    changes: @changes.map(change => as_rename(change, renames)),
    vacated,
    deletions,
    replacements: @replacements.map(change => as_rename(change, renames)),
  }
}

fn as_rename(change: Change, renames: Map<Text, Text>) -> Change {
  from = renames.get(change.path) else return change
  Change { ..change, action: :rename(from) }
}
