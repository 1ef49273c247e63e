// What a scan found in a folder. Paths are relative to its top, as in a/b.txt, and the top is "".
import system { FileTime }
import ./attributes { Attributes, Runner }

pub type Kind = file | folder | link | special | unreadable

pub type Entry =
  | file(size: Int, attributes: Attributes)
  // All of its names were listed. Each has an entry of its own, unless it's an unfinished save,
  // which is in `Tree.drafts`, or `scan.omission_of` passes over it.
  | folder(attributes: Attributes)
  | link(target: Text)
  | special                   // a pipe, a socket or a device
  | unreadable(reason: Text)  // Nothing is known about this, or about what's below it.

pub fn Entry.kind(self) -> Kind {
  match self {
    :file(_, _) => :file
    :folder(_) => :folder
    :link(_) => :link
    :special => :special
    :unreadable(_) => :unreadable
  }
}

pub fn Entry.for_copy(self, runner: Runner) -> Entry {
  match self {
    :file(size, held) => :file(size, held.for_copy(false, runner))
    :folder(held) => :folder(held.for_copy(true, runner))
    :link(_) | :special | :unreadable(_) => self
  }
}

pub fn Entry.attributes(self) -> Attributes? {
  if self is :file(_, held) | :folder(held) { held } else { none }
}

pub data Tree {
  entries: Map<Text, Entry> = Map(),
  drafts: List<Text> = [],  // the hidden files of saves that haven't finished, which aren't entries
  folder_ids: Set<(Int, Int)> = Set(),  // each folder's device and inode, the top's included
  has_history: Bool = false,  // whether the top has something named `history`, which isn't an entry
  holders: Set<Text> = Set(),  // the folders below the top with something excluded below them
}

// Where the copy keeps old versions. At the top of either tree, it's no part of the comparison.
pub const history = ".mirror-history"

pub spec fn is_in_history(path: Str) -> Bool {
  opaque
  is_at_or_below(path, ".mirror-history")
}

pub fn stands_apart(path: Str) -> Bool {
  claim result == is_in_history(path)

  path.strip_prefix(history) is some(rest) and (rest.is_empty() or rest.starts_with("/"))
}

pub spec fn Tree.leaves_out_history(self) -> Bool {
  (every path, _ in @entries { not is_in_history(path) })
    and (every path in @drafts { not is_in_history(path) })
}

pub spec fn Tree.has_seen(self, path: Str) -> Bool { @entries.has(path) or @drafts.has(path) }

pub spec fn Tree.has_kind(self, path: Str, kind: Kind) -> Bool {
  @entries.get(path) is some(entry) and entry.kind() == kind
}

pub fn Tree.time_of(self, path: Str) -> FileTime? { (try @entries[path].attributes()).modified }

pub fn Tree.is_readable(self) -> Bool { @entries.all((_, entry) => entry is not :unreadable(_)) }

// Returns the unreadable paths at which `other` isn't known to have anything, in order.
pub fn Tree.unreadable_missing_from(self, other: Tree) -> List<Text> {
  claim every path: Text {
    result.has(path) == (@has_kind(path, :unreadable) and not other.has_seen(path))
  }

  var paths = List<Text>()
  for path, entry in @entries {
    if entry is not :unreadable(_) { continue }
    if not other.entries.has(path) and not other.drafts.has(path) { paths.push(path) }
  }

  paths.sorted()
}

pub fn Tree.note_excluded(edit self, path: Str) {
  var above = parent_of(path)
  while not above.is_empty() and not @holders.has(above) {
    @holders.add(above)
    above = parent_of(above)
  }
}

// Links count as files.
pub fn Tree.file_count(self) -> Size {
  @entries.count((_, entry) => entry is :file(_, _) | :link(_))
}

pub fn join(folder: Str, name: Str) -> Text {
  if folder.is_empty() { name } else { "{folder}/{name}" }
}

pub fn parent_of(path: Str) -> Str {
  (folder, some(_)) = path.cut_last('/') else return ""
  folder
}

pub fn name_of(path: Str) -> Str { path.cut_last('/').1 else path }

// A save writes to a file such as .NAME.0123456789abcdef.saving~ until it has finished. The
// library's `is_unfinished` also takes in names that no run makes, which may be a user's files.
pub fn is_draft_name(name: Str) -> Bool {
  stem = name.strip_suffix(".saving~") else return false
  (hidden, some(tag)) = stem.cut_last('.') else return false
  hidden.starts_with(".") and tag.size == 16 and tag.bytes.all(c => c is '0'..='9' | 'a'..='f')
}

pub spec fn is_at_or_below(path: Str, folder: Str) -> Bool {
  0 < folder.size <= path.size
    and path.bytes[..folder.size] == folder.bytes
    and (path.size == folder.size or path.bytes[folder.size] == '/')
}

// What `is_unknown` means, for claims.
pub spec fn Tree.hides(self, path: Str) -> Bool {
  opaque
  any folder, entry in @entries { entry is :unreadable(_) and is_at_or_below(path, folder) }
}

pub proof fn hiding_is_inherited(tree: Tree, path: Str) {
  about tree.hides(parent_of(path))
  claim if tree.hides(parent_of(path)) { tree.hides(path) }
}

pub proof fn history_is_never_hidden(tree: Tree, path: Str) {
  about tree.hides(path)
  claim if tree.leaves_out_history() and is_in_history(path) { not tree.hides(path) }
}

// Whether the path, or a folder above it, couldn't be read. Its absence then means nothing.
pub fn Tree.is_unknown(self, path: Str) -> Bool {
  claim result == @hides(path)

  var above = path
  while not above.is_empty() {
    invariant above.is_empty() or is_at_or_below(path, above)
    invariant every folder, entry in @entries {
      if entry is :unreadable(_) and is_at_or_below(path, folder) { folder.size <= above.size }
    }

    if @entries.get(above) is some(:unreadable(_)) { return true }
    above = parent_of(above)
  }

  false
}

test "only what's at or below an unreadable folder is unknown" {
  folder = Entry.folder(Attributes { mode: 0o755 })
  tree = Tree { entries: Map.of_pairs([("a", folder), ("a/b", Entry.unreadable("denied"))]) }
  expect tree.is_unknown(each("a/b", "a/b/c", "a/b/c/d"))
  expect not tree.is_unknown(each("a", "a/bc", "b", "b/a/b"))
}
