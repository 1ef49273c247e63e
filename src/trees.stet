// What a scan found in a folder. Paths are relative to its top, as in a/b.txt, and the top is "".
import system { FileTime }

pub type Kind = file | folder | link | special | unreadable

pub type Entry =
  | file(size: Int, modified: FileTime)
  | folder  // All of its names were listed, and each has an entry of its own.
  | link(target: Text)
  | special                   // a pipe, a socket or a device
  | unreadable(reason: Text)  // Nothing is known about this, or about what's below it.

pub fn Entry.kind(self) -> Kind {
  match self {
    :file(_, _) => :file
    :folder => :folder
    :link(_) => :link
    :special => :special
    :unreadable(_) => :unreadable
  }
}

pub data Tree { entries: Map<Text, Entry> = Map() }

// Links count as files.
pub fn Tree.file_count(self) -> Size {
  @entries.count((_, entry) => entry is :file(_, _) | :link(_))
}

pub fn join(folder: Str, name: Str) -> Text {
  if folder.is_empty() { name } else { "{folder}/{name}" }
}

pub fn parent_of(path: Str) -> Str {
  (folder, some(_)) = path.cut_last('/') else return ""
  folder
}

pub fn name_of(path: Str) -> Str { path.cut_last('/').1 else path }

// Whether the path, or a folder above it, couldn't be read. Its absence then means nothing.
pub fn Tree.is_unknown(self, path: Str) -> Bool {
  var above = path
  while not above.is_empty() {
    if @entries.get(above) is some(:unreadable(_)) { return true }
    above = parent_of(above)
  }

  false
}

test "only what's at or below an unreadable folder is unknown" {
  tree = Tree { entries: Map.of_pairs([("a", Entry.folder), ("a/b", Entry.unreadable("denied"))]) }
  expect tree.is_unknown(each("a/b", "a/b/c", "a/b/c/d"))
  expect not tree.is_unknown(each("a", "a/bc", "b", "b/a/b"))
}
