// A way to see all that's in a tree, and to judge it. None of this calls the program's code.
import file_details
import io
import system { FileKind, FileTime }
import ./samples { Person }

// `text` is a file's contents or a link's target.
pub data Node {
  kind: FileKind,
  text: Text,
  mode: Int,
  user: Int,
  group: Int,
  modified: FileTime,
  inode: Int,
}

// What's in a tree, by path.
pub type Picture = Map<Text, Node>

pub fn picture_of(top: Path) -> Picture {
  folder = io.Folder.open_to_read(top)
  var picture = Map<Text, Node>()
  for entry in folder.walk(enter: _ => true) {
    found = file_details.metadata_in(folder, entry.name) else panic("it was listed")
    picture[entry.name] = Node {
      kind: found.kind,
      text: match found.kind {
        :file => folder.read(entry.name).utf8_lossy()
        :link => file_details.link_target_in(folder, entry.name).utf8_lossy()
        else => ""
      },
      mode: found.mode,
      user: found.user,
      group: found.group,
      modified: found.modified,
      inode: found.inode,
    }
  }

  picture
}

pub fn Node.holds_same(self, other: Node) -> Bool { @kind == other.kind and @text == other.text }

// Whether this has the attributes that NOTES.md promises for a copy of `original`.
pub fn Node.is_dressed_like(self, original: Node, runner: Person) -> Bool {
  if @kind is :link { return true }

  keeps_group = runner is :root or original.group == runner.id
  (sticky, owner) = (original.mode / 0o1000 % 2, original.mode / 0o100 % 8)
  (group, others) = (original.mode / 0o10 % 8, original.mode % 8)
  top_digits = if @kind is :folder { sticky * 8 + 7 } else { owner | 4 }
  @mode == top_digits * 0o100 + (if keeps_group { group } else { group & others }) * 0o10 + others
    and @user == (if runner is :root { original.user } else { runner.id })
    and (not keeps_group or @group == original.group)
    and (@kind is :folder or @modified == original.modified)
}

// Expects the folder `to` to be a copy of `source`, as `runner` would make it.
pub fn expect_match(source: Picture, runner: Person = :root) {
  mirror = picture_of("to")
  expect mirror.keys() == source.keys()
  for path, original in source {
    expect mirror[path].holds_same(original)
    expect mirror[path].is_dressed_like(original, runner)
  }
}

// Whether a run deleted nothing. An entry may have been updated, or be moved or on its way to where
// the source has it, and a folder may have gone once all that was in it had moved.
pub fn has_kept(before: Picture, after: Picture, source: Picture) -> Bool {
  before.all((path, held) => {
    if is_draft(path) { return true }
    if held.kind is :folder and before.keys().any(other => other.starts_with("{path}/")) {
      return true
    }

    if after.get(path) is some(node) and node.kind == held.kind {
      if node.holds_same(held) or source.get(path)?.holds_same(node) == true { return true }
    }

    // A file that has moved is copied afresh if its attributes can't be set, so its inode may be
    // new.
    after.any((to, node) => {
      is_wanted = is_aside(to) or source.get(to)?.holds_same(held) == true
      is_wanted and node.holds_same(held) and before.get(to)?.inode != some(node.inode)
    })
  })
}

pub fn is_under(path: Str, tops: [Text]) -> Bool {
  tops.any(top => "{path}/".starts_with("{top}/"))
}

// Whether it's an unfinished save.
pub fn is_draft(path: Str) -> Bool { path.ends_with(".saving~") }

// Whether an entry waits there under a temporary name, on its way to another.
pub fn is_aside(path: Str) -> Bool { path.contains(".mirror-") }
