// Makes generated entries of the trees unreadable.
import file_details
import io
import ./pictures { Picture, is_draft, picture_of }
import ../../runs { disk_user }

// Makes one entry of a tree unreadable. Its mode lets it be written or entered, or neither.
pub data Lock { is_in_copy: Bool, entry: u8, can_write: Bool, can_enter: Bool }

// Returns the paths that it locked, in either tree.
pub fn lock_all(locks: [Lock]) -> List<Text> {
  var locked = List<Text>()
  for lock in locks {
    top: Path = if lock.is_in_copy { "to" } else { "from" }
    paths = picture_of(top).filter_map((path, node) => {
      if node.kind is :link or is_draft(path) { none } else { Text(path) }
    })

    if paths.is_empty() { continue }
    path = paths[lock.entry % paths.size]
    mode = (if lock.can_write { 0o200 } else { 0 }) + (if lock.can_enter { 0o100 } else { 0 })
    file_details.set_metadata(io.Folder.open_to_edit(top), path, mode: mode, user: disk_user())
    locked.push(path)
  }

  locked
}

pub fn is_locked_in(tree: Picture, path: Str) -> Bool {
  tree.get(path) is some(node)
    and node.kind is not :link
    and node.user == disk_user()
    and (node.mode & 0o400) == 0
}

pub fn is_in_sight(tree: Picture, path: Str) -> Bool {
  not tree.keys().any(above => path.starts_with("{above}/") and is_locked_in(tree, above))
}
