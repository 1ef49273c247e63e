// Temporary names in the copy, such as .mirror-1a2b3c4d5e6f, for an entry that's on its way to
// another.
import ./jobs { Folders }
import ./trees

// Returns a path in the folder that neither tree uses.
pub fn spare_path(folders: Folders, folder: Str) -> Text {
  claim if succeeds { trees.parent_of(result) == folder }

  loop {
    path = trees.join(folder, ".mirror-{Random.below(1 << 48).hex(12)}")
    if not folders.source.exists(path) and not folders.mirror.exists(path) { return path }
  }
}

pub spec fn is_spare(path: Str) -> Bool {
  any spare_path(_, _) returned spare { spare == path }
}
