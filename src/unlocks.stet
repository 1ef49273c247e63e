// Takes entries out of the copy's folders, even the read-only ones that `cp -a` can leave.
import file_details
import io
import ./attributes { Mode }
import ./trees

// The system has refused to remove or move an entry of this folder, which isn't COPY itself.
pub spec fn was_refused_in(folder: Str) -> Bool {
  (any io.Folder.remove(_, path, _) failed _ { is_directly_in(path, folder) })
    or (any io.Folder.remove_folder_if_empty(_, path, _) failed _ { is_directly_in(path, folder) })
    or (any io.Folder.rename_new(_, path, _, _, _) failed _ { is_directly_in(path, folder) })
}

// The system has refused to remove a whole tree, and this is its top or something in it.
pub spec fn is_in_refused_tree(path: Str) -> Bool {
  any io.Folder.remove_tree(_, top, _) failed _ { trees.is_at_or_below(path, top) }
}

spec fn is_directly_in(path: Str, folder: Str) -> Bool {
  not folder.is_empty() and trees.parent_of(path) == folder
}

pub fn remove(mirror: io.Folder, path: Str) {
  claim before io.Folder.remove(_, removed, _) { removed == path }
  claim if succeeds {
    any io.Folder.remove(_, removed, _) returned _ { removed == path }
  }

  _ = take_out(mirror, path, () => {
    mirror.remove(path, durable: false)
    true
  })
}

// Returns whether it was removed.
pub fn remove_folder_if_empty(mirror: io.Folder, path: Str) -> Bool {
  claim if succeeds {
    any io.Folder.remove_folder_if_empty(_, tried, _) returned was_removed {
      tried == path and was_removed == result
    }
  }

  take_out(mirror, path, () => mirror.remove_folder_if_empty(path, durable: false))
}

pub fn rename_new(mirror: io.Folder, from: Str, to: Str) {
  claim if succeeds {
    any io.Folder.rename_new(_, old_path, new_path, _, _) returned _ {
      old_path == from and new_path == to
    }
  }

  _ = take_out(mirror, from, () => {
    mirror.rename_new(from, to, durable: false)
    true
  })
}

// All of it is due to go, so what's unlocked here isn't locked again.
pub fn remove_tree(mirror: io.Folder, top: Str) {
  require not top.is_empty()
  claim if succeeds {
    any io.Folder.remove_tree(_, removed, _) returned _ { removed == top }
  }

  claim before io.Folder.remove_tree(_, path, _) { path == top }
  claim before file_details.set_metadata(_, path, _, _, _, _, _) {
    is_in_refused_tree(path) and trees.is_at_or_below(path, top)
  }

  mirror.remove_tree(top) catch io.Error { reason: :denied, .. } {
    _ = unlock(mirror, top)
    for entry in mirror.walk(top, enter: _ => true) {
      if entry.stat.kind is :folder { _ = unlock(mirror, trees.join(top, entry.name)) }
    }

    mirror.remove_tree(top)
  }
}

// `attempt` returns whether it took the entry at `path`. If it's denied, it gets a second try with
// the entry's folder unlocked, and the folder only stays that way if the entry was taken.
fn take_out(mirror: io.Folder, path: Str, attempt: fn() -> Bool fails io.Error) -> Bool {
  attempt() catch refusal {
    if refusal.reason is not :denied { fail refusal }
    folder = trees.parent_of(path)
    locked_mode = unlock(mirror, folder) else fail refusal
    was_taken = attempt() catch e {
      file_details.set_metadata(mirror, folder, mode: locked_mode)
      fail e
    }

    if not was_taken { file_details.set_metadata(mirror, folder, mode: locked_mode) }
    was_taken
  }
}

const owner_can_write = 0o200

// Returns the mode that the folder had. It's none for COPY itself, for a folder that isn't
// read-only, and for one that can't be unlocked, such as somebody else's.
fn unlock(mirror: io.Folder, folder: Str) -> Mode? {
  if folder.is_empty() { return none }
  found = try (file_details.metadata_in(mirror, folder) catch _ { none })
  if found.kind is not :folder or (found.mode & owner_can_write) != 0 { return none }
  file_details.set_metadata(mirror, folder, mode: found.mode | owner_can_write) catch _ {
    return none
  }

  found.mode
}
