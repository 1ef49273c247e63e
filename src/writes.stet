// Adds and updates entries in the copy. Nothing here is durable until the copy is synced, but a
// file only gets its name once its bytes are.
import file_changes { SaveBatch, SaveOptions }
import io
import system
import unix { FileControl }
import ./matches { Match }
import ./plans { Change }
import ./report { Tally }
import ./trees

pub data Folders { source: io.Folder, mirror: io.Folder }

// A sync takes far longer than writing a small file, so this many files share one.
const batch_size = 200

// The renames that have been confirmed, by their new paths.
pub type Matches = Map<Text, Match>

// A change that fails is reported, and the others go ahead. A rename that wasn't confirmed, or
// can't be made, becomes an addition.
pub fn apply(folders: Folders, changes: [Change], matched: Matches, edit tally: Tally) {
  for change in changes {
    if change.entry is :folder {
      tally.attempt(report.describe(change), () => make_folder(folders, change))
    }
  }

  // Otherwise a power cut could lose a new folder, with the files that were moved into it.
  if changes.any(change => change.action is :rename(_)) { sync(folders.mirror, edit tally) }

  var files = List<Change>()
  for planned in changes {
    if try_rename(folders, planned, matched, edit tally) { continue }

    change = if planned.action is :rename(_) { Change { ..planned, action: :add } } else { planned }
    if change.entry is :file(_, _) { files.push(change) }
    if change.entry is :link(target) {
      tally.attempt(report.describe(change), () => make_link(folders, change, target))
    }
  }

  for batch in files.chunks(batch_size) { copy_files(folders, batch, edit tally) }
}

pub fn sync(mirror: io.Folder, edit tally: Tally) {
  mirror.sync_tree() catch e { tally.note_failure("can't get the changes onto the disk", e) }
}

fn try_rename(folders: Folders, change: Change, matched: Matches, edit tally: Tally) -> Bool {
  confirmed = matched.get(change.path) else return false
  confirmed.finish(folders.mirror) catch e {
    tally.note_failure("can't {report.describe(change)}", e)
    return false
  }

  tally.note_change(report.describe(change))
  true
}

// Moves aside what the replacements will rename, since it may be in their way, as when the file `a`
// becomes `a/a`. After a crash, the next run finds each as a file that was renamed.
pub fn park(folders: Folders, replacements: [Change], edit matched: Matches, edit tally: Tally) {
  waiting = Set.of(replacements.map(change => change.path))
  for change in replacements {
    edit confirmed = matched.get(change.path) else continue
    var folder = trees.parent_of(change.path)
    while waiting.has(folder) { folder = trees.parent_of(folder) }
    confirmed.park(folders.mirror, spare_path(folders, folder)) catch e {
      tally.note_failure("can't move {confirmed.from} aside", e)
    }
  }
}

// A folder stays if one of its renames hasn't happened.
pub fn remove_vacated(mirror: io.Folder, paths: [Text], edit tally: Tally) {
  for path in paths {
    was_removed = mirror.remove_folder_if_empty(path, durable: false) catch e {
      tally.note_failure("can't {report.describe_vacated(path)}", e)
      continue
    }

    if was_removed { tally.note_change(report.describe_vacated(path)) }
  }
}

fn make_folder(folders: Folders, change: Change) {
  folders.mirror.make_folders(change.path, durable: false)
}

fn make_link(folders: Folders, change: Change, target: Str) {
  if change.action is :add { return create_link(folders.mirror, change.path, target) }

  draft = spare_path(folders, trees.parent_of(change.path))
  create_link(folders.mirror, draft, target)
  folders.mirror.rename(draft, change.path, durable: false)
}

// The target is kept as it is, wherever it leads. This program never follows it.
fn create_link(mirror: io.Folder, path: Str, target: Str) {
  mirror.with_parent(path, (parent, name) => {
    made = FileControl.any_link_in(
      system.raw_name_bytes(target),
      parent.handle,
      system.raw_name_bytes(name),
    )
    if made is :failed(reason) { fail reason }
  })
}

// Returns a path in the folder that neither tree uses.
fn spare_path(folders: Folders, folder: Str) -> Text {
  loop {
    path = trees.join(folder, ".mirror-{Random.below(1 << 48).hex(12)}")
    if not folders.source.exists(path) and not folders.mirror.exists(path) { return path }
  }
}

fn copy_files(folders: Folders, changes: [Change], edit tally: Tally) {
  var staged = List<Change>()
  file_changes.save_many(
    batch => for change in changes {
      stage(folders, change, edit batch) catch e {
        tally.note_failure("can't {report.describe(change)}", e)
        continue
      }

      staged.push(change)
    }
  ) catch e {
    for change in staged {
      tally.note_failure("may have failed to {report.describe(change)}", e)
    }

    return
  }

  for change in staged { tally.note_change(report.describe(change)) }
}

fn stage(folders: Folders, change: Change, edit batch: SaveBatch) {
  original = folders.source.open(change.path)
  options = SaveOptions { overwrite: if change.action is :update { :any_file } else { :nothing } }
  folders.mirror.with_parent(change.path, (parent, name) => {
    batch.stage(parent, name, options, add => {
      original.fail_if_changed(() => original.read_with(chunk => add(chunk)))
    })
  })
}
