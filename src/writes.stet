// Adds and updates entries in the copy. Nothing here is durable until the copy is synced, but a
// file only gets its name once its bytes are.
import file_changes { SaveBatch, SaveOptions }
import io
import system
import unix { FileControl }
import ./plans { Change }
import ./report { Tally }
import ./trees

pub data Folders { source: io.Folder, mirror: io.Folder }

// A sync takes far longer than writing a small file, so this many files share one.
const batch_size = 200

// A change that fails is reported, and the others go ahead.
pub fn apply(folders: Folders, changes: [Change], edit tally: Tally) {
  var files = List<Change>()
  for change in changes {
    match change.entry {
      :file(_, _) => files.push(change)
      :folder => tally.attempt(report.describe(change), () => make_folder(folders, change))
      :link(target) => {
        tally.attempt(report.describe(change), () => make_link(folders, change, target))
      }
      :special | :unreadable(_) => panic("a plan only copies files, folders and links")
    }
  }

  for batch in files.chunks(batch_size) { copy_files(folders, batch, edit tally) }
}

fn make_folder(folders: Folders, change: Change) {
  folders.mirror.make_folders(change.path, durable: false)
}

fn make_link(folders: Folders, change: Change, target: Str) {
  if change.action is :add { return create_link(folders.mirror, change.path, target) }

  draft = spare_path(folders, trees.parent_of(change.path))
  create_link(folders.mirror, draft, target)
  folders.mirror.rename(draft, change.path, durable: false)
}

// The target is kept as it is, wherever it leads. This program never follows it.
fn create_link(mirror: io.Folder, path: Str, target: Str) {
  mirror.with_parent(path, (parent, name) => {
    made = FileControl.any_link_in(
      system.raw_name_bytes(target),
      parent.handle,
      system.raw_name_bytes(name),
    )
    if made is :failed(reason) { fail reason }
  })
}

// Returns a path in the folder that neither tree uses.
fn spare_path(folders: Folders, folder: Str) -> Text {
  loop {
    path = trees.join(folder, ".mirror-{Random.below(1 << 48).hex(12)}")
    if not folders.source.exists(path) and not folders.mirror.exists(path) { return path }
  }
}

fn copy_files(folders: Folders, changes: [Change], edit tally: Tally) {
  var staged = List<Change>()
  file_changes.save_many(
    batch => for change in changes {
      stage(folders, change, edit batch) catch e {
        tally.note_failure("can't {report.describe(change)}", e)
        continue
      }

      staged.push(change)
    }
  ) catch e {
    for change in staged {
      tally.note_failure("may have failed to {report.describe(change)}", e)
    }

    return
  }

  for change in staged { tally.note_change(report.describe(change)) }
}

fn stage(folders: Folders, change: Change, edit batch: SaveBatch) {
  original = folders.source.open(change.path)
  options = SaveOptions { overwrite: if change.action is :update { :any_file } else { :nothing } }
  folders.mirror.with_parent(change.path, (parent, name) => {
    batch.stage(parent, name, options, add => {
      original.fail_if_changed(() => original.read_with(chunk => add(chunk)))
    })
  })
}
