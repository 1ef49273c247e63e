// Copies files in batches, each of which shares one sync, and reports what became of each file.
import file_changes { SaveBatch }
import file_details
import io
import ./attributes { Runner }
import ./edits
import ./histories { Keeping }
import ./jobs { Folders }
import ./plans { Change }
import ./problems { has_counted }
import ./report { Tally }
import ./stages { Staged }

// A sync takes far longer than writing a small file, so this many files share one.
pub const batch_size = 200

// Saves the files as one batch, and tries again with each that another's failure has left unsaved.
pub fn copy_with_retries(
  folders: Folders,
  changes: [Change],
  runner: Runner,
  keeping: Keeping,
  edit tally: Tally,
) {
  claim has_counted(old tally, tally)
  claim before file_details.set_metadata(_, path, _, _, _, _, _) {
    changes.any(change => change.path == path)
  }

  claim before stages.stage(_, change, given, _) { changes.has(change) and given == keeping }

  // Alone in a batch, a file is either saved or reported with its own error.
  for change in copy_once(folders, changes, runner, keeping, edit tally) {
    invariant has_counted(old tally, tally)

    _ = copy_once(folders, [change], runner, keeping, edit tally)
  }
}

// A batch that fails may have saved any of its files, and only gives the error of the first that it
// didn't. This reports that one, and returns the others that weren't saved.
fn copy_once(
  folders: Folders,
  changes: [Change],
  runner: Runner,
  keeping: Keeping,
  edit tally: Tally,
) -> List<Change> {
  claim has_counted(old tally, tally)
  claim every change in result { changes.has(change) }
  claim before file_details.set_metadata(_, path, _, _, _, _, _) {
    changes.any(change => change.path == path)
  }

  claim before stages.stage(_, change, given, _) { changes.has(change) and given == keeping }

  var staged = List<Staged>(), failure: io.Error? = none
  file_changes.save_many(batch => {
    staged = stage_all(folders, changes, keeping, edit batch, edit tally)
  }) catch e {
    failure = e
  }

  var unsaved = List<Change>()
  for file in staged {
    is_saved = (failure is none or stages.has_arrived(folders.mirror, file)) catch e {
      tally.note_failure("may have failed to {report.describe(file.change)}", e)
      continue
    }

    if is_saved {
      finish(folders.mirror, file, runner, edit tally)
    } else {
      unsaved.push(file.change)
    }
  }

  error = failure else return []
  if unsaved.is_empty() {
    tally.note_failure("can't get the changes onto the disk", error)
  } else {
    tally.note_failure("can't {report.describe(unsaved.remove(0))}", error)
  }

  unsaved
}

fn stage_all(
  folders: Folders,
  changes: [Change],
  keeping: Keeping,
  edit batch: SaveBatch,
  edit tally: Tally,
) -> List<Staged> {
  claim has_counted(old tally, tally)
  claim every file in result { changes.has(file.change) }

  var staged = List<Staged>()
  for change in changes {
    file = stages.stage(folders, change, keeping, edit batch) catch e {
      tally.note_failure("can't {report.describe(change)}", e)
      continue
    }

    staged.push(file)
  }

  staged
}

fn finish(mirror: io.Folder, file: Staged, runner: Runner, edit tally: Tally) {
  tally.note_change(report.describe(file.change))
  wanted = file.original.for_copy(runner).attributes() else panic("a file has attributes")
  edits.set_file_attributes(mirror, file.change.path, wanted) catch e {
    tally.note_failure("can't set attributes of file {file.change.path}", e)
  }
}
