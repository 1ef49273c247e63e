// Gets a run's changes onto the disk, without visiting the history, which may be huge, or
// anything that's excluded.
import file_changes
import io
import unix { FileControl }
import ./exclusions { Pattern }
import ./jobs { Folders }
import ./report { Tally }
import ./scan
import ./trees

pub fn sync_or_report(folders: Folders, edit tally: Tally) {
  sync_copy(folders.mirror, folders.patterns) catch e {
    tally.note_failure("can't get the changes onto the disk", e)
  }
}

fn sync_copy(mirror: io.Folder, patterns: [Pattern]) {
  claim if succeeds {
    io.Folder.sync_tree never failed and sync_by_walking never failed
  }

  claim if succeeds {
    io.Folder.sync_tree returned _
      or FileControl.sync_filesystem returned :done
      or sync_by_walking returned _
  }

  // The library's way is best, since a small copy then doesn't wait for what other programs have
  // written to the same disk. But it may visit everything, so there has to be nothing to avoid.
  if patterns.is_empty() and not mirror.exists(trees.history) { return mirror.sync_tree() }

  // Syncing the whole disk visits nothing. Some disks can't do that, such as a network share.
  match FileControl.sync_filesystem(mirror.handle) {
    :done => {}
    :failed(:invalid) => sync_by_walking(mirror, patterns)
    :failed(reason) => fail mirror.error("", reason)
    :timed_out | :canceled | :malformed => fail mirror.error("", :other)
  }
}

// Syncs each file and folder that a scan would look at. Like `sync_tree`, this passes over what
// can't be opened, which the run hasn't changed.
fn sync_by_walking(mirror: io.Folder, patterns: [Pattern]) {
  claim if succeeds { io.Folder.sync_tree never failed }
  claim if succeeds {
    io.Folder.sync never failed and file_changes.sync_reachable never failed
  }

  var waiting: List<Text> = [""]
  while waiting.pop() is some(folder) {
    names = mirror.list_names(folder) catch io.Error { reason: :denied, .. } { continue }
    var files = List<Text>()
    for name in names {
      path = trees.join(folder, name)
      if scan.omission_of(patterns, path) is not none { continue }
      found = (mirror.stat(path) catch io.Error { reason: :denied, .. } { none }) else continue
      if found.kind is :file { files.push(path) }
      if found.kind is not :folder { continue }

      // With no pattern there's nothing to avoid below the top, and the library's walk is faster.
      if patterns.is_empty() {
        whole = mirror.subfolder(path) catch io.Error { reason: :denied, .. } { continue }
        whole.sync_tree()
      } else {
        waiting.push(path)
      }
    }

    file_changes.sync_reachable(mirror, files)
    mirror.sync(folder)
  }
}
