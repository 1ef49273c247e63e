// Gets a run's changes onto the disk, without visiting the history, which may be huge, or
// anything that's excluded.
import file_changes
import io
import unix { FileControl }
import ./exclusions { Pattern }
import ./jobs { Folders }
import ./report { Tally }
import ./trees

pub fn sync_or_report(folders: Folders, edit tally: Tally) {
  sync_copy(folders.mirror, folders.patterns) catch e {
    tally.note_failure("can't get the changes onto the disk", e)
  }
}

pub fn sync_copy(mirror: io.Folder, patterns: [Pattern]) {
  claim if succeeds { io.Folder.sync_tree never failed }
  claim if succeeds { sync_each never failed and sync_included never failed }
  claim if succeeds {
    io.Folder.sync_tree returned _
      or FileControl.sync_filesystem returned :done
      or sync_each returned _
      or sync_included returned _
  }

  if patterns.is_empty() and not mirror.exists(trees.history) { return mirror.sync_tree() }

  match FileControl.sync_filesystem(mirror.handle) {
    :done => {}
    :failed(:invalid) if patterns.is_empty() => sync_each(mirror)
    :failed(:invalid) => sync_included(mirror, patterns)
    :failed(reason) => fail mirror.error("", reason)
    :timed_out | :canceled | :malformed => fail mirror.error("", :other)
  }
}

// For a disk that can't be synced all at once, such as a network share. Like `sync_tree`, this
// passes over what can't be opened, which the run hasn't changed.
fn sync_each(mirror: io.Folder) {
  claim if succeeds { io.Folder.sync_tree never failed }
  claim if succeeds {
    io.Folder.sync never failed and file_changes.sync_reachable never failed
  }

  var files = List<Text>()
  for entry in mirror.list() {
    if entry.name == trees.history { continue }
    if entry.stat.kind is :file { files.push(entry.name) }
    if entry.stat.kind is :folder {
      folder = mirror.subfolder(entry.name) catch io.Error { reason: :denied, .. } { continue }
      folder.sync_tree()
    }
  }

  file_changes.sync_reachable(mirror, files)
  mirror.sync()
}

// Like `sync_each`, but it walks the tree itself, since `sync_tree` would enter excluded folders.
fn sync_included(mirror: io.Folder, patterns: [Pattern]) {
  claim if succeeds {
    io.Folder.sync never failed and file_changes.sync_reachable never failed
  }

  var waiting: List<Text> = [""]
  while waiting.pop() is some(folder) {
    names = mirror.list_names(folder) catch io.Error { reason: :denied, .. } { continue }
    var files = List<Text>()
    for name in names {
      path = trees.join(folder, name)
      if trees.stands_apart(path) or exclusions.leaves_out(patterns, path) { continue }
      found = (mirror.stat(path) catch io.Error { reason: :denied, .. } { none }) else continue
      if found.kind is :file { files.push(path) }
      if found.kind is :folder { waiting.push(path) }
    }

    file_changes.sync_reachable(mirror, files)
    mirror.sync(folder)
  }
}
