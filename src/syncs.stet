// Gets a run's changes onto the disk, without visiting the history, which may be huge.
import file_changes
import io
import unix { FileControl }
import ./trees

pub fn sync_copy(mirror: io.Folder) {
  claim if succeeds { io.Folder.sync_tree never failed }
  claim if succeeds { sync_each never failed }
  claim if succeeds {
    io.Folder.sync_tree returned _
      or FileControl.sync_filesystem returned :done
      or sync_each returned _
  }

  if not mirror.exists(trees.history) { return mirror.sync_tree() }

  match FileControl.sync_filesystem(mirror.handle) {
    :done => {}
    :failed(:invalid) => sync_each(mirror)
    :failed(reason) => fail mirror.error("", reason)
    :timed_out | :canceled | :malformed => fail mirror.error("", :other)
  }
}

// For a disk that can't be synced all at once, such as a network share. Like `sync_tree`, this
// passes over what can't be opened, which the run hasn't changed.
fn sync_each(mirror: io.Folder) {
  claim if succeeds { io.Folder.sync_tree never failed }
  claim if succeeds {
    io.Folder.sync never failed and file_changes.sync_reachable never failed
  }

  var files = List<Text>()
  for entry in mirror.list() {
    if entry.name == trees.history { continue }
    if entry.stat.kind is :file { files.push(entry.name) }
    if entry.stat.kind is :folder {
      folder = mirror.subfolder(entry.name) catch io.Error { reason: :denied, .. } { continue }
      folder.sync_tree()
    }
  }

  file_changes.sync_reachable(mirror, files)
  mirror.sync()
}
