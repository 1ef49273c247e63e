// Keeps what a run deletes or overwrites, in a folder of the copy's history, until it expires.
//
// A version is a second hard link to the old entry. So it has all of the entry's attributes, takes
// no copying, and is on the disk before the entry leaves its path. Nothing changes a file in place
// while it has two links, so a version stays as it is even if the entry never does leave.
import file_details
import io
import ./stamps
import ./trees

const private_mode = 0o700

pub type Days = Int where it >= 1, "has to be at least 1"

// What `--keep-days` asks of the run that began at `start`.
pub data Retention { days: Days, start: Moment }

// Where a run keeps things. The folder is only made once there's something to keep.
pub type Keeping =
  | off
  | into(folder: Text)
  | blocked(cause: io.Error)  // The history can't be listed, so no stamp is known to be free.

// Whether something other than a real folder has the history's name.
pub fn is_obstructed(mirror: io.Folder) -> Bool {
  mirror.stat(trees.history) is some(found) and found.kind is not :folder
}

pub fn list_names(mirror: io.Folder) -> List<Text> {
  mirror.list_names(trees.history) catch io.Error { reason: :missing, .. } { [] }
}

// Its name is a stamp more than N times 24 hours before the run's start.
pub spec fn is_due(name: Str, retention: Retention) -> Bool {
  any stamps.parse(parsed) returned some(made) {
    parsed == name and retention.start.micros() - made.micros() > retention.days * 86_400_000_000
  }
}

// Returns where the run is to keep things, and the stamps that have expired, oldest first.
pub fn read_top(mirror: io.Folder, retention: Retention) -> (Keeping, List<Text>) {
  claim if succeeds {
    every stamp in result.1 { is_due(stamp, retention) }
  }

  names = list_names(mirror)
  var expired = List<Text>()
  for name in names {
    if retention.has_expired(name) and is_real_folder(mirror, name) { expired.push(name) }
  }

  (:into(path_of(stamps.first_free(retention.start, Set.of(names)))), expired)
}

pub fn path_of(stamp: Str) -> Text {
  claim every path: Text {
    if trees.is_at_or_below(path, result) { trees.is_in_history(path) }
  }

  trees.join(trees.history, stamp)
}

pub fn is_real_folder(mirror: io.Folder, stamp: Str) -> Bool {
  mirror.stat(path_of(stamp)) is some(found) and found.kind is :folder
}

// The start counts in whole seconds, as a stamp does, so that nothing goes a moment early.
fn Retention.has_expired(self, name: Str) -> Bool {
  claim if result { is_due(name, self) }

  made = stamps.parse(name) else return false
  (@start.seconds() - made.seconds()).ceil_div(24h.seconds()) > @days
}

// The entry has a second name in the history, and that's on the disk.
pub spec fn was_kept(path: Str) -> Bool {
  any link_all(_, _, paths) returned failures { paths.has(path) and not failures.has(path) }
}

// Returns the failure for each path that couldn't be kept. The others are safe from a power cut.
pub fn keep_all(mirror: io.Folder, keeping: Keeping, paths: [Text]) -> Map<Text, io.Error> {
  claim keeping is :off or every path in paths { result.has(path) or was_kept(path) }

  match keeping {
    :off => Map()
    :into(folder) => link_all(mirror, folder, paths) catch e { fail_all(paths, e) }
    :blocked(cause) => fail_all(paths, cause)
  }
}

fn fail_all(paths: [Text], cause: io.Error) -> Map<Text, io.Error> {
  claim every path in paths { result.has(path) }

  var failures = Map<Text, io.Error>()
  for path in paths { failures[path] = cause }
  failures
}

spec fn was_linked(folder: Str, path: Str) -> Bool {
  any file_details.make_hard_link_in(_, from, at) returned _ {
    from == path and at == trees.join(folder, path)
  }
}

// Fails if the history can't be made, or the links can't be synced.
fn link_all(mirror: io.Folder, folder: Str, paths: [Text]) -> Map<Text, io.Error> {
  claim never uses files except [
    files.read,
    io.Folder.make_folders,
    file_details.make_hard_link_in,
    io.Folder.sync_all,
  ]

  claim if succeeds {
    every path in paths { result.has(path) or was_linked(folder, path) }
  }

  claim before file_details.make_hard_link_in(_, _, _) { io.Folder.sync_all never called }
  claim if succeeds and not paths.is_empty() { io.Folder.sync_all returned _ }
  claim before io.Folder.sync_all(_, synced) {
    every file_details.make_hard_link_in(_, _, at) returned _ { synced.has(trees.parent_of(at)) }
  }

  if paths.is_empty() { return Map() }

  mirror.make_folders(trees.history, mode: private_mode, durable: false)
  var failures = Map<Text, io.Error>(), folders = Set.of([Text(""), Text(trees.history)])
  for done, path in paths {
    invariant every earlier in paths[..done] {
      failures.has(earlier) or was_linked(folder, earlier)
    }

    invariant every file_details.make_hard_link_in(_, _, at) returned _ {
      folders.has(trees.parent_of(at))
    }

    version = trees.join(folder, path)
    {
      make_folders(mirror, trees.parent_of(version), edit folders)
      file_details.make_hard_link_in(mirror, path, version)
    } catch e {
      failures[path] = e
    }
  }

  mirror.sync_all(folders.keys())
  failures
}

// Makes the folder and those above it, unless they're in `ready`, and adds them to that. Given the
// whole path, the library would walk to each folder above, which is slow in a deep tree.
fn make_folders(mirror: io.Folder, path: Str, edit ready: Set<Text>) {
  claim every folder in old ready { ready.has(folder) }
  claim if succeeds { ready.has(path) }

  var missing = List<Text>(), above = path
  while not ready.has(above) {
    invariant above == path or missing.has(path)

    missing.push(above)
    above = trees.parent_of(above)
  }

  for folder in reverse missing {
    parent = mirror.subfolder(trees.parent_of(folder))
    parent.make_folders(trees.name_of(folder), mode: private_mode, durable: false)
    ready.add(folder)
  }
}
