// Writes one file's bytes into a batch of saves. The file only gets its name once they're on the
// disk.
import file_changes { SaveBatch, SaveOptions }
import io
import ./contents
import ./histories { Keeping }
import ./jobs { Folders }
import ./plans { Change }
import ./scan
import ./trees { Entry }

// A file that's waiting in a batch.
pub data Staged {
  change: Change,
  original: Entry,     // the source's entry, as it was when it was read
  digest: u64,         // of the bytes that were read
  replaced: io.Stat?,  // what the copy had at the path
}

pub fn stage(folders: Folders, change: Change, keeping: Keeping, edit batch: SaveBatch) -> Staged {
  claim if succeeds { result.change == change }

  // A save replaces nothing but a plain file, and an addition not even that.
  claim never uses files except [files.read, SaveBatch.stage, histories.keep_all]
  claim before io.Folder.with_parent(_, path, _) { path == change.path }
  claim before SaveBatch.stage(_, _, _, options, _) {
    options.overwrite is :nothing
      or (options.overwrite is :any_file and change.action is :update | :refresh)
  }

  claim before SaveBatch.stage(_, _, _, _, _) {
    keeping is :off
      or change.action is not :refresh
      or histories.was_kept(change.path)
      or any contents.has_same_bytes(ours, theirs) returned true {
        ours.name == folders.source.name_of(change.path)
          and theirs.name == folders.mirror.name_of(change.path)
      }
  }

  original = folders.source.open(change.path)
  replaces = change.action is :update | :refresh
  options = SaveOptions { overwrite: if replaces { :any_file } else { :nothing } }
  entry = scan.entry_of(original)
  required_digest = if change.action is :refresh {
    keep_if_different(folders.mirror, keeping, change.path, original)
  } else {
    none
  }

  folders.mirror.with_parent(change.path, (parent, name) => {
    replaced = parent.stat(name)
    var digest: u64 = 0
    batch.stage(parent, name, options, add => {
      digest = contents.read_steady(original, chunk => add(chunk))
      if required_digest is some(required) and required != digest { fail original.error(:changed) }
      if scan.entry_of(original) != entry { fail original.error(:changed) }
    })

    Staged { change, original: entry, digest, replaced }
  })
}

// A refresh usually changes only attributes, which keeps nothing. But a quick run hasn't compared
// the bytes, and the source may have changed since the plan. If the old copy goes unkept for having
// the same bytes, this returns their digest, and the new copy has to have them too.
fn keep_if_different(mirror: io.Folder, keeping: Keeping, path: Str, original: io.File) -> u64? {
  if keeping is :off { return none }
  held = mirror.open(path)
  if contents.has_same_bytes(original, held) { return contents.digest(held) }
  if histories.keep_all(mirror, keeping, [Text(path)]).get(path) is some(cause) { fail cause }
  none
}

// Neither test is enough alone. A refresh has the bytes of the file that it replaces, and on a disk
// that ignores case, another file of the batch may have taken the name.
pub fn has_arrived(mirror: io.Folder, file: Staged) -> Bool {
  found = mirror.stat(file.change.path) else return false
  if found.kind is not :file or file.replaced?.is_same_file(found) == true { return false }
  contents.digest(mirror.open(file.change.path)) == file.digest
}
