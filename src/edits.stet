// Makes one folder or link in the copy, or sets one entry's attributes. It's for the caller to
// report the change or the failure, and to sync.
import file_details
import io
import system
import unix { FileControl }
import ./attributes { Attributes }
import ./jobs { Folders }
import ./plans { Change }
import ./spares
import ./trees

// Given the whole path, `make_folders` would walk to each folder above, which is slow in a deep
// tree.
pub fn create_folder(mirror: io.Folder, path: Str) {
  claim never uses files except [files.read, io.Folder.make_folders]
  claim before io.Folder.with_parent(_, at, _) { at == path }

  mirror.with_parent(path, (parent, name) => {
    claim before io.Folder.make_folders(_, made, _, _) { made == name }

    // A disk that ignores case may have the folder under another spelling, which isn't a match.
    if parent.exists(name) { fail parent.error(name, :exists) }
    parent.make_folders(name, mode: 0o700, durable: false)
  })
}

// A link can't be changed in place, so an update makes one under a spare name, and renames that.
pub fn make_link(folders: Folders, change: Change, target: Str) {
  if change.action is :add { return create_link(folders.mirror, change.path, target) }

  spare = spares.spare_path(folders, trees.parent_of(change.path))
  create_link(folders.mirror, spare, target)
  folders.mirror.rename(spare, change.path, durable: false) catch e {
    discard_link(folders.mirror, spare)
    fail e
  }
}

// This run made a link there, under a name that neither tree used.
pub spec fn is_own_link(path: Str) -> Bool {
  spares.is_spare(path) and any create_link(_, made, _) returned _ { made == path }
}

// The failed update is what's reported. If this fails too, the link stays, as it does after a
// crash.
pub fn discard_link(mirror: io.Folder, spare: Str) {
  claim before io.Folder.remove(_, path, _) { path == spare }

  mirror.remove(spare, durable: false) catch _ {}
}

// The target is kept as it is, wherever it leads. This program never follows it.
fn create_link(mirror: io.Folder, path: Str, target: Str) {
  claim never uses files except [files.read, FileControl.any_link_in]
  claim before io.Folder.with_parent(_, at, _) { at == path }

  mirror.with_parent(path, (parent, name) => {
    made = FileControl.any_link_in(
      system.raw_name_bytes(target),
      parent.handle,
      system.raw_name_bytes(name),
    )
    if made is :failed(reason) { fail reason }
  })
}

// Refuses a file with a second hard link, which may be in the history, a snapshot or the source.
pub fn set_file_attributes(mirror: io.Folder, path: Str, wanted: Attributes) {
  claim before file_details.set_metadata(_, changed, _, _, _, _, _) {
    any file_details.metadata_in(_, seen) returned some(file) {
      seen == changed and file.links <= 1
    }
  }

  found = file_details.metadata_in(mirror, path) else fail mirror.error(path, :missing)
  if Attributes.of(found).meets(wanted) { return }
  if found.kind is not :file or found.links > 1 { fail mirror.error(path, :changed) }
  set_attributes(mirror, path, wanted)
}

pub fn set_attributes(mirror: io.Folder, path: Str, wanted: Attributes) {
  file_details.set_metadata(
    mirror,
    path,
    mode: wanted.mode,
    modified: wanted.modified,
    user: wanted.user,
    group: wanted.group,
  )
}
