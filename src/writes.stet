// Adds and updates entries in the copy. Nothing here is durable until the copy is synced, but a
// file only gets its name once its bytes are.
import file_details
import io
import ./attributes { Attributes, Runner }
import ./edits
import ./histories { Keeping }
import ./jobs { Folders }
import ./plans { Change }
import ./problems { has_counted }
import ./renames { Matches }
import ./report { Tally }
import ./saves
import ./spares
import ./stages
import ./syncs
import ./trees { Kind }
import ./unlocks

spec fn lists(changes: [Change], path: Str, kind: Kind) -> Bool {
  any change in changes { change.path == path and change.entry.kind() == kind }
}

spec fn are_updates_kept(changes: [Change]) -> Bool {
  every change in changes {
    change.action is not :update or histories.was_kept(change.path)
  }
}

// A change that fails is reported, and the others go ahead. A rename that wasn't confirmed, or
// can't be made, becomes an addition.
pub fn apply(
  folders: Folders,
  changes: [Change],
  matched: Matches,
  runner: Runner,
  keeping: Keeping,
  edit tally: Tally,
) {
  proved require renames.is_by_new_path(matched)
  claim has_counted(old tally, tally)
  claim before io.Folder.rename_new(_, from, to, _, _) {
    matched.get(to) is some(found) and found.from == from
  }

  claim before stages.stage(_, change, _, _) { lists(changes, change.path, :file) }
  claim before edits.create_folder(_, path) { lists(changes, path, :folder) }
  claim before edits.create_link(_, path, _) {
    lists(changes, path, :link) or spares.is_spare(path)
  }

  claim before edits.discard_link(_, path) { edits.is_own_link(path) }
  claim before io.Folder.remove(_, path, _) { edits.is_own_link(path) }
  claim before file_details.set_metadata(_, path, _, _, _, _, _) {
    lists(changes, path, :file)
      or lists(changes, path, :folder)
      or (unlocks.was_refused_in(path)
        and any _, found in matched { trees.parent_of(found.from) == path })
  }

  claim before io.Folder.rename(_, _, path, _, _) {
    any change in changes {
      change.path == path and change.entry is :link(_) and change.action is :update
    }
  }

  claim before io.Folder.rename(_, _, path, _, _) { keeping is :off or histories.was_kept(path) }
  claim before stages.stage(_, change, given, _) {
    given == keeping
      and (keeping is :off or change.action is not :update or histories.was_kept(change.path))
  }

  for change in changes {
    invariant has_counted(old tally, tally)

    if change.entry is :folder(wanted) { make_folder(folders.mirror, change, wanted, edit tally) }
  }

  // Otherwise a power cut could lose a new folder, with the files that were moved into it.
  if changes.any(change => change.action is :rename(_)) {
    syncs.sync_or_report(folders, edit tally)
  }

  updates = changes.filter(change => change.action is :update)
  keep_failures = histories.keep_all(folders.mirror, keeping, updates.map(change => change.path))

  var files = List<Change>()
  for planned in changes {
    invariant has_counted(old tally, tally)
    invariant every file in files { lists(changes, file.path, :file) }
    invariant keeping is :off or are_updates_kept(files)

    if keep_failures.get(planned.path) is some(cause) {
      tally.note_unkept(report.describe(planned), cause)
      continue
    }

    change = try_in_place(folders.mirror, planned, matched, runner, edit tally) else continue
    if change.entry is :file(_, _) { files.push(change) }
    if change.entry is :link(target) {
      tally.attempt(report.describe(change), () => edits.make_link(folders, change, target))
    }
  }

  for batch in files.chunks(saves.batch_size) {
    invariant has_counted(old tally, tally)

    prove every file in batch { lists(changes, file.path, :file) }
    prove keeping is :off or are_updates_kept(batch)
    saves.copy_with_retries(folders, batch, runner, keeping, edit tally)
  }
}

// Does what it can with a file or a link that the copy already has, and returns what's left to
// write.
fn try_in_place(
  mirror: io.Folder,
  change: Change,
  matched: Matches,
  runner: Runner,
  edit tally: Tally,
) -> Change? {
  if change.action is :add | :update { return change }

  var entry = change.entry
  if change.action is :rename(_) {
    addition = Change { ..change, action: :add }
    confirmed = matched.get(change.path) else return addition
    confirmed.finish(mirror) catch e {
      tally.note_failure("can't {report.describe(change)}", e)
      return addition
    }

    tally.note_change(report.describe(change))
    entry = confirmed.entry.for_copy(runner)
  }

  if change.entry is not :file(_, _) { return none }
  wanted = entry.attributes() else panic("a file has attributes")

  // If this fails, a fresh copy either mends it or reports the failure.
  edits.set_file_attributes(mirror, change.path, wanted) catch _ {
    return Change { ..change, action: :refresh }
  }

  if change.action is :set_attributes { tally.note_change(report.describe(change)) }
  none
}

// Like a new file, a new folder is private until it has its attributes.
fn make_folder(mirror: io.Folder, change: Change, wanted: Attributes, edit tally: Tally) {
  if change.action is :set_attributes {
    return tally.attempt(
      report.describe(change),
      () => edits.set_attributes(mirror, change.path, wanted),
    )
  }

  edits.create_folder(mirror, change.path) catch e {
    return tally.note_failure("can't {report.describe(change)}", e)
  }

  tally.note_change(report.describe(change))
  edits.set_attributes(mirror, change.path, wanted) catch e {
    tally.note_failure("can't set attributes of folder {change.path}", e)
  }
}
