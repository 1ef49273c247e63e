// Takes things out of the copy for good. `runs.carry_out` says when each of these may be called.
import file_details
import io
import ./histories { Keeping }
import ./plans { Deletion }
import ./problems { has_counted, has_had_problem }
import ./report { Tally }
import ./trees
import ./unlocks

// Removes the half-written files of a run that was killed. They would otherwise trip the brake.
pub fn remove_drafts(mirror: io.Folder, drafts: [Text], edit tally: Tally) {
  claim has_counted(old tally, tally)
  claim before unlocks.remove(_, path) {
    drafts.has(path) and trees.is_draft_name(trees.name_of(path))
  }

  for path in drafts {
    if not trees.is_draft_name(trees.name_of(path)) { panic("only drafts are listed") }
    tally.attempt(report.describe_draft(path), () => unlocks.remove(mirror, path))
  }
}

// A folder stays if one of its renames hasn't happened.
pub fn remove_vacated(mirror: io.Folder, paths: [Text], edit tally: Tally) {
  claim has_counted(old tally, tally)

  for path in paths {
    was_removed = unlocks.remove_folder_if_empty(mirror, path) catch e {
      tally.note_failure("can't {report.describe_vacated(path)}", e)
      continue
    }

    if was_removed { tally.note_change(report.describe_vacated(path)) }
  }
}

// No removal is recursive, so a folder stays if it holds anything that the plan doesn't list.
pub fn delete_all(mirror: io.Folder, deletions: [Deletion], keeping: Keeping, edit tally: Tally) {
  claim has_counted(old tally, tally)
  claim before unlocks.remove(_, path) { deletions.any(deletion => deletion.path == path) }
  claim before unlocks.remove(_, path) {
    keeping is :off or histories.was_kept(path) or any deletion in deletions {
      deletion.path == path and deletion.entry is not :file(_, _) | :link(_)
    }
  }

  to_keep = deletions.filter(deletion => deletion.entry is :file(_, _) | :link(_))
  keep_failures = histories.keep_all(mirror, keeping, to_keep.map(deletion => deletion.path))
  for deletion in deletions {
    invariant has_counted(old tally, tally)

    what = report.describe_deletion(deletion)
    match keep_failures.get(deletion.path) {
      some(cause) => tally.note_unkept(what, cause)
      none => tally.attempt(what, () => unlocks.remove(mirror, deletion.path))
    }
  }
}

// A run that has had a problem expires nothing, so this also stops at its own first failure.
pub fn expire_all(mirror: io.Folder, expired: [Text], edit tally: Tally) {
  claim has_counted(old tally, tally)
  claim before io.Folder.remove_tree(_, path, _) {
    (old tally).problems == 0
      and not has_had_problem()
      and any stamp in expired { path == trees.join(".mirror-history", stamp) }
  }

  claim before file_details.set_metadata(_, path, _, _, _, _, _) {
    unlocks.is_in_refused_tree(path) and trees.is_in_history(path)
  }

  for stamp in expired {
    invariant has_counted(old tally, tally)

    if tally.problems > 0 { return }
    tally.attempt(
      report.describe_expiry(stamp),
      () => unlocks.remove_tree(mirror, histories.path_of(stamp)),
    )
  }
}
