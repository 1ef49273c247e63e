// What the claims mean by a problem. The functions that this names only fail, and leave the
// counting to their callers.
import file_changes
import io
import ./edits
import ./report { Tally }
import ./stages
import ./syncs
import ./unlocks

// A problem was reported, or should have been, since a change to the copy failed.
pub spec fn has_had_problem() -> Bool {
  Tally.note_problem called
    or stages.stage failed _
    or edits.create_link failed _
    or edits.create_folder failed _
    or unlocks.remove failed _
    or unlocks.remove_folder_if_empty failed _
    or unlocks.remove_tree failed _
    or io.Folder.rename failed _
    or unlocks.rename_new failed _
    or io.Folder.sync_tree failed _
    or syncs.sync_copy failed _
    or file_changes.save_many failed _
}

// The count hasn't fallen, and has risen if the function that claims this had a problem.
pub spec fn has_counted(earlier: Tally, tally: Tally) -> Bool {
  tally.problems >= earlier.problems
    and (tally.problems > earlier.problems or not has_had_problem())
}
