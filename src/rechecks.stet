// Looks at the source again just before the brake decides. What it finds is a problem, and so holds
// the deletions.
import io
import ./plans { Change, Deletion, Plan }
import ./problems { has_counted }
import ./report { Tally }
import ./scan
import ./surveys

pub fn recheck_source(source: io.Folder, plan: Plan, edit tally: Tally) {
  claim has_counted(old tally, tally)

  for deletion in plan.deletions { confirm_gone(source, deletion, edit tally) }

  for change in plan.replacements { confirm_readable(source, change, edit tally) }
}

// The scan may be hours old by now, so this looks at the source again.
fn confirm_gone(source: io.Folder, deletion: Deletion, edit tally: Tally) {
  found = source.stat(deletion.path) catch e {
    // A link has replaced a folder on the way.
    if e.reason is not :link { tally.note_unreadable(e) }
    return
  }

  if found is some(stat) and scan.kind_of(stat.kind) == deletion.entry.kind() {
    tally.note_problem("{source.name_of(deletion.path)} has come back")
  }
}

// A replacement is copied after the deletions, which is too late for the brake to learn of a bad
// disk.
fn confirm_readable(source: io.Folder, change: Change, edit tally: Tally) {
  if change.action is :add and change.entry is :file(_, _) {
    _ = surveys.digest_of(source, change.path, edit tally)
  }
}
