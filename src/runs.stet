// One run, from the scans to the last change.
import io
import ./contents
import ./plans { Plan }
import ./report { Tally }
import ./scan
import ./trees { Tree }
import ./writes { Folders }

pub table Outcome | exit_code: u8 {
  complete        | 0
  incomplete      | 1
}

fn outcome_of(tally: Tally) -> Outcome {
  if tally.problems > 0 { :incomplete } else { :complete }
}

// Shows the plan, and changes nothing.
pub fn preview(folders: Folders) -> Outcome {
  var tally = Tally.new()
  report.show_plan(make_plan(folders, edit tally))
  outcome_of(tally)
}

// Fails only if the top of a tree can't be listed, and then nothing has changed.
pub fn carry_out(folders: Folders) -> Outcome {
  var tally = Tally.new()
  plan = make_plan(folders, edit tally)
  report.show_plan(plan)

  writes.apply(folders, plan.changes, edit tally)
  sync(folders.mirror, edit tally)
  tally.show()
  outcome_of(tally)
}

fn make_plan(folders: Folders, edit tally: Tally) -> Plan {
  source = read_tree(folders.source, edit tally)
  mirror = read_tree(folders.mirror, edit tally)
  plans.compare(source, mirror, path => is_same_file(folders, path))
}

fn read_tree(top: io.Folder, edit tally: Tally) -> Tree {
  tree = scan.read_tree(top)
  for path, entry in tree.entries {
    if entry is :unreadable(reason) {
      tally.note_problem("can't read {top.name_of(path)}: {reason}")
    }
  }

  tree
}

// A file that can't be compared is copied again, which either mends it or reports the failure.
fn is_same_file(folders: Folders, path: Str) -> Bool {
  contents.has_same_bytes(folders.source.open(path), folders.mirror.open(path)) catch _ { false }
}

fn sync(mirror: io.Folder, edit tally: Tally) {
  mirror.sync_tree() catch e { tally.note_failure("can't get the changes onto the disk", e) }
}
