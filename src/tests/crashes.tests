// Rule 6 of NOTES.md: a crash never leaves half a file under a real name, and the next run finishes
// the work.
import file_details
import io
import unix { FileControl, FileInfo }
import server/scenarios { run_command }
import ../main { with_trees }
import ../runs { Outcome, changes_printed, draw_for, forget_output, logged, printed_code, run }
import ./helpers/faults {
  Fault, FewSpots, Night, Trial, busy_mirror, busy_source, disk_left, draw_busy, rehearse,
}
import ./helpers/pictures { Picture, expect_match, has_kept, is_aside, is_draft, picture_of }
import ./helpers/sketches { draft_name, draw, sketch_of }

// Faults

test "after a crash at any point, every file is whole and the next run finishes" with runs {
  trial = rehearse(draw_busy, :power_cut)
  point = trial.each_point()
  outcome = trial.strike(point, seed: each(0..4))
  if point == trial.last_point { expect outcome == :complete }  // So no point was left out.

  after = sketch_of("to")
  if outcome == :complete { expect after == busy_source }
  for word in after.words() {
    is_hidden = word.starts_with(".") or word.contains("/.")
    is_whole = busy_source.words().has(word) or busy_mirror.words().has(word)
    expect is_hidden or is_whole or word.ends_with("/")
  }

  // The files that are only renamed are never without a copy.
  expect after.contains("=1") and after.contains("=3")

  // A renamed file's old name may be back, and is then a deletion. A half-written file never is.
  forget_output()
  expect run() == :complete
  expect not changes_printed().lines().any(line => line.contains("delete") and line.ends_with("~"))
  expect sketch_of("to") == busy_source
}

test "whichever call fails, success means a match, and the next run finishes" with runs {
  set_time_limit(120s)
  trial = rehearse(draw_busy, :failed_call)
  outcome = trial.strike(trial.each_point())

  after = sketch_of("to")
  if outcome == :complete { expect after == busy_source }
  if outcome == :held {
    expect after.contains("gone=66666") and after.contains("d/x=5555")
  }

  expect after.contains("=1") and after.contains("=3") and after.contains("edit=")
  expect run() == :complete
  expect sketch_of("to") == busy_source and sketch_of("from") == busy_source
}

// The tests above try every point of a routine run, with a power cut and with a failed call.
test "a held or an approved run recovers from a fault at each of its points" with runs {
  set_time_limit(120s)
  trial = rehearse(draw_busy, each(Fault.all), each(Night.held, Night.approved))
  check_recovery(trial, trial.each_point())
}

test "a run on read-only folders recovers from a fault at each of its points" with runs {
  set_time_limit(120s)
  trial = rehearse(draw_read_only, each(Fault.all), each(Night.all))
  check_recovery(trial, trial.each_point())
}

test "any run, held, approved or not, recovers from a fault at any point" (spots: FewSpots)
    with runs {
  set_time_limit(120s)
  trial = rehearse(() => draw_for(:root, spots), each(Fault.all), each(Night.all))
  check_recovery(trial, trial.random_point())
}

// Unfinished saves

test "the plan lists the removal of an unfinished file" with scenarios {
  with_trees("a=1", "{draft_name}=2 a=1", () => {
    expect run_command("from to -n").stdout == "Plan:\n  remove unfinished file {draft_name}\n"
  })
}

test "an unfinished file is cleared, but not from the copy of an unreadable folder" with scenarios {
  with_trees("{draft_name}=1 locked/", "{draft_name}=2 locked/{draft_name}=3", () => {
    file_details.chmod("from/locked", 0)
    result = run_command("from to")
    expect result.exit_code == 1
    expect result.stdout.starts_with("Skipping an unfinished file: {draft_name}\n")
    expect sketch_of("to") == "locked/{draft_name}=3"
  })
}

// Helpers

fn draw_read_only() {
  draw("from", "d=1 new=22")
  draw("to", "d/x=1 ro/gone=333 ro/in/old=22")
  for path in ["d", "ro", "ro/in"] {
    file_details.set_metadata(io.Folder.open_to_edit("to"), path, mode: 0o555)
  }
}

fn check_recovery(trial: Trial, point: Int) {
  (source, before) = (picture_of("from"), picture_of("to"))
  outcome = trial.strike(point)
  with Fs, Disk, FileInfo, FileControl = disk_left() {
    check_aftermath(trial, outcome, source, before)
  }
}

fn check_aftermath(trial: Trial, outcome: Outcome?, source: Picture, before: Picture) {
  (night, after) = (trial.night, picture_of("to"))
  if outcome == :complete { expect_match(source) }
  if outcome == :held or night is :held { expect has_kept(before, after, source) }

  // What has a real name is whole, and what both trees had is still there.
  for path, node in after {
    if is_aside(path) or is_draft(path) { continue }
    expect [source.get(path), before.get(path)].any(whole => whole?.holds_same(node) == true)
  }

  for path, node in before {
    if source.get(path)?.kind == some(node.kind) { expect after.has(path) }
  }

  // Only the brake can stop the next run, and then its own code releases it.
  if run(night.limit, trial.approval) is :held {
    expect night is not :routine or logged().any(line => line.contains("looks emptied"))
    expect has_kept(after, picture_of("to"), source)
    expect run(night.limit, printed_code()) == :complete
  }

  expect_match(source)
  expect picture_of("from") == source
}
