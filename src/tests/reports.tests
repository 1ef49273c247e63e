// Rule 12 of NOTES.md: one file's failure isn't another's. A run lists what it changed, and reports
// only real problems.
import file_details
import io
import system { OpenFile }
import server/scenarios { CommandResult, main_host, run_command }
import ../exclusions { Pattern }
import ../main { copy_at, run_with_meddling, set_modes, with_trees }
import ../runs {
  Outcome, changes_printed, forget_output, ignore_modes, listed_in, logged, printed, remove_trees,
  run,
}
import ./helpers/faults { rehearse }
import ./helpers/locks { Lock, lock_all }
import ./helpers/pictures { Picture, is_draft, picture_of }
import ./helpers/samples { Item, sketch }
import ./helpers/sketches { draw, sketch_of }

// Saves and links that fail

test "a file that doesn't fit keeps its old version, and the others are copied" with scenarios {
  with_trees("a=1 b={"x".repeat(5000)} c=3", "b=old", () => {
    main_host().edit_disk(disk => { disk.free_bytes = 1000 })
    result = run_command("from to")
    expect result.exit_code == 1
    expect result.stderr.starts_with("mirror: can't update file b: ")
    expect sketch_of("to") == "a=1 b=old c=3"
  })
}

test "a file that takes an addition's name isn't taken for its copy" with scenarios {
  with_trees("a=1 z=2", "", () => {
    (result, _) = run_with_meddling(() => {
      if not io.exists("to/a") { io.open_to_write("to/a").write_at(0, "theirs") }
      true
    })

    if copy_at("a") == "theirs" {
      expect result.stdout.ends_with(
        "Changed:\n  add file z\nFinished with 1 change and 1 problem.\n"
      )
    }
  })
}

test "whichever saves fail, a run lists the files that it saved, and blames only the others"
    with runs {
  draw_batch()
  (source, before) = (picture_of("from"), picture_of("to"))
  var refused = List<Text>()
  for name in ["a", "b", "c", "same"] {
    if each(false, true) { refused.push(name) }
  }

  with Disk = Sticky { refused } { _ = run() }

  check_report(source, before)
  expect logged().size == refused.size
  for name in refused {
    expect logged().any(line => line.ends_with("/{name}: access is denied"))
  }
}

test "whichever call fails, a run lists the files that it saved, and blames only the others"
    with runs {
  trial = rehearse(draw_batch, :failed_call)
  (source, before) = (picture_of("from"), picture_of("to"))
  if trial.strike(trial.each_point()) is none { return }

  // What the scan couldn't read has no place in the plan.
  if logged().any(line => line.starts_with("mirror: can't read ")) { return }
  check_report(source, before)
  expect Set.of(logged()).size <= 1  // After one sync has failed, so does the next.
}

test "a link that can't be replaced leaves nothing behind for the next run to delete" with runs {
  draw("from", "l->new")
  draw("to", "l->old")
  Fs.rename.answer_next(:failed(:denied))
  expect run() == :incomplete and logged().size == 1
  expect sketch_of("to") == "l->old"
}

// No false problems

test "a folder of the copy that can't be listed isn't blamed on an exclusion" with scenarios {
  with_trees("a/b/", "a/b/", () => {
    set_modes("a", 0o300)
    expect run_command("from to {each("", "--exclude Thumbs.db")}") == CommandResult {
      exit_code: 1,
      stdout: "Nothing to change.\nFinished with 0 changes and 1 problem.\n",
      stderr: "mirror: can't read to/a: access is denied\n",
    }
  })
}

test "whatever is locked, a pattern that's in nothing's way changes nothing that a run says" (
  common: List<Item>,
  added: Item?,
  gone: Item?,
  first: Lock,
  second: Lock?,
) with runs {
  Fs.syncs_like_mac = each(false, true)
  (source, mirror) =
    ([added].filter_map(item => item) + common, [gone].filter_map(item => item) + common)
  locks = [some(first), second].filter_map(lock => lock)
  plain = watch_locked(source, mirror, locks, [])
  expect watch_locked(source, mirror, locks, [each("unused", "Thumbs.db")]) == plain
}

// Helpers

// An addition, updates, and a file that has to be copied afresh for its attributes.
fn draw_batch() {
  draw("from", "a=1 d/b=2 d/c=3 l->new same=4")
  draw("to", "d/b=old d/c=0 l->old same=4")
  file_details.chmod("from/same", 0o640)
  io.remove("snapshot")
  file_details.make_hard_link("to/same", "snapshot")
}

// Checks a run's report against what it did to each file, and that it left nothing else behind.
fn check_report(source: Picture, before: Picture) {
  (after, listed) = (picture_of("to"), listed_in(changes_printed()))

  // A save that fails as it begins can leave its unfinished file, which the next run clears
  // unbraked.
  expect after.keys().filter(path => not source.has(path) and not is_draft(path)) == []
  for path, original in source {
    if original.kind is not :file { continue }

    is_listed = listed.has("add file {path}") or listed.has("update file {path}")
    expect is_listed == (after.get(path)?.inode != before.get(path)?.inode)

    is_right = after.get(path) is some(node)
      and node.holds_same(original)
      and node.is_dressed_like(original, :root)
    is_blamed = logged().any(line => line.contains(" file {path}: "))
    expect is_blamed == not is_right
  }
}

// Returns all that a run says about trees with something locked, and removes them.
fn watch_locked(
  source: [Item],
  mirror: [Item],
  locks: [Lock],
  patterns: [Pattern],
) -> (Outcome, Text) {
  ignore_modes(true)
  draw("from", sketch(source))
  draw("to", sketch(mirror))
  _ = lock_all(locks)
  if patterns.has("Thumbs.db") { draw("to", "Thumbs.db=t") }
  ignore_modes(false)

  forget_output()
  outcome = run(1000, patterns: patterns)
  remove_trees()
  (outcome, "{printed()}{logged().join("\n")}")
}

// As in a sticky folder, a save of any of these names can be written, but not put in place.
type Sticky { refused: List<Text>, is_refused: Map<system.FileId, Bool> = Map() }

Sticky is Disk {
  fn draft(
    edit self,
    folder: OpenFile,
    name: [u8],
    overwrite: system.Overwrite,
    mode: Int?,
  ) -> Disk.draft {
    reply = Disk.draft(folder, name, overwrite, mode)
    if reply is :ok(file) { @is_refused[file.id()] = @refused.has(name.utf8_lossy()) }
    reply
  }

  fn publish(self, draft: OpenFile, even_if_canceled: Bool, stays_open: Bool) -> Disk.publish {
    if @is_refused[draft.id()] { return :failed(:denied) }
    Disk.publish(draft, even_if_canceled, stays_open)
  }

  forward open,
    open_like,
    open_to_change,
    open_above,
    save_target,
    draft_in_turn,
    draft_like,
    create_to_replace,
    copy_range,
    read_at,
    read_at_yielding,
    write_at,
    sync,
    sync_yielding,
    resize,
    reserve,
    truncate_and_reopen,
    size,
    stat_file,
    lock,
    is_locked,
    sync_parent,
    unlink,
    keep_open,
    free_space,
    close,
    real_path
}
