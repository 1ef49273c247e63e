// Read-only folders in the copy, which a run unlocks without getting around the brake (rule 3 of
// NOTES.md). crashes.tests strikes such a run with faults.
import file_details
import io
import unix { FileControl }
import server/scenarios { main_host, run_command }
import ../main { approval_in, mode_of, set_modes, success, with_trees }
import ../runs { Outcome, act_as, forget_output, logged, printed, remove_trees, run }
import ../trees
import ./helpers/faults { Night, approval_for }
import ./helpers/pictures { Picture, has_kept, picture_of }
import ./helpers/samples { Item, sketch }
import ./helpers/sketches { draft_name, draw, sketch_of }

// They're no obstacle

test "the copy of a read-only folder can still be updated" with scenarios {
  with_trees("d/a=1", "", () => {
    file_details.chmod("from/d", 0o555)
    file_details.chmod("from/d/a", 0o444)
    expect run_command("from to").exit_code == 0
    file_details.chmod("from/d/a", 0o644)
    io.open_to_write("from/d/a", create: false).write_at(0, "2")
    expect run_command("from to").exit_code == 0
    expect sketch_of("to") == "d/a=2"
  })
}

test "a read-only folder that has left the source is deleted" with scenarios {
  with_trees("a.txt=newer", "a.txt=old ro/x=x", () => {
    set_modes("ro", each(0o755, 0o555))
    changes = ["update file a.txt", "delete file ro/x", "delete folder ro"]
    expect run_command("from to") == success(changes)
    expect sketch_of("to") == "a.txt=newer"
  })
}

test "a read-only folder that was renamed is moved and not copied" with scenarios {
  with_trees("new/x=x", "ro/x=x", () => {
    set_modes("ro", each(0o755, 0o555))
    changes = ["add folder new", "rename file ro/x -> new/x", "remove emptied folder ro"]
    expect run_command("from to --max-deletions 0") == success(changes)
    expect sketch_of("to") == "new/x=x"
  })
}

test "whichever of the copy's folders are read-only, a run does and says the same" (
  source: List<Item>,
  mirror: List<Item>,
  quirks: Quirks,
) with runs {
  night = each(Night.all)
  writable = quirks.map(quirk => Quirk { ..quirk, is_read_only: false })
  expect watch_run(source, mirror, quirks, night) == watch_run(source, mirror, writable, night)
}

// What stays locked

test "a read-only folder whose deletions are held keeps its mode" with scenarios {
  with_trees("a.txt=newer", "a.txt=old ro/x=x", () => {
    mode = each(0o755, 0o555)
    set_modes("ro", mode)
    held = run_command("from to --max-deletions 1")
    expect held.stdout == """
      Plan:
        update file a.txt
        delete file ro/x
        delete folder ro
      Changed:
        update file a.txt
      Finished with 1 change and 0 problems.

      """
    expect sketch_of("to") == "a.txt=newer ro/x=x" and mode_of("to/ro") == mode
    expect run_command("from to --max-deletions 1 {approval_in(held)}").exit_code == 0
    expect sketch_of("to") == "a.txt=newer"
  })
}

test "a held run only unlocks the folders that it takes something from" with scenarios {
  with_trees("new=1", "ro/in/moved=1 ro/in/x=22 ro/stays/y=333", () => {
    set_modes("ro ro/in ro/stays", 0o555)
    expect run_command("from to --max-deletions 0").exit_code == 3
    expect sketch_of("to") == "new=1 ro/in/x=22 ro/stays/y=333"
    expect (mode_of("to/ro"), mode_of("to/ro/in"), mode_of("to/ro/stays")) == (0o555, 0o755, 0o555)
  })
}

test "a folder is locked again if nothing can be taken from it after all" with scenarios {
  // A folder can't be deleted, a rename can't be made, or a folder isn't emptied.
  mirror = each("ro/in/locked=22", "ro/x=1", "ro/in/x=1")
  with_trees("disk/x=1", "disk/ {mirror}", () => {
    main_host().edit_disk(disk => disk.mount("to/disk"))
    if io.exists("to/ro/in/locked") { file_details.chmod("to/ro/in/locked", 0) }
    set_modes("ro", 0o1555)
    first = run_command("from to")
    result = if first.exit_code == 3 { run_command("from to {approval_in(first)}") } else { first }
    expect result.exit_code == 1 and mode_of("to/ro") == 0o1555
  })
}

test "COPY itself is never unlocked" with scenarios {
  with_trees("a=1", "a=1 x=2", () => {
    file_details.chmod("to", 0o555)
    result = run_command("from to")
    expect result.exit_code == 1
    expect result.stderr == "mirror: can't delete file x: to/x: access is denied\n"
    expect mode_of("to") == 0o555
  })
}

test "the copy of an unreadable folder is never unlocked" with scenarios {
  with_trees("a=1 locked/ new=22", "a=1 locked/in/x=22 ro/y=333", () => {
    file_details.chmod("from/locked", 0)
    set_modes("locked locked/in ro", 0o555)
    expect run_command("from to {approval_in(run_command("from to"))}").exit_code == 1
    expect sketch_of("to") == "a=1 locked/in/x=22 new=22"
    expect mode_of("to/locked") == 0o555 and mode_of("to/locked/in") == 0o555
  })
}

// The fake disk lets anybody change a mode, so this scripts what the system says to all but the
// owner.
test "a folder that can't be unlocked is a problem, with the deletion's own error" with runs {
  draw("from", "a=1")
  draw("to", "a=1 ro/x=2")
  file_details.chmod("to/ro", 0o555)
  FileControl.chmod_in.answer_next(:failed(each(:denied, :read_only)))
  expect run() == :incomplete
  expect logged()[0] == "mirror: can't delete file ro/x: to/ro/x: access is denied"
  expect sketch_of("to") == "a=1 ro/x=2" and picture_of("to")["ro"].mode == 0o555
}

// Helpers

// What's to be done to one of the copy's folders.
data Quirk { is_read_only: Bool, has_draft: Bool }

type Quirks = List<Quirk> where it.size > 0

// Returns all that a user could see of a run, and removes the trees.
fn watch_run(source: [Item], mirror: [Item], quirks: [Quirk], night: Night) -> (Outcome, Text) {
  act_as(:clerk)
  draw("from", sketch(source))
  draw("to", sketch(mirror))
  folders = picture_of("to")
    .filter_map((path, node) => if node.kind is :folder { Text(path) } else { none })
  for at, path in folders {
    quirk = quirks[at % quirks.size]
    if quirk.has_draft { draw("to", "{path}/{draft_name}=half") }
    mode = if quirk.is_read_only { 0o1550 } else { 0o1750 }
    file_details.set_metadata(io.Folder.open_to_edit("to"), path, mode: mode)
  }

  before = picture_of("to")
  approval = approval_for(night)
  expect picture_of("to") == before

  forget_output()
  outcome = run(night.limit, approval)
  seen = "{printed()}{logged().join("\n")}\n{sketch_of("to")}"
  expect has_kept_modes(before, picture_of("to"), picture_of("from"))
  expect outcome is not :held or has_kept(before, picture_of("to"), picture_of("from"))

  remove_trees()
  (outcome, seen)
}

// Whether each folder that's left, and that the source doesn't have, kept its mode. One that
// something was taken from may have become writable by its owner.
fn has_kept_modes(before: Picture, after: Picture, source: Picture) -> Bool {
  before.all((folder, held) => {
    node = after.get(folder) else return true
    if held.kind is not :folder or node.kind is not :folder { return true }
    if source.get(folder)?.kind == some(:folder) { return true }

    was_taken_from =
      before.keys().any(path => { trees.parent_of(path) == folder and not after.has(path) })

    node.mode == held.mode or (was_taken_from and node.mode == (held.mode | 0o200))
  })
}
