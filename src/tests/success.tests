// Rule 5 of NOTES.md: when a run reports success, the copy matches the source.
import file_details
import io
import system { FileTime }
import server/scenarios { CommandResult, check_concurrent, run_command }
import ../attributes { Attributes }
import ../main { attributes_of, idle, success, with_trees }
import ../runs {
  calls_made_by_run, changes_printed, draw_for, dry_run, forget_output, logged, printed,
  printed_code, run, run_approved,
}
import ./helpers/pictures { expect_match, picture_of }
import ./helpers/samples { Item, Person, Spot, sketch }
import ./helpers/sketches { draw, sketch_of }

// Entries and their bytes

test "a run shows its plan, carries it out and lists what changed" with scenarios {
  with_trees("edited=2 l->b new/a=3 same=1", "edited=1 l->a same=1", () => {
    expect run_command("from to") == CommandResult {
      stdout: """
        Plan:
          update file edited
          update link l
          add folder new
          add file new/a
        Changed:
          add folder new
          update link l
          update file edited
          add file new/a
        Finished with 4 changes and 0 problems.

        """,
    }

    expect sketch_of("to") == sketch_of("from")
    expect run_command("from to -n").stdout == "Nothing to change.\n"
  })
}

test "any type of entry can become any other" with scenarios {
  (before, after) = (each("x=1", "x/", "x/y/z=2", "x->k", "x|"), each("x=3", "x/y=4", "x->k/k"))
  with_trees("k/y/z=0 {after}", "k/y/z=0 {before}", () => {
    expect run_command("from to").exit_code == 0
    expect sketch_of("to") == "k/y/z=0 {after}"
  })
}

test "a pipe in the source is skipped, and the run says so" with scenarios {
  with_trees("a=1 p|", "", () => {
    result = run_command("from to")
    expect result.exit_code == 0
    expect result.stdout.starts_with("Skipping a pipe, socket or device: p\n")
    expect sketch_of("to") == "a=1"
  })
}

test "any copy comes to match any source" (source: List<Item>, mirror: List<Item>, limit: u8)
    with runs {
  draw("from", sketch(source))
  draw("to", sketch(mirror))
  (wanted, before) = (sketch_of("from"), sketch_of("to"))

  if run(limit % 3) is :held {
    expect has_lost_nothing(before)
    expect not printed().contains("Changed:") or not changes_printed().contains("delete")
    expect run(limit % 3, printed_code()) == :complete
  } else {
    expect changes_printed().count("  delete ") <= limit % 3
  }

  expect logged().all(line => not line.contains("can't"))
  expect sketch_of("to") == wanted and sketch_of("from") == wanted

  forget_output()
  expect run(0) == :complete
  expect printed().starts_with("Nothing to change.")
}

test "a disk that ignores case doesn't pass one folder off as two" with runs {
  draw("from", each("D/ k=1", "D/a=2 d/b=3 k=1"))
  draw("to", "d/ k=1")
  wanted = sketch_of("from")
  Fs.ignores_case = true
  expect run() is not :complete or sketch_of("to") == wanted
}

test "two runs at once act as if one ran after the other" with scenarios {
  with_trees("a=2 b/c=3", "a=1", () => {
    check_concurrent("from to", "from to", busy: ["another run is using the copy"])
  })
}

// Most of these paths are longer than the system takes in one call.
test "making a deep tree takes not much more than looking it over" with runs {
  draw("from", "{"d".repeat(250)}/".repeat(60))
  draw("to", "")
  (first, second) = (calls_made_by_run(), calls_made_by_run())
  expect first <= 2 * second
}

// Attributes, and --quick

test "an added, updated, renamed or unchanged file gets the source's attributes" with scenarios {
  with_trees("d/a=1", each("", "d/a=2", "old=1", "d/a=1"), () => {
    from = io.Folder.open_to_edit("from")
    time = FileTime.from_seconds(5, 6)
    file_details.set_metadata(from, "d/a", mode: 0o440, modified: time, user: 7, group: 8)
    file_details.set_metadata(from, "d", mode: 0o750, user: 7)
    expect run_command("from to").exit_code == 0
    expect attributes_of("to/d/a") == Attributes { mode: 0o440, user: 7, group: 8, modified: time }
    expect attributes_of("to/d") == attributes_of("from/d")
    expect run_command("from to -n").stdout == "Nothing to change.\n"
  })
}

test "--quick trusts a file's size and time, but never for a rename" with scenarios {
  with_trees("a=1 b=2 new=3", "a=4 b=5 old=6", () => {
    file_details.set_times("from/b", FileTime.from_seconds(9), FileTime.from_seconds(9))
    expect run_command("from to --quick").exit_code == 0
    expect sketch_of("to") == "a=4 b=2 new=3"
  })
}

test "a quick run copies files that are at rest, even empty ones" with scenarios {
  with_trees("db=00000002-rows-00000002 empty= z=z", "db=00000001-00000001", () => {
    expect run_command("from to --quick")
      == success(["update file db", "add file empty", "add file z"])
    expect run_command("from to --exclude Thumbs.db") == idle()
  })
}

test "success means a match in every attribute, whoever runs it" (spots: List<Spot>) with runs {
  (runner, is_quick) = (each(Person.root, Person.clerk), each(false, true))
  draw_for(runner, spots)
  (source, before) = (picture_of("from"), picture_of("to"))
  changes = Disk.changes_tried
  _ = dry_run(0, is_quick)
  expect Disk.changes_tried == changes

  expect run_approved(is_quick: is_quick) == :complete
  expect picture_of("from") == source

  // A quick run keeps the old bytes exactly where the size and the time agree.
  var wanted = copy source
  for path, held in before {
    edit node = wanted.get(path) else continue
    looks_same = held.text.size == node.text.size and held.modified == node.modified
    if is_quick and held.kind is :file and node.kind is :file and looks_same {
      node.text = held.text
    }
  }

  expect_match(wanted, runner)
  forget_output()
  expect run(0, is_quick: is_quick) == :complete
  expect printed().starts_with("Nothing to change.")

  expect run(0) == :complete
  expect_match(source, runner)
}

// Helpers

// Whether each file that the copy had is still there, or has moved to where the source has it.
fn has_lost_nothing(before: Str) -> Bool {
  (source, now) = (sketch_of("from").words().map(word => Text(word)), entries_of("to"))
  after = sketch_of("to")
  before.words().all(word => {
    (path, some(text)) = word.cut('=') else return true
    now.has("{path} file") or after.words().any(w => w.ends_with("={text}") and source.has(w))
  })
}

// Returns each path with its kind, as in "a/b file".
fn entries_of(top: Path) -> List<Text> {
  io.walk(top, _ => true).map(entry => "{entry.name} {entry.stat.kind.name}")
}
