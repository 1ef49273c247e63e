// Rule 7 of NOTES.md: with --keep-days, whatever a run deletes or overwrites is whole at its old
// path or in the history.
import file_details
import io
import unix { FileControl, FileInfo }
import server/scenarios { CommandResult, main_host, read_file, run_command }
import ../main {
  approval_in, idle, long_ago, mode_of, set_modes, success, tonight, with_trees, with_trees_tonight,
}
import ../runs {
  Outcome, a_month, changes_printed, draw_for, dry_run, fitting_code, forget_output, listed_in,
  logged, printed, remove_trees, run,
}
import ../trees
import ./helpers/faults {
  Fault, FewSpots, Night, Trial, approval_for, disk_left, draw_busy, rehearse,
}
import ./helpers/pictures { Picture, expect_match, is_aside, picture_of }
import ./helpers/samples { Person, Spot }
import ./helpers/sketches { draft_name, draw, sketch_of }

// The history stands apart

test "the history isn't deleted, renamed from or counted, and the source's is skipped"
    with scenarios {
  with_trees(".mirror-history/2002-06-30T235959Z/z=z back.txt=x", "old.txt=other", () => {
    draw("to/.mirror-history/{long_ago}", "b=b c=c d=d e=e x=x")
    before = sketch_of("to/.mirror-history")
    changes = success(["add file back.txt", "delete file old.txt"]).stdout
    expect run_command("from to")
      == CommandResult { stdout: "Skipping a history: .mirror-history\n{changes}" }
    expect sketch_of("to/.mirror-history") == before
  })
}

test "at the top, any entry with the history's name stands apart, even locked" with scenarios {
  entry = ".mirror-history{each("=1", "/x=1", "->a", "|")}"
  with_trees(".a| {entry}", entry, () => {
    if not entry.contains("->") {
      file_details.chmod("from/.mirror-history", 0)
      file_details.chmod("to/.mirror-history", 0)
    }

    expect run_command("from to") == CommandResult {
      stdout: """
        Skipping a history: .mirror-history
        Skipping a pipe, socket or device: .a
        Nothing to change.
        Finished with 0 changes and 0 problems.

        """,
    }
  })
}

test "deeper down, the history's name is ordinary" with scenarios {
  with_trees(".mirror-history2=1 d/.mirror-history/a=22", "d/.mirror-history/b=333", () => {
    expect run_command("from to").stdout.starts_with("Plan:")
    expect sketch_of("to") == sketch_of("from")
  })
}

test "--keep-days needs at least a day, and a history that's a real folder" with scenarios {
  mirror = ".mirror-history{each("=text", "->d", "|")} a.txt=old d/"
  with_trees("a.txt=newer", mirror, () => {
    expect run_command("from to --keep-days 30 {each("", "-n")}") == CommandResult {
      exit_code: 2,
      stderr: "mirror: the copy's .mirror-history isn't a real folder: move it out of the way\n",
    }

    expect sketch_of("to") == mirror
    io.remove("to/.mirror-history")
    expect run_command("from to --keep-days {each("0", "-1", "x")}").exit_code == 2
  })
}

// What's kept, and where

test "deleted files and links are kept as they were, and nothing else is" with scenarios {
  mirror = "{draft_name}=1 a=1 e/ l->a old=22 p| ro/x=333 t=4444"
  with_trees_tonight("a=1 new=22 t/u=5", mirror, () => {
    file_details.set_metadata(io.Folder.open_to_edit("to"), "ro/x", mode: 0o4440, user: 7, group: 8)
    set_modes("ro", 0o555)
    before = picture_of("to")
    expect run_command("from to --keep-days 30").exit_code == 0
    expect sketch_of("to/.mirror-history/{tonight}") == "l->a ro/x=333 t=4444"
    expect picture_of("to/.mirror-history/{tonight}")["ro/x"] == before["ro/x"]
    expect mode_of("to/.mirror-history") == 0o700
    io.remove_tree("to/.mirror-history")
    expect sketch_of("to") == sketch_of("from")
  })
}

test "a held run keeps the files and links that it overwrites, as they were" with scenarios {
  with_trees_tonight("d/a= l->new", "d/a=old gone=1 l->old", () => {
    file_details.set_metadata(io.Folder.open_to_edit("to"), "d/a", mode: 0o440, user: 7, group: 8)
    before = picture_of("to")
    expect run_command("from to --keep-days 1 --max-deletions 0").exit_code == 3
    expect sketch_of("to/.mirror-history/{tonight}") == "d/a=old l->old"
    expect picture_of("to/.mirror-history/{tonight}")["d/a"] == before["d/a"]
    expect sketch_of("to").ends_with(" d/a= gone=1 l->new")
  })
}

test "a file that's copied afresh for its attributes is kept if its bytes change" with scenarios {
  with_trees_tonight("a=new", "a=old", () => {
    file_details.make_hard_link("to/a", "snapshot")
    file_details.chmod("from/a", 0o600)
    expect run_command("from to --keep-days 1 --quick").exit_code == 0
    expect sketch_of("to") == ".mirror-history/{tonight}/a=old a=new"
  })
}

test "keeping adds no lines, and the next run leaves the history alone" with scenarios {
  with_trees_tonight("a.txt=newer", "a.txt=old gone/x=x", () => {
    changes = ["update file a.txt", "delete file gone/x", "delete folder gone"]
    expect run_command("from to --keep-days 30") == success(changes)
    expect run_command("from to --keep-days 30 --max-deletions 0") == idle()
    expect sketch_of("to/.mirror-history") == "{tonight}/a.txt=old {tonight}/gone/x=x"
  })
}

test "no history is made without the option, or with nothing to keep" with scenarios {
  (mirror, options) = each(
    ("a=22 gone=3", ""),
    ("a=22 gone=3", "--keep-days 1 -n"),
    ("a=1 gone=3", "--keep-days 1 --max-deletions 0"),
    ("e/ old=1", "--keep-days 1"),
  )

  with_trees("a=1", mirror, () => {
    file_details.chmod("from/a", 0o600)
    expect run_command("from to {options}").exit_code == if options.contains("max") { 3 } else { 0 }
    expect not io.exists("to/.mirror-history")
  })
}

test "a run takes the next free second, whatever has taken its own" with scenarios {
  taken = ".mirror-history/{tonight}/x=0 .mirror-history/2030-01-06T020001Z->nowhere"
  with_trees_tonight("a=1", "{taken} a=1 x=2", () => {
    expect run_command("from to --keep-days 1").exit_code == 0
    expect sketch_of("to") == "{taken} .mirror-history/2030-01-06T020002Z/x=2 a=1"
  })
}

test "the history gets exactly what a run says that it deleted or overwrote" (spots: List<Spot>)
    with runs {
  (night, runner) = (each(Night.all), each(Person.root, Person.clerk))
  var seen = List<(Outcome, Text)>()
  for retention in [none, some(a_month)] {
    draw_for(runner, spots)
    (before, approval) = (picture_of("to"), approval_for(night))
    forget_output()
    outcome = run(night.limit, approval, retention: retention)
    seen.push((outcome, printed()))

    lost = listed_in(changes_printed()).filter_map(line => {
      ["update" | "delete", "file" | "link", path] = line.words().list() else return none
      Text(path)
    })

    after = picture_of("to")
    expect after.has(".mirror-history") == (retention is not none and not lost.is_empty())
    if retention is not none {
      expect versions_in(after, kept_folder).sorted() == lost.sorted()
      for path in lost { expect after["{kept_folder}/{path}"] == before[path] }
    }

    remove_trees()
  }

  expect seen[0] == seen[1]
}

// When something goes wrong

test "what can't be kept isn't deleted, and the rest is" with scenarios {
  with_trees_tonight("a=1 disk/", "a=1 b=2 disk/", () => {
    main_host().edit_disk(disk => disk.mount("to/disk"))
    draw("to", "disk/x=3")
    result = run_command("from to --keep-days 1")
    expect result.exit_code == 1
    expect result.stderr.starts_with("mirror: can't delete file disk/x, since it can't be kept: ")
    expect sketch_of("to").ends_with(" a=1 disk/x=3")
    expect read_file("to/.mirror-history/{tonight}/b") == "2"
  })
}

test "what can't be kept isn't overwritten, and holds the deletions" with scenarios {
  with_trees("a=new added=1 l->new", ".mirror-history/ a=old gone=22 l->old", () => {
    match each(none, some(0), some(0o300), some(0o500)) {
      some(mode) => set_modes(".mirror-history", mode)
      none => main_host().edit_disk(disk => { disk.supports_links = false })
    }

    result = run_command("from to --keep-days 1")
    expect result.stderr.contains("can't update file a, since it can't be kept")
    expect result.stderr.contains("can't update link l, since it can't be kept")
    expect run_command("from to --keep-days 1 {approval_in(result)}").exit_code == 1
    set_modes(".mirror-history", 0o700)
    expect sketch_of("to").ends_with("/ a=old added=1 gone=22 l->old")
  })
}

test "a run that keeps loses nothing to a fault at any of its points" with runs {
  set_time_limit(120s)
  (night, has_history) = each((Night.routine, false), (Night.approved, true), (Night.held, true))
  trial = rehearse(() => {
    draw_busy()
    if has_history { draw_history() }
  }, each(Fault.all), night, a_month)

  check_keeping(trial, trial.each_point())
}

test "whatever fault strikes a run that keeps, nothing is lost" (spots: FewSpots, has_history: Bool)
    with runs {
  set_time_limit(120s)
  (fault, night) = (each(Fault.all), each(Night.all))
  trial = rehearse(() => {
    draw_for(:root, spots)
    if has_history { draw_history() }
  }, fault, night, a_month)

  check_keeping(trial, trial.random_point())
}

// Beyond 32 folders, the library syncs them another way.
test "versions in many folders survive a power cut, however the disk syncs" with runs {
  count = each(2, 40)
  draw("from", List.filled_by(count, n => "{n}/in/a=new").join(" "))
  draw("to", List.filled_by(count, n => "{n}/in/a=old {n}/out/b=gone").join(" "))
  io.sync_tree(".")
  before = sketch_of("to")
  Fs.syncs_like_mac = each(false, true)
  expect run(retention: a_month) == :complete
  Disk.restart(0)
  expect sketch_of("to/.mirror-history/2027-01-06T020000Z") == before
}

// Helpers

// Where a run with `a_month` keeps its versions.
const kept_folder = ".mirror-history/2027-01-06T020000Z"

const expired_version = ".mirror-history/2001-01-01T020000Z/a"

fn draw_history() {
  draw("to", "{expired_version}=1 .mirror-history/2027-01-05T020000Z/a/b=2")
}

fn versions_in(picture: Picture, folder: Str) -> List<Text> {
  picture.filter_map((path, node) => {
    if node.kind is :folder { none } else { Text(try path.strip_prefix("{folder}/")) }
  })
}

fn check_keeping(trial: Trial, point: Int) {
  (before, renames) = (picture_of("to"), planned_renames())
  _ = trial.strike(point)
  may_expire = logged().all(line => line.contains("can't expire"))
  with Fs, Disk, FileInfo, FileControl = disk_left() { check_history(before, renames, may_expire) }
}

// The new path for each old one that the next run plans to rename.
fn planned_renames() -> Map<Text, Text> {
  forget_output()
  _ = dry_run(1000)
  Map.of_pairs(listed_in(printed()).filter_map(line => {
    ["rename", _, from, "->", to] = line.words().list() else return none
    (Text(from), Text(to))
  }))
}

fn check_history(before: Picture, renames: Map<Text, Text>, may_expire: Bool) {
  (source, after) = (picture_of("from"), picture_of("to"))
  for path, held in before {
    if held.kind is :folder or (may_expire and path == expired_version) { continue }
    if source.get(path)?.kind == some(held.kind) { expect after.has(path) }
    if path.starts_with(".mirror-history/") { expect after[path] == held }

    was_moved = renames.get(path) is some(to) and after.any((place, node) => {
      (place == to or is_aside(trees.name_of(place))) and node.holds_same(held)
    })

    expect was_moved
      or after.get(path)?.holds_same(held) == true
      or after.has("{kept_folder}/{path}")
  }

  for path in versions_in(after, kept_folder) {
    expect after["{kept_folder}/{path}"] == before[path]
  }

  // The next run finishes the work, and leaves every version as it is.
  expect run(0, fitting_code(), retention: a_month) == :complete
  finished = picture_of("to")
  for version in versions_in(after, ".mirror-history") {
    path = ".mirror-history/{version}"
    if path == expired_version {
      expect not finished.has(path)
    } else {
      expect finished[path] == after[path]
    }
  }

  io.remove_tree("to/.mirror-history")
  expect_match(source)
}
