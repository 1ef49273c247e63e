// Rule 9 of NOTES.md: nothing that's excluded is copied, and what's excluded in the copy stays as
// it is. src/exclusions.tests tries the patterns alone.
import file_details
import io
import sim
import server/scenarios { CommandResult, run_command }
import ../main {
  approval_in, idle, long_ago, mode_of, set_modes, success, tonight, versions_of, with_trees,
  with_trees_tonight,
}
import ../runs {
  changes_printed, draw_for, forget_output, ignore_modes, listed_in, printed, run, run_approved,
}
import ../trees
import ./helpers/faults { Fault, FewSpots, rehearse }
import ./helpers/pictures { is_under, picture_of }
import ./helpers/samples { Person, Spot }
import ./helpers/sketches { draft_name, draw, sketch_of }

// Patterns

test "a bad pattern is refused, and nothing changes" with scenarios {
  with_trees("a=a", "b=b", () => {
    rest = each(" docs/tmp", " Thumbs.db --exclude /hr/", "=", " /", " /a//b", " .", " /a/../b")
    result = run_command("from to --exclude{rest}")
    expect result.exit_code == 2 and result.stdout == "" and result.stderr.contains("--exclude")
    expect sketch_of("to") == "b=b"
  })
}

test "a star stays within a name and matches a leading dot, and ? is itself" with scenarios {
  with_trees(
    ".bak=1 .old.bak=2 jobs/a/b/tmp=y jobs/a/tmp/x=x jobs/tmp=z v1=4 v?=3",
    "z.bak=5",
    () => {
      result = run_command("from to --dry-run --exclude /jobs/*/tmp --exclude *.bak --exclude v?")
      expect result == CommandResult {
        stdout: """
          Plan:
            add folder jobs
            add folder jobs/a
            add folder jobs/a/b
            add file jobs/a/b/tmp
            add file jobs/tmp
            add file v1

          """,
      }
    },
  )
}

// What's excluded is left alone

test "excluded names are left alone, until a run without the option" with scenarios {
  docs = "docs/Thumbs.db.txt=u docs/plan.docx=plan docs/thumbs.db=t"
  with_trees("Thumbs.db=newer a.txt=a {docs} docs/~$plan.docx=lock", "Thumbs.db=old", () => {
    expect run_command("from to --exclude Thumbs.db --exclude ~$*") == CommandResult {
      stdout: """
        Plan:
          add file a.txt
          add folder docs
          add file docs/Thumbs.db.txt
          add file docs/plan.docx
          add file docs/thumbs.db
        Changed:
          add folder docs
          add file a.txt
          add file docs/Thumbs.db.txt
          add file docs/plan.docx
          add file docs/thumbs.db
        Finished with 5 changes and 0 problems.

        """,
    }

    expect sketch_of("to") == "Thumbs.db=old a.txt=a {docs}"
    expect run_command("from to") == success(["update file Thumbs.db", "add file docs/~$plan.docx"])
  })
}

test "an excluded folder is no problem and no deletion, even if it's locked" with scenarios {
  with_trees("hr/pay=pay team/hr/rota=rota", "gone.txt=gone hr/old=old lost+found/12=12", () => {
    mode = each(0o755, 0o400, 0)
    file_details.chmod("from/hr", mode)
    set_modes("lost+found", mode)
    changes = [
      "add folder team",
      "add folder team/hr",
      "add file team/hr/rota",
      "delete file gone.txt",
    ]
    expect run_command("from to --max-deletions 1 --exclude /hr --exclude /lost+found")
      == success(changes)

    expect mode_of("to/lost+found") == mode
    set_modes("lost+found", 0o700)
    expect sketch_of("to") == "hr/old=old lost+found/12=12 team/hr/rota=rota"
  })
}

test "excluded files count in neither tree when the source may look emptied" with scenarios {
  (source, mirror, exit_code) =
    each(("x/1=", "gone=2", 3), ("a=1", "gone=2 x/1= x/2= x/3= x/4=", 0))

  with_trees(source, mirror, () => {
    expect run_command("from to --exclude x").exit_code == exit_code
  })
}

test "what's excluded stays as it is, even locked, and the rest comes to match" (spots: List<Spot>)
    with runs {
  (exclusion, runner) = (each(Exclusion.all), each(Person.root, Person.clerk))
  draw_for(runner, spots)
  for top in ["from", "to"] {
    picture = picture_of("./{top}")
    for path in picture.keys().reversed() {
      if exclusion.covers(path) and picture[path].kind is not :link and Sim.below(2) == 0 {
        file_details.set_metadata(io.Folder.open_to_edit("./{top}"), path, mode: 0)
      }
    }
  }

  check_exclusion(exclusion, runner)
}

test "no power cut or failed call touches what's excluded, and the next run finishes" (
  spots: FewSpots,
) with runs {
  set_time_limit(120s)
  (exclusion, fault) = (each(Exclusion.all), each(Fault.power_cut, Fault.failed_call))
  trial = rehearse(() => draw_for(:root, spots), fault, patterns: [exclusion.pattern])
  before = picture_of("to")
  _ = trial.strike(trial.random_point())

  after = picture_of("to")
  for path in picture_of("from").keys() + before.keys() {
    if exclusion.covers(path) { expect after.get(path) == before.get(path) }
  }

  check_exclusion(exclusion, :root)
}

// The history, and what a killed run leaves

test "nothing excluded is renamed, but it expires from the history" with scenarios {
  with_trees(
    "report.txt=report",
    ".mirror-history/{long_ago}/draft.tmp=d report.tmp=report",
    () => {
      expect run_command("from to --keep-days 30 --exclude *.tmp")
        == success(["add file report.txt", "expire history {long_ago}"])
      expect sketch_of("to") == ".mirror-history/ report.tmp=report report.txt=report"
      expect versions_of(".") == CommandResult { stdout: "No versions.\n" }
    },
  )
}

test "a pattern that matches the history doesn't stop keeping or expiry" with scenarios {
  with_trees_tonight("a=new", ".mirror-history/{long_ago}/a=0 a=old", () => {
    expect run_command("from to --keep-days 30 --exclude {each(".*", "/.mirror-history/*", "*Z")}")
      == success(["update file a", "expire history {long_ago}"])
    expect sketch_of("to") == ".mirror-history/{tonight}/a=old a=new"
  })
}

test "what would be skipped or cleared gets no line if it's excluded" with scenarios {
  with_trees("{draft_name}=1 .mirror-history/ .p|", "{draft_name}=2 .l->x .q|", () => {
    expect run_command("from to --exclude .*") == idle()
    expect sketch_of("to") == "{draft_name}=2 .l->x .q|"
  })
}

test "a pattern matches a killed run's leftovers, which go once it's dropped" with scenarios {
  (draft, aside) = (".b.0123456789abcdef.saving~", ".mirror-0123456789ab")
  with_trees("w=w", "{draft}=half {aside}=waiting", () => {
    expect run_command("from to --exclude .*") == success(["add file w"])
    expect run_command("from to")
      == success(["remove unfinished file {draft}", "delete file {aside}"])
  })
}

// The library always saves `b` by way of the first of these names.
test "an excluded unfinished save only goes when its own file is saved again" with runs {
  (own, other) = (".b.af63df4c8601f1a5.saving~=half", ".b.0123456789abcdef.saving~=half")
  draw("from", "b=1")
  draw("to", "b=1 {other} {own}")  // Drawing `b` is a save too, so it comes first.
  expect run(1000, patterns: [".*"]) == :complete and sketch_of("to") == "{other} {own} b=1"
  draw("from", "b=2")
  expect run(1000, patterns: [".*"]) == :complete and sketch_of("to") == "{other} b=2"
}

// Folders that hold something excluded

test "a folder that has left the source stays for what's excluded below it" with scenarios {
  with_trees("a=1", "a=1 gone/b=22 gone/e/ gone/in/Thumbs.db=t", () => {
    command = "from to --exclude Thumbs.db --max-deletions 2"
    expect run_command(command) == success(["delete folder gone/e", "delete file gone/b"])
    expect run_command(command) == idle()
    expect sketch_of("to") == "a=1 gone/in/Thumbs.db=t"
    expect run_command("from to").exit_code == 0 and sketch_of("to") == "a=1"
  })
}

test "a renamed folder leaves what's excluded behind" with scenarios {
  with_trees("new/Thumbs.db=t new/a=1", "old/Thumbs.db=t old/a=1", () => {
    expect run_command("from to --exclude Thumbs.db --max-deletions 0")
      == success(["add folder new", "rename file old/a -> new/a"])
    expect sketch_of("to") == "new/a=1 old/Thumbs.db=t"
  })
}

test "a renamed folder that stays for what's excluded doesn't count as a deletion" with scenarios {
  with_trees("new/Thumbs.db=t new/a=a", "old/Thumbs.db=t old/a=a old/b=gone", () => {
    expect run_command("from to --max-deletions 1 --exclude Thumbs.db")
      == success(["add folder new", "rename file old/a -> new/a", "delete file old/b"])
  })
}

test "nothing replaces a folder that holds something excluded, and that isn't success"
    with scenarios {
  (source, kind) = each(("x=1", "file"), ("x->y", "link"))
  with_trees(source, "x/in/Thumbs.db=t", () => {
    result = run_command("from to --exclude Thumbs.db {each("", "-n")}")
    expect result.exit_code == 1 and result.stderr == in_the_way_of("{kind} x")
    expect sketch_of("to") == "x/in/Thumbs.db=t"
  })
}

test "a file that can't take its new place keeps its old copy, unless that's approved"
    with scenarios {
  with_trees("new=333 x=1", "old=1 x/Thumbs.db=t x/y=22", () => {
    held = run_command("from to --exclude Thumbs.db")
    expect sketch_of("to") == "new=333 old=1 x/Thumbs.db=t x/y=22"
    expect run_command("from to --exclude Thumbs.db {approval_in(held)}").exit_code == 1
    expect sketch_of("to") == "new=333 x/Thumbs.db=t"
  })
}

test "beside a file that can't replace a folder, the rest is copied" with scenarios {
  with_trees("a=now-a-file z=z", "a/Thumbs.db=t", () => {
    expect run_command("from to --exclude Thumbs.db") == CommandResult {
      exit_code: 1,
      stdout: "Plan:\n  add file z\nChanged:\n  add file z\nFinished with 1 change and 1 problem.\n",
      stderr: in_the_way_of("file a"),
    }
  })
}

test "on a disk that ignores case, nothing gets into what's excluded by another spelling"
    with runs {
  draw("from", "a=1 {each("d/HR/new=2 d/HR/in/l->x", "D/hr/new=2", "d/HR/moved=33", "d/HR=2")}")
  draw("to", "a=1 old=33 {each("d/hr/pay=4", "d/hr=4")}")
  before = picture_of("to/d")
  Fs.ignores_case = true
  expect run(1000, patterns: ["/d/hr"]) is not :complete
  expect picture_of("to/d") == before and io.exists("to/old")
}

// Helpers

fn in_the_way_of(entry: Str) -> Text {
  "mirror: can't add {entry}: something excluded in the copy is in its way\n"
}

// Patterns for the generated trees. The last two only match names that a run makes itself.
table Exclusion | pattern: Str {
  name          | "a"
  ending        | "*b"
  at_top        | "/b"
  second_step   | "/*/a*"
  hidden        | ".*"
  backup        | "*~"
}

// This doesn't call the program's code.
fn Exclusion.covers(self, path: Str) -> Bool {
  steps = path.split('/').list()
  match self {
    :name => steps.has("a")
    :ending => steps.any(step => step.ends_with("b"))
    :at_top => steps[0] == "b"
    :second_step => steps.size > 1 and steps[1].starts_with("a")
    :hidden => steps.any(step => step.starts_with("."))
    :backup => steps.any(step => step.ends_with("~"))
  }
}

// Runs, with an approval if that's needed, and judges the result and the output.
fn check_exclusion(exclusion: Exclusion, runner: Person) {
  ignore_modes(true)
  (source, before) = (picture_of("from"), picture_of("to"))
  ignore_modes(runner is :root)
  forget_output()
  outcome = run_approved(1000, patterns: [exclusion.pattern])
  ignore_modes(true)

  excluded = before.keys().filter(path => exclusion.covers(path))
  holders = before.keys().filter(folder => {
    not exclusion.covers(folder) and excluded.any(path => is_under(path, [folder]))
  })

  is_blocked = holders.any(path => source.has(path) and source[path].kind is not :folder)
  expect outcome == if is_blocked { :incomplete } else { :complete }

  after = picture_of("to")
  for path in source.keys() + before.keys() + after.keys() {
    if exclusion.covers(path) {
      expect after.get(path) == if was_finished(path) { none } else { before.get(path) }
      expect not printed().words().has(path)
    } else if holders.has(path) and source.get(path)?.kind != some(:folder) {
      expect after[path].inode == before[path].inode
    } else if source.get(path) is some(original) {
      expect after[path].holds_same(original) and after[path].is_dressed_like(original, runner)
    } else {
      expect not after.has(path)
    }
  }
}

// Whether this was an unfinished save of a file that has now been saved.
fn was_finished(path: Str) -> Bool {
  stem = trees.name_of(path).strip_suffix(".saving~") else return false
  file = trees.join(trees.parent_of(path), stem.cut_last('.').0.trim_prefix("."))
  listed_in(changes_printed())
    .any(line => line == "add file {file}" or line == "update file {file}")
}
