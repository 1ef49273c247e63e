// Rule 3 of NOTES.md: suspicious deletions wait for approval. src/brakes.tests tries the decision
// alone, and unlocking.tests the brake on read-only folders.
import io
import server/scenarios { main_host, run_command }
import ../main { approval_in, success, with_trees }
import ../runs { logged, run }
import ./helpers/faults { draw_busy, rehearse }
import ./helpers/sketches { draft_name, draw, sketch_of }

// The limit

test "the limit is 100 unless it's set" with scenarios {
  (count, exit_code) = each((100, 0), (101, 3))
  with_trees("a=1", "a=1 {List.filled_by(count, n => "{n}/").join(" ")}", () => {
    expect run_command("from to -n").exit_code == exit_code
  })
}

test "over the limit nothing is deleted, until that plan is approved" with scenarios {
  with_trees("a=2 n=3 t/u=4", "a=1 b=5 c=6 t=7", () => {
    preview = run_command("from to --max-deletions 2 -n")
    expect sketch_of("to") == "a=1 b=5 c=6 t=7"

    held = run_command("from to --max-deletions 2")
    expect held.stderr == """
      mirror: holding back 3 deletions: the limit is 2
      mirror: also holding back 2 changes where an entry has changed type
      mirror: to go ahead, run again with {approval_in(preview)}

      """
    expect sketch_of("to") == "a=2 b=5 c=6 n=3 t=7"

    expect run_command("from to --max-deletions 2 {approval_in(held)}").exit_code == 0
    expect sketch_of("to") == "a=2 n=3 t/u=4"
  })
}

test "an approval lapses when more has gone from the source" with scenarios {
  with_trees("a=1 b=2", "a=1 b=2 c=3", () => {
    approval = approval_in(run_command("from to --max-deletions 0"))
    io.remove("from/b")
    result = run_command("from to --max-deletions 0 {approval}")
    expect result.exit_code == 3 and result.stderr.contains("isn't for these deletions")
    expect sketch_of("to") == "a=1 b=2 c=3"
  })
}

test "overwriting doesn't count against the limit, but an empty folder does" with scenarios {
  with_trees("a.txt= b.txt=", "a.txt=one b.txt=two", () => {
    changes = ["update file a.txt", "update file b.txt"]
    expect run_command("from to --max-deletions 0") == success(changes)
    draw("to", "empty/")
    expect run_command("from to --max-deletions 0").exit_code == 3
  })
}

// A source that looks emptied

test "a source that looks emptied deletes nothing, night after night" with scenarios {
  with_trees(each("", "d/", "stray=0"), "a=1 b=2 c=3 d/e=4 f=5", () => {
    for _ in 0..2 {
      expect run_command("from to").stderr.contains("the source looks emptied")
      expect sketch_of("to").starts_with("a=1 b=2 c=3 d/e=4 f=5")
    }
  })
}

test "a source with only an unfinished save looks emptied, despite a wrong code" with scenarios {
  with_trees("{draft_name}=half", "a=a", () => {
    result = run_command("from to --dry-run --approve wrong")
    expect result.exit_code == 3 and result.stderr.contains("the source looks emptied")
    expect result.stderr.contains("the approval wrong isn't for these deletions")
    expect result.stdout == "Skipping an unfinished file: {draft_name}\nPlan:\n  delete file a\n"
  })
}

test "a source with a quarter of the copy's files doesn't look emptied" with scenarios {
  with_trees("a=newer", "a=a b=b c=c d=d", () => {
    changes = ["update file a", "delete file d", "delete file c", "delete file b"]
    expect run_command("from to") == success(changes)
  })
}

test "a source with under a quarter of the copy's files looks emptied" with scenarios {
  with_trees("a=newer", "a=a b=b c=c d=d e=e", () => {
    result = run_command("from to")
    expect result.exit_code == 3 and result.stderr.contains("the source looks emptied")
    expect result.stdout == """
      Plan:
        update file a
        delete file e
        delete file d
        delete file c
        delete file b
      Changed:
        update file a
      Finished with 1 change and 0 problems.

      """
  })
}

// A problem before the deletions

test "a failed copy holds back the deletions, and approving them makes room" with scenarios {
  with_trees("new={"x".repeat(5000)}", "old={"y".repeat(5000)}", () => {
    main_host().edit_disk(disk => { disk.free_bytes = 1000 })
    approval = approval_in(run_command("from to"))
    expect io.exists("to/old")
    expect run_command("from to {approval}").exit_code == 1
    expect run_command("from to").exit_code == 0
    expect sketch_of("to") == sketch_of("from")
  })
}

test "whichever call fails, no deletion follows the problem without approval" with runs {
  set_time_limit(120s)
  trial = rehearse(draw_busy, :failed_call)
  outcome = trial.strike(trial.each_point()) else return

  // Only the deletions, the replacements and the last sync come after the brake.
  first = logged().first() else return
  late = ["can't delete ", " a/a:", "folder a:", "file d:", "onto the disk"]
  if not late.any(part => first.contains(part)) { expect outcome is :held and io.exists("to/gone") }
}

// What escapes the brake

test "a file named like an unfinished tree is copied, and its deletion is braked" with scenarios {
  with_trees("a=1 .partial-tree-of-life=2", "a=1 .partial-tree-of-oak=3", () => {
    expect run_command("from to --max-deletions 0").exit_code == 3
    expect sketch_of("to") == ".partial-tree-of-life=2 .partial-tree-of-oak=3 a=1"
  })
}

test "only a name that a run's own save could have is skipped, or escapes the brake" with runs {
  (stem, tag, ending) = (each(Stem.all), each(Tag.all), each(Ending.all))
  name = "{stem.text}{tag.text}{ending.text}"
  draw("from", "new/{name}=1 old/")
  draw("to", "new/ old/{name}=2")

  if stem.text.starts_with(".") and tag is :full and ending is :saving {
    expect run(0) == :complete and sketch_of("to") == "new/ old/"
  } else {
    expect run(0) == :held and sketch_of("to") == "new/{name}=1 old/{name}=2"
  }
}

// Helpers

table Stem    | text: Str {
  none_at_all | ""
  plain       | "a"
  hidden      | ".a"
  tree        | ".partial-tree-of-a"
  partial     | ".partial-a"
  aside       | ".mirror-0123456789ab"
}

table Tag  | text: Str {
  untagged | ""
  full     | ".0123456789abcdef"
  short    | ".2027"
  wordy    | ".minutes-of-march"
}

table Ending | text: Str {
  saving     | ".saving~"
  nearly     | ".saving"
  backup     | "~"
  temporary  | ".tmp"
}
