// Rule 4 of NOTES.md: nothing outside the copy is ever changed, and a dry run changes nothing. The
// generated runs in success.tests check both as well.
import file_details
import io
import sim
import server/scenarios { CommandResult, run_command }
import ../attributes { Runner }
import ../brakes { Brake }
import ../jobs { Folders, Refusal, Settings }
import ../main { attributes_of, with_trees }
import ../runs {
  carry_out, changes_printed, draw_for, dry_run, listed_in, printed, printed_code, run,
}
import ./helpers/pictures { picture_of }
import ./helpers/samples { Spot }
import ./helpers/sketches { draft_name, draw, sketch_of }

test "a run doesn't start without both folders, or with one inside the other" with scenarios {
  with_trees("a/b=1", "c=2", () => {
    file_details.make_symlink("from", "alias")
    expect run_command("missing to")
      == CommandResult { exit_code: 2, stderr: "mirror: missing: no such file or folder\n" }
    expect run_command("from new").stderr.starts_with("mirror: the copy's folder is missing")
    expect not io.exists("new")
    expect run_command(each("from from", "from from/a", "from/a from", "from alias/a"))
      == CommandResult { exit_code: 2, stderr: "mirror: the source and the copy overlap\n" }
    expect sketch_of("from") == "a/b=1"
  })
}

test "a copy that's inside the source, or missing, is refused with no plan" with scenarios {
  with_trees("a=a c/b=b", "", () => {
    (mirror, reason) = each(("from/c", "overlap"), ("new", "missing"))
    result = run_command("from {mirror}")
    expect result.exit_code == 2 and result.stdout == "" and result.stderr.contains(reason)
  })
}

// The fake disk can't mount a folder twice, but two handles show the same thing.
test "trees that share a folder are refused" with runs {
  draw("from", "a=1 b/c=2")
  folders = Folders {
    source: io.Folder.open_to_read("from"),
    mirror: io.Folder.open_to_edit("from/b"),
  }

  brake = Brake { limit: 100, approval: none }
  settings = Settings { brake, runner: Runner { is_root: true }, is_quick: false }
  expect carry_out(folders, settings) fails Refusal.overlap
  expect sketch_of("from") == "a=1 b/c=2"
}

test "a file's other hard links keep their bytes and their mode" with scenarios {
  with_trees("a=1", each("a=1", "a=2"), () => {
    file_details.make_hard_link("to/a", "snapshot")
    before = (io.read("snapshot"), attributes_of("snapshot"))
    file_details.chmod("from/a", 0o600)
    expect run_command("from to").exit_code == 0
    expect attributes_of("to/a").mode == 0o600
    expect (io.read("snapshot"), attributes_of("snapshot")) == before
  })
}

test "the plan lists additions, updates, deletions and changes of type" with scenarios {
  with_trees("edited=2 l->b new/a=3 same=1 was/x=4", "edited=1 l->a old/b=5 same=1 was=6", () => {
    expect run_command("from to --dry-run") == CommandResult {
      stdout: """
        Plan:
          update file edited
          update link l
          add folder new
          add file new/a
          delete file was
          delete file old/b
          delete folder old
          add folder was
          add file was/x

        """,
    }
  })
}

test "a dry run lists exactly the changes that a run then makes" (spots: List<Spot>) with runs {
  draw_for(:root, spots)
  for path, node in picture_of("to") {
    if node.kind is :folder and Sim.below(2) == 0 { draw("to", "{path}/{draft_name}=half") }
  }

  _ = dry_run(1000)
  (planned, approval) = (listed_in(printed()), printed_code())
  expect run(1000, approval) == :complete
  expect listed_in(changes_printed()) == planned
}
