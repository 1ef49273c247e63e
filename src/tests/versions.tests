// What --versions lists. Getting a version back (rule 10 of NOTES.md) is tried by test/restore.sh.
import server/scenarios { CommandResult, run_command }
import ../main { long_ago, set_modes, versions_of, with_trees }
import ./helpers/pictures { picture_of }
import ./helpers/sketches { draw, sketch_of }

test "versions are listed by path and then newest first, with no source" with scenarios {
  with_trees("", "docs/plan.txt=today", () => {
    draw("to/.mirror-history/{long_ago}", "docs/old/b.txt= docs/plan.txt=four")
    draw("to/.mirror-history/{later}", "docs/plan.txt=second docs2/c.txt=c")
    before = picture_of("to")
    plans = "{later} file 6 docs/plan.txt\n{long_ago} file 4 docs/plan.txt\n"
    docs = "{long_ago} file 0 docs/old/b.txt\n{plans}"
    expect versions_of(each("docs", "docs/", "./docs//")) == CommandResult { stdout: docs }
    expect versions_of("docs/plan.txt") == CommandResult { stdout: plans }
    expect versions_of(".") == CommandResult { stdout: "{docs}{later} file 1 docs2/c.txt\n" }
    expect picture_of("to") == before
  })
}

test "only files and links in a stamp's folder are versions, and no link is followed"
    with scenarios {
  with_trees("", "a=1", () => {
    nothing = CommandResult { stdout: "No versions.\n" }
    expect versions_of(".") == nothing

    future = "2999-01-01T020000Z"
    draw("to/.mirror-history", "{long_ago}->mine {later}=1 mine/a=1")
    draw("to/.mirror-history/{future}", "dir/a=1 e/ l->dir p|")
    expect versions_of("./").stdout == "{future} file 1 dir/a\n{future} link 3 l\n"
    expect versions_of("l/").stdout == "{future} link 3 l\n"
    expect versions_of(each("a", "di", "dir/a/b", "e", "l/a", "p")) == nothing
  })
}

test "an unreadable part of the history is a problem only if it's needed" with scenarios {
  with_trees("", "", () => {
    draw("to/.mirror-history", "{long_ago}/a=1 {long_ago}/d/b=1 {later}/d/b=22 mine/")
    set_modes(".mirror-history/{long_ago}/d .mirror-history/mine", each(0, 0o400))
    (a, b) = ("{long_ago} file 1 a\n", "{later} file 2 d/b\n")
    expect versions_of("a") == CommandResult { stdout: a }
    for (path, listed) in [(".", a + b), ("d", b), ("d/b", b), ("d/c", Text(""))] {
      result = versions_of(path)
      expect result.exit_code == 1 and result.stdout == listed
      expect result.stderr.starts_with("mirror: can't read to/.mirror-history/{long_ago}/d")
    }

    set_modes(".mirror-history", 0)
    expect versions_of("a") == CommandResult {
      exit_code: 1,
      stderr: "mirror: can't read to/.mirror-history: access is denied\n",
    }
  })
}

test "--versions refuses a path that could lead out, and any other option" with scenarios {
  with_trees("a=1", "", () => {
    rest = each(
      "=",
      " /a",
      " ..",
      " a/../b",
      " a/..",
      " . -n",
      " . --quick",
      " . --max-deletions 100",
      " . --approve x",
      " . --keep-days 1",
      " . --exclude a",
    )
    result = run_command("from to --versions{rest}")
    expect result.exit_code == 2 and result.stdout == "" and result.stderr.contains("--versions")
    expect sketch_of("to") == ""
  })
}

test "--versions refuses a .. step even if it leads to a version" with scenarios {
  with_trees("", ".mirror-history/{long_ago}/a=one", () => {
    result = versions_of("docs/../a")
    expect result.exit_code == 2 and result.stdout == "" and result.stderr.contains("--versions")
  })
}

test "--versions needs a copy, and a history that's a real folder" with scenarios {
  with_trees("", ".mirror-history{each("=1", "->d")} d/", () => {
    result = versions_of(".")
    expect result.exit_code == 2 and result.stderr.contains(".mirror-history")
    expect run_command("from missing --versions .").exit_code == 2
  })
}

// Helpers

const later = "2002-06-30T235959Z"
