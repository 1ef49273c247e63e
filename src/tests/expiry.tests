// Rule 8 of NOTES.md: a version never changes or goes until it expires, and a run that's held or
// has had a problem expires nothing. The faults in keeping.tests check this too.
import file_details
import server/scenarios { main_host, read_file, run_command }
import ../main { long_ago, mode_of, set_modes, success, tonight, with_trees, with_trees_tonight }
import ./helpers/pictures { picture_of }
import ./helpers/sketches { draw, sketch_of }

test "the version that a failed update leaves doesn't change with the copy" with scenarios {
  with_trees_tonight("a={"x".repeat(5000)}", "a=old", () => {
    main_host().edit_disk(disk => { disk.free_bytes = 1000 })
    expect run_command("from to --keep-days 1").exit_code == 1
    history = picture_of("to/.mirror-history")
    expect history["{tonight}/a"].text == "old"

    draw("from", "a=old")
    file_details.chmod("from/a", 0o600)
    expect run_command("from to {each("", "--keep-days 1")}").exit_code == 0
    expect mode_of("to/a") == 0o600 and picture_of("to/.mirror-history") == history
  })
}

test "old history expires last, oldest first, and not against the limit" with scenarios {
  with_trees("a.txt=newer", "", () => {
    others = "2000-01-01T020000Z->mine 2000-01-02T020000Z=file 2000-02-30T020000Z/a.txt=1"
    lasting = "{others} 2999-01-01T020000Z/a.txt=three mine/a.txt=mine"
    draw("to/.mirror-history", "{old_history} {long_ago}/l->../mine {lasting}")
    set_modes(".mirror-history/{long_ago} .mirror-history/{long_ago}/docs", each(0o700, 0o500))
    changes = [
      "add file a.txt",
      "expire history 2001-01-01T020000Z",
      "expire history 2002-06-30T235959Z",
    ]
    expect run_command("from to --keep-days 30 --max-deletions 0") == success(changes)
    expect sketch_of("to/.mirror-history") == lasting
  })
}

test "a folder expires once it's more than N days old, to the second" with scenarios {
  with_trees_tonight(
    "",
    ".mirror-history/2030-01-04T015959Z/ .mirror-history/2030-01-04T020000Z/",
    () => {
      expect run_command("from to --keep-days 2") == success(["expire history 2030-01-04T015959Z"])
    },
  )
}

test "nothing expires without the option, or with the largest N" with scenarios {
  with_trees("", ".mirror-history/0000-01-01T000000Z/a=1", () => {
    result = run_command("from to {each("", "--keep-days 9223372036854775807")}")
    expect result.exit_code == 0 and result.stdout.starts_with("Nothing to change.")
    expect sketch_of("to") == ".mirror-history/0000-01-01T000000Z/a=1"
  })
}

test "a held run lists what has expired, and leaves it" with scenarios {
  with_trees("a.txt=newer", ".mirror-history/{long_ago}/a.txt=one a.txt=old b.txt=b", () => {
    result = run_command("from to --keep-days 30 --max-deletions 0")
    expect result.exit_code == 3 and result.stderr.contains("--approve")
    expect result.stdout == """
      Plan:
        update file a.txt
        delete file b.txt
        expire history {long_ago}
      Changed:
        update file a.txt
      Finished with 1 change and 0 problems.

      """
    expect read_file("to/.mirror-history/{long_ago}/a.txt") == "one"
  })
}

test "a dry run, or one with a problem before or after the brake, expires nothing" with scenarios {
  with_trees("a=1", ".mirror-history/{long_ago}/a=0 a=1", () => {
    hitch = each(Hitch.all)
    if hitch is :early_problem { file_details.chmod("from/a", 0) }
    if hitch is :late_problem {
      draw("to", "gone=2")
      file_details.chmod("to", 0o555)
    }

    (options, exit_code) = if hitch is :dry_run { ("-n", 0) } else { ("", 1) }
    result = run_command("from to --keep-days 30 {options}")
    expect result.exit_code == exit_code and result.stdout.count("expire history {long_ago}") == 1
    expect read_file("to/.mirror-history/{long_ago}/a") == "0"
  })
}

test "an expiry that fails is a problem, so the later ones wait" with scenarios {
  with_trees("", "", () => {
    draw("to/.mirror-history", old_history)
    main_host().edit_disk(disk => disk.mount("to/.mirror-history/{long_ago}/docs"))
    result = run_command("from to --keep-days 30")
    expect result.exit_code == 1
    expect result.stderr.starts_with("mirror: can't expire history {long_ago}: ")
    expect sketch_of("to/.mirror-history").ends_with("docs/b.txt=b 2002-06-30T235959Z/a.txt=two")
  })
}

// Helpers

const old_history = "{long_ago}/a.txt=one {long_ago}/docs/b.txt=b 2002-06-30T235959Z/a.txt=two"

type Hitch = dry_run | early_problem | late_problem
