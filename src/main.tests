// These tests run the real main on a simulated machine, to mirror the folder `from` in `to`.
import file_details
import server/scenarios { CommandResult, check_concurrent, main_host, run_command }
import ./sketches { draw, sketch_of }

fn with_trees(source: Str, mirror: Str, scene: fn()) {
  scenarios.run(main, autostart: false, () => {
    draw("from", source)
    draw("to", mirror)
    scene()
  })
}

test "the plan lists additions, updates, deletions and changes of type" with scenarios {
  with_trees("edited=2 l->b new/a=3 same=1 was/x=4", "edited=1 l->a old/b=5 same=1 was=6", () => {
    expect run_command("from to --dry-run") == CommandResult {
      stdout: """
        Plan:
          update file edited
          update link l
          add folder new
          add file new/a
          delete file was
          delete file old/b
          delete folder old
          add folder was
          add file was/x

        """,
    }
  })
}

test "nothing is planned below a folder that can't be read" with scenarios {
  with_trees("a/b=1", "a/c/d=2", () => {
    side = each("from", "to")
    file_details.chmod("./{side}/a", 0)
    expect run_command("from to --dry-run") == CommandResult {
      exit_code: 1,
      stdout: "Nothing to change.\n",
      stderr: "mirror: can't read {side}/a: access is denied\n",
    }
  })
}

test "a run doesn't start without both folders, or with one inside the other" with scenarios {
  with_trees("a/b=1", "c=2", () => {
    file_details.make_symlink("from", "alias")
    expect run_command("missing to")
      == CommandResult { exit_code: 2, stderr: "mirror: missing: no such file or folder\n" }
    expect run_command("from new").stderr.starts_with("mirror: new is missing")
    expect not io.exists("new")
    expect run_command(each("from from", "from from/a", "from/a from", "from alias/a"))
      == CommandResult { exit_code: 2, stderr: "mirror: the source and the copy overlap\n" }
    expect sketch_of("from") == "a/b=1"
  })
}

test "a run shows its plan, carries it out and lists what changed" with scenarios {
  with_trees("edited=2 l->b new/a=3 same=1", "edited=1 l->a same=1", () => {
    expect run_command("from to") == CommandResult {
      stdout: """
        Plan:
          update file edited
          update link l
          add folder new
          add file new/a
        Changed:
          update link l
          add folder new
          update file edited
          add file new/a
        Finished with 4 changes and 0 problems.

        """,
    }

    expect sketch_of("to") == sketch_of("from")
    expect run_command("from to -n").stdout == "Nothing to change.\n"
  })
}

test "a file that doesn't fit keeps its old version, and the others are copied" with scenarios {
  with_trees("a=1 b={"x".repeat(5000)} c=3", "b=old", () => {
    main_host().edit_disk(disk => { disk.free_bytes = 1000 })
    result = run_command("from to")
    expect result.exit_code == 1
    expect result.stderr.starts_with("mirror: can't update file b: ")
    expect sketch_of("to") == "a=1 b=old c=3"
  })
}

test "two runs at once act as if one ran after the other" with scenarios {
  with_trees("a=2 b/c=3", "a=1", () => {
    check_concurrent("from to", "from to", busy: ["another run is using the copy"])
  })
}
