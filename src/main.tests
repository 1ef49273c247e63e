// These tests run the real main on a simulated machine, to mirror the folder `from` in `to`.
import io
import unix { FakeProcess }
import server/scenarios { CommandResult, main_host, run_command }
import ./tests/helpers/sketches { sketch_of }

test "a file that doesn't fit keeps its old version, and the others are copied" with scenarios {
  with_trees("a=1 b={"x".repeat(5000)} c=3", "b=old", () => {
    main_host().edit_disk(disk => { disk.free_bytes = 1000 })
    result = run_command("from to")
    expect result.exit_code == 1
    expect result.stderr.starts_with("mirror: can't update file b: ")
    expect sketch_of("to") == "a=1 b=old c=3"
  })
}

test "the runner is root only as user 0, and is in its own group too"
    with Process = FakeProcess { own_user: 7, own_group: 0, own_groups: [8] } {
  expect find_runner() == Runner { is_root: false, groups: [8, 0] }
}

test "a file that takes an addition's name isn't taken for its copy" with scenarios {
  with_trees("a=1 z=2", "", () => {
    (result, _) = run_with_meddling(() => {
      if not io.exists("to/a") { io.open_to_write("to/a").write_at(0, "theirs") }
      true
    })

    if copy_at("a") == "theirs" {
      expect result.stdout.ends_with(
        "Changed:\n  add file z\nFinished with 1 change and 1 problem.\n"
      )
    }
  })
}

test "a folder of the copy that can't be listed isn't blamed on an exclusion" with scenarios {
  with_trees("a/b/", "a/b/", () => {
    set_modes("a", 0o300)
    expect run_command("from to {each("", "--exclude Thumbs.db")}") == CommandResult {
      exit_code: 1,
      stdout: "Nothing to change.\nFinished with 0 changes and 1 problem.\n",
      stderr: "mirror: can't read to/a: access is denied\n",
    }
  })
}
