// Rule 2 of NOTES.md: what was only moved is renamed, and only if the bytes match.
import io
import system { OpenFile }
import unix { FileControl }
import server/scenarios { CommandResult, main_host, run_command }
import ../attributes { Runner }
import ../main { success, with_trees }
import ../pairing
import ../plans
import ../renames
import ../report { Tally }
import ../runs { open_folders, run, run_approved }
import ../scan
import ../writes
import ./helpers/pictures { expect_match, is_aside, picture_of }
import ./helpers/sketches { draw, sketch_of }

test "a renamed folder is moved and not copied, and counts as no deletion" with scenarios {
  with_trees("new/d/a=1 new/l->x new/z=1", "old/d/a=1 old/l->x old/z=1", () => {
    inode = inode_of("to/old/z")
    result = run_command("from to --max-deletions 0")
    expect result.exit_code == 0
    expect result.stdout.cut_text("Changed:\n").0 == """
      Plan:
        add folder new
        add folder new/d
        rename file old/d/a -> new/d/a
        rename link old/l -> new/l
        rename file old/z -> new/z
        remove emptied folder old/d
        remove emptied folder old

      """
    expect sketch_of("to") == sketch_of("from")
    expect inode_of("to/new/z") == inode
  })
}

test "a folder that was moved before the scan is renamed" with scenarios {
  with_trees("pay/jan=1", "a/x/pay/jan=1", () => {
    changes = [
      "add folder pay",
      "rename file a/x/pay/jan -> pay/jan",
      "remove emptied folder a/x/pay",
      "remove emptied folder a/x",
      "remove emptied folder a",
    ]
    expect run_command("from to --max-deletions 0") == success(changes)
  })
}

test "of two duplicates, the one that has kept its name is the rename" with scenarios {
  with_trees("c=y new/a=x new/b=x", "old/b=x z=w", () => {
    expect run_command("from to") == CommandResult {
      stdout: """
        Plan:
          add file c
          add folder new
          add file new/a
          rename file old/b -> new/b
          remove emptied folder old
          delete file z
        Changed:
          add folder new
          rename file old/b -> new/b
          add file c
          add file new/a
          remove emptied folder old
          delete file z
        Finished with 6 changes and 0 problems.

        """,
    }
  })
}

test "a file of the same size with other bytes isn't renamed" with scenarios {
  with_trees("new=ab", "old=ac", () => {
    expect run_command("from to -n").stdout == "Plan:\n  add file new\n  delete file old\n"
  })
}

test "renames get through changes of type, even in a circle" with scenarios {
  (before, after) = each(
    ("a=1", "a/a=1"),
    ("a/a/a=1", "a=1"),
    ("a=1 b/x=2", "a/x=2 b=1"),
    ("a=1 b=2", "a/x=2 b/x=1"),
  )

  with_trees(after, before, () => {
    result = run_command("from to --max-deletions 0")
    expect result.exit_code == 0 and not result.stdout.contains("add file")
    expect sketch_of("to") == after
  })
}

test "a rename through a change of type waits for the brake" with scenarios {
  with_trees("a/a=1 b=22", "a=1 b/x=333", () => {
    changes = [
      "delete file b/x",
      "delete folder b",
      "add folder a",
      "rename file a -> a/a",
      "add file b",
    ]
    plan = success(changes).stdout.cut_text("Changed:").0
    held = run_command("from to --max-deletions 1")
    expect held.exit_code == 3 and held.stderr.contains("where an entry has changed type")
    expect held.stdout == "{plan}Finished with 0 changes and 0 problems.\n"
    expect run_command("from to --max-deletions 2 --keep-days 30") == success(changes)
  })
}

test "a rename between two disks becomes a copy, and the next run finishes" with scenarios {
  with_trees("disk/a=1", "a=1 disk/", () => {
    main_host().edit_disk(disk => disk.mount("to/disk"))
    expect run_command("from to").exit_code == 1
    expect sketch_of("to") == "a=1 disk/a=1"
    expect run_command("from to").exit_code == 0
    expect sketch_of("to") == "disk/a=1"
  })
}

test "a rename that's proposed wrongly, as by a clash of digests, isn't made" with runs {
  draw("from", "new=1")
  draw("to", "old=2")
  folders = open_folders()
  (source, mirror) = (scan.read_tree(folders.source, []), scan.read_tree(folders.mirror, []))
  without_renames = plans.compare(source, mirror, Set(), Runner { is_root: true }, _ => false)
  plan = without_renames.with_renames(pairing.find_renames(without_renames, (_, _) => 0), mirror)

  var tally = Tally.new()
  matched = renames.confirm_all(folders, plan, edit tally)
  writes.apply(folders, plan.changes, matched, Runner { is_root: true }, :off, edit tally)
  expect tally.problems == 1 and sketch_of("to") == "new=1 old=2"
}

test "a rename never takes what has replaced the entry that was compared" with runs {
  draw("from", each("a->x b/c=1", "a/x=2 b/c=1"))
  draw("to", "a=1 b=3")
  source = picture_of("from")
  with FileControl = LostReply { renames_left: each(0, 1) } { _ = run_approved() }

  for path, node in picture_of("to") { expect is_aside(path) or node.holds_same(source[path]) }
  expect run() == :complete
  expect_match(source)
}

// Helpers

fn inode_of(path: Path) -> Int { io.stat(path)?.inode else panic("it's missing") }

// As on NFS when a reply is lost, one rename is made and then reported to have failed.
type LostReply { renames_left: Int }

LostReply is FileControl {
  fn rename_new_in(
    edit self,
    from_folder: OpenFile,
    from: [u8],
    to_folder: OpenFile,
    to: [u8],
  ) -> FileControl.rename_new_in {
    reply = FileControl.rename_new_in(from_folder, from, to_folder, to)
    @renames_left -= 1
    if @renames_left == -1 { :failed(:missing) } else { reply }
  }

  forward reopen,
    check_write_access_in,
    open_append,
    append,
    set_crash_log,
    set_crash_file,
    make_pipe_in,
    remove_in,
    remove_folder_in,
    swap_in,
    link_in,
    symlink_in,
    any_link_in,
    chmod_in,
    chown_in,
    set_times_in,
    flock,
    sync_filesystem,
    send_to_drive,
    set_attribute,
    clone_file
}
