// Rule 1 of NOTES.md: what couldn't be read is never treated as empty.
import file_details
import io
import server/scenarios { CommandResult, read_file, run_command }
import ../main { approval_in, with_trees }
import ../runs { draw_for, fitting_code, ignore_modes, printed_code, run, run_approved }
import ../trees
import ./helpers/locks { Lock, is_in_sight, is_locked_in, lock_all }
import ./helpers/pictures { has_kept, is_aside, is_under, picture_of }
import ./helpers/samples { Item, Spot, sketch }
import ./helpers/sketches { draft_name, draw, sketch_of }

// The copy at an unreadable path stays as it is

test "nothing is planned below a folder that can't be read" with scenarios {
  with_trees("a/b=1", "a/c/d=2", () => {
    side = each("from", "to")
    file_details.chmod("./{side}/a", 0)
    expect run_command("from to --dry-run") == CommandResult {
      exit_code: 1,
      stdout: "Nothing to change.\n",
      stderr: "mirror: can't read {side}/a: access is denied\n",
    }
  })
}

test "an unreadable folder holds back all deletions, and approval spares its copy" with scenarios {
  with_trees("a=1 locked/new=2", "a=1 locked/old=3 z=4", () => {
    file_details.chmod("from/locked", each(0, 0o100))
    held = run_command("from to")
    expect held.stderr.contains("part of the source couldn't be read")
    expect sketch_of("to") == "a=1 locked/old=3 z=4"

    expect run_command("from to {approval_in(held)}").exit_code == 1
    expect sketch_of("to") == "a=1 locked/old=3"
  })
}

test "nothing is renamed out of a folder that can't be read" with scenarios {
  with_trees("locked/a=1 b=1", "locked/a=1", () => {
    file_details.chmod("from/locked", 0)
    expect run_command("from to").exit_code == 1
    expect sketch_of("to") == "b=1 locked/a=1"
  })
}

test "a folder that holds something unreadable isn't taken to be emptied by renames"
    with scenarios {
  with_trees("a=1 b=2", "b=2 gone=3 old/a=1 old/locked=4", () => {
    file_details.chmod("to/old/locked", 0)
    held = run_command("from to")
    expect held.stderr.contains("holding back 2 deletions")
    expect run_command("from to {approval_in(held)}").exit_code == 1
    expect not io.exists("to/gone") and io.exists("to/old/locked")
  })
}

test "what's below an unreadable folder never changes" (source: List<Item>, mirror: List<Item>)
    with runs {
  draw("from", sketch(source))
  draw("to", sketch(mirror))
  draw("from/locked", sketch(source))
  draw("to/locked", "{sketch(source.reversed())} only-here=1")
  before = sketch_of("to/locked")
  file_details.chmod("from/locked", 0)
  expect run_approved() == :incomplete
  expect sketch_of("to/locked") == before
}

test "whatever is locked, on either side, the copy of it stays as it is" (
  spots: List<Spot>,
  first: Lock,
  second: Lock?,
) with runs {
  draw_for(:root, spots)
  mirror = io.Folder.open_to_edit("to")
  for path, node in picture_of("to") {
    if node.kind is not :folder { continue }
    file_details.set_metadata(mirror, path, mode: node.mode | 0o700)
    mirror.save("{path}/{draft_name}", "half")
  }

  locked = lock_all([some(first), second].filter_map(lock => lock))
  if locked.is_empty() { return }
  (source, before) = (picture_of("from"), picture_of("to"))

  // A scan finds what's locked in the source, and nothing at that path in the copy.
  is_uncopied = locked.any(path => {
    is_locked_in(source, path)
      and is_in_sight(source, path)
      and not (before.has(path) and is_in_sight(before, path))
  })

  for is_approved in [false, true] {
    ignore_modes(false)
    code = if is_uncopied { fitting_code() } else { printed_code() }
    expect run(1000, if is_approved { code } else { none }) is not :complete
    ignore_modes(true)

    after = picture_of("to")
    expect (is_approved and not is_uncopied) or has_kept(before, after, source)
    for path in before.keys() + after.keys() {
      if is_under(path, locked) { expect after.get(path) == before.get(path) }
    }
  }

  // If no approval was taken, all that needs no deletion was still done.
  after = picture_of("to")
  if is_uncopied {
    retyped =
      before.keys().filter(path => source.has(path) and source[path].kind != before[path].kind)
    for path, node in source {
      if not is_under(path, locked + retyped) { expect after[path].holds_same(node) }
    }

    return
  }

  // Otherwise the rest was done, apart from a folder that has to stay for what's locked in it.
  stuck = locked.flat_map(path => before.keys().filter(above => {
    is_under(path, [above]) and source.get(above)?.kind != some(:folder)
  }))

  for path in source.keys() + after.keys() {
    if is_aside(path) {
      // It was moved aside for a place that didn't become free.
      expect source.any((to, node) => is_under(to, stuck) and node.holds_same(after[path]))
    } else if not is_under(path, locked + stuck) {
      expect after[path].holds_same(source[path])
    }
  }
}

// No approval is taken while something unreadable has no copy

test "no approval deletes the only copy of what was moved and locked" with scenarios {
  (moved, place, mode, unreadable) = each(
    ("dept/locked", "team/locked", 0, "team/locked"),
    ("dept/locked", "team/locked", 0o444, "team/locked/pay.txt"),
    ("dept/locked/pay.txt", "team/pay.txt", 0, "team/pay.txt"),
  )

  with_trees(office, office, () => {
    // The same deletions come up if it's just moved out of the source, so this is their code.
    top = io.Folder.open_to_edit(".")
    top.rename("from/{moved}", "outside")
    approval = approval_in(run_command("from to -n --max-deletions 0"))
    top.rename("outside", "from/{place}")
    file_details.set_metadata(top, "from/{place}", mode: mode)

    result = run_command("from to {each(approval, "--approve wrong", "")} {each("", "-n")}")
    expect read_file("to/dept/locked/pay.txt") == "22"
    deletions = if moved == "dept/locked" { "2 deletions" } else { "1 deletion" }
    expect result.exit_code == 3
    expect result.stderr == """
      mirror: can't read from/{unreadable}: access is denied
      mirror: holding back {deletions}: part of the source couldn't be read
      {no_approval_for(unreadable)}
      """
  })
}

test "each unreadable entry that has no copy is named, and only deletions wait" with scenarios {
  source = "a/x=1 a.b=2 added=3 edited=44 kept/ moved=555 t/u=6 z/"
  with_trees(source, "edited=4 gone=7777 kept/ old=555 t=88888", () => {
    for path in ["z", "kept", "a/x", "a.b"] {
      file_details.set_metadata(io.Folder.open_to_edit("from"), path, mode: 0)
    }

    result = run_command("from to --approve wrong")
    expect result.exit_code == 3
    expect result.stderr.cut_text("couldn't be read\n").1 == """
      mirror: also holding back 2 changes where an entry has changed type
      {["a.b", "a/x", "z"].map(path => no_approval_for(path)).join("")}
      """
    expect sketch_of("to") == "a/ added=3 edited=44 gone=7777 kept/ moved=555 t=88888"
  })
}

test "a run with no deletions isn't held by an unreadable entry that has no copy" with scenarios {
  with_trees("locked/ new=1", "old=1", () => {
    file_details.chmod("from/locked", 0)
    result = run_command("from to {each("", "--approve wrong")}")
    expect result.exit_code == 1
    expect result.stderr == "mirror: can't read from/locked: access is denied\n"
    expect sketch_of("to") == "new=1"
  })
}

test "approval works again once the entry can be read, or has a copy" with scenarios {
  with_trees("a=1 team/locked/pay=22", "a=1 dept/locked/pay=22 gone=333 team/", () => {
    file_details.chmod("from/team/locked", 0)
    expect run_command("from to").stderr.ends_with(no_approval_for("team/locked"))

    way_out = each(WayOut.all)
    match way_out {
      :make_readable => file_details.chmod("from/team/locked", 0o755)
      :move_copy => io.rename("to/dept/locked", "to/team/locked")
      :empty_folder => draw("to", "team/locked/")
      :empty_file => draw("to", "team/locked=")
    }

    approval = approval_in(run_command("from to --max-deletions 0"))
    result = run_command("from to --max-deletions 0 {approval}")
    expect result.exit_code == if way_out is :make_readable { 0 } else { 1 }
    expect sketch_of("to") == match way_out {
      :make_readable | :move_copy => "a=1 team/locked/pay=22"
      :empty_folder => "a=1 team/locked/"
      :empty_file => "a=1 team/locked="
    }
  })
}

test "what may be in an unreadable folder of the copy doesn't count as a copy" with scenarios {
  with_trees("a=1 team/locked/", "a=1 gone=2 team/locked/", () => {
    file_details.chmod("from/team/locked", 0)
    file_details.chmod("to/team", 0)
    expect run_command("from to").stderr.ends_with(no_approval_for("team/locked"))
  })
}

test "whatever is moved and locked, an approval leaves a copy of it" (items: List<Item>, move: Move)
    with runs {
  for top in ["from", "to"] {
    draw("./{top}", "{sketch(items)} dept/locked/pay=4444 team/")
  }

  (from, before) = (io.Folder.open_to_edit("from"), picture_of("to"))
  moved = before.keys()[move.entry % before.size]
  folders =
    before.keys().filter(path => before[path].kind is :folder and not is_under(path, [moved]))
  arrival = trees.join(folders.get(move.folder % (folders.size + 1)) else "", "new")
  if move.has_new_folder { from.make_folders(arrival) }
  place = if move.has_new_folder { "{arrival}/inner" } else { arrival }
  from.rename(moved, place)

  lockable = picture_of("from").filter_map((path, node) => {
    if is_under(path, [arrival]) and node.kind is not :link { Text(path) } else { none }
  })

  if lockable.is_empty() { return }
  file_details.set_metadata(
    from,
    lockable[move.locked % lockable.size],
    mode: move.rights % 8 * 0o100,
  )
  _ = run(1000, fitting_code())

  ignore_modes(true)
  after = picture_of("to")
  for path, held in before {
    if held.kind is :folder { continue }
    expect after.any((_, node) => node.inode == held.inode and node.holds_same(held))
  }
}

// Helpers

const office = "a.txt=1 dept/locked/pay.txt=22 team/"

fn no_approval_for(path: Str) -> Text {
  "mirror: no approval is taken while {path} can't be read and has no copy\n"
}

type WayOut = make_readable | move_copy | empty_folder | empty_file

// Moves an entry to a new name in some folder, or to a new folder there. Then the entry, that new
// folder or something below them gets the mode `rights` for its owner.
data Move { entry: u8, folder: u8, has_new_folder: Bool, locked: u8, rights: u8 }
