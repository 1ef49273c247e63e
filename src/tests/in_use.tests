// Rule 11 of NOTES.md: a source that's in use doesn't cost a good backup silently.
import file_details
import io
import system { FileTime }
import server/scenarios { run_command }
import ../attributes { Attributes }
import ../main {
  attributes_of, copy_at, run_with_meddling, success, tonight, with_trees, with_trees_tonight,
}
import ./helpers/pictures { picture_of }
import ./helpers/sketches { draw, sketch_of }

// Moves during the scan

test "a folder that's moved during the scan keeps its backup" with scenarios {
  with_trees("a/x/pay/jan=1 z/k=22", "a/x/pay/jan=1 z/k=22", () => {
    (result, _) = run_with_meddling(() => {
      io.rename("from/a/x/pay", "from/pay")
      true
    })

    expect sketch_of("to").contains("pay/jan=1")
    if result.stdout.contains("delete") {
      expect result.exit_code == 3 and not result.stdout.contains("Changed:")
      expect result.stderr.contains("mirror: from/pay has appeared during the scan\n")
    }

    expect run_command("from to --max-deletions 0").exit_code == 0
    expect sketch_of("to") == sketch_of("from")
  })
}

test "whatever is moved to wherever, at any point of a run, every file keeps a copy"
    with scenarios {
  set_time_limit(120s)
  tree = "a/in/f=1 e/ z/l->x"
  moved = each("a", "a/in", "a/in/f", "z", "z/l")
  place = each("new", "made/new", "a/in/new", "e", "z/new")
  if place.starts_with("{moved}/") or (place == "e" and moved is "a/in/f" | "z/l") { return }

  with_trees(tree, tree, () => {
    before = picture_of("to")
    _ = run_with_meddling(() => {
      from = io.Folder.open_to_edit("from")
      if place == "made/new" { from.make_folders("made") }
      from.rename(moved, place)
      true
    })

    after = picture_of("to")
    for _, held in before {
      expect held.kind is :folder or after.any((_, node) => node.holds_same(held))
    }
  })
}

test "an edit in place, or a change to what's excluded, holds no deletion" with scenarios {
  with_trees("d/a=1 d/old.tmp=2 hr/pay=3", "d/a=1 gone=4444", () => {
    is_edit = each(false, true)
    (result, _) = run_with_meddling(() => {
      if is_edit { io.open_to_write("from/d/a").write_at(0, "longer") }
      io.rename("from/d/old.tmp", "from/new.tmp")
      draw("from", "hr/new/x=5 .mirror-history/")
      true
    }, "--exclude *.tmp --exclude /hr")

    expect result.exit_code == 0 and not io.exists("to/gone")
  })
}

test "a name that appears during the scan is no problem if nothing is to be deleted"
    with scenarios {
  with_trees("a=1 moved=22", "a=0 old=22", () => {
    (result, _) = run_with_meddling(() => {
      io.make_folders("from/new")
      true
    })

    expect result.exit_code == 0
  })
}

test "a new folder that was there before the scan holds no deletion" with scenarios {
  with_trees("pay/feb=2", "a/pay/jan=1", () => {
    changes = [
      "add folder pay",
      "add file pay/feb",
      "delete file a/pay/jan",
      "delete folder a/pay",
      "delete folder a",
    ]
    expect run_command("from to --keep-days 30") == success(changes)
  })
}

// Changes between the scan and the deletions

test "a file that comes back while others are copied isn't deleted" with scenarios {
  with_trees("a=1 new=2", "a=1 back=3", () => {
    (_, was_copying) = run_with_meddling(() => {
      io.save("from/back", "3")
      not io.exists("to/new")
    })

    if was_copying == true { expect io.exists("to/back") }
  })
}

test "an entry stays if its replacement becomes unreadable during the run" with scenarios {
  with_trees("new=1 t/u=2", "t=3", () => {
    (result, was_copying) = run_with_meddling(() => {
      file_details.chmod("from/t/u", 0)
      not io.exists("to/new")
    })

    if was_copying == true {
      expect result.exit_code == 3 and sketch_of("to") == "new=1 t=3"
    }
  })
}

// Writes to a file that's being copied

test "a file that's rewritten while it's copied doesn't arrive as a mix" with scenarios {
  (first, second) = ("1".repeat(600_000), "2".repeat(600_000))
  with_trees("a={first}", "a=old", () => {
    _ = run_with_meddling(() => {
      io.open_to_write("from/a").write_at(0, second)
      true
    })

    copied = io.read_text("to/a")
    expect copied == first or copied == second or copied == "old"
  })
}

test "a file that's made private and rewritten during a run isn't exposed" with scenarios {
  with_trees("a=public", "", () => {
    _ = run_with_meddling(() => {
      file_details.chmod("from/a", 0o600)
      io.save("from/a", "secret")
      true
    })

    expect sketch_of("to") != "a=secret" or attributes_of("to/a").mode == 0o600
  })
}

test "however a file gets into the copy, its bytes come with their own attributes" with scenarios {
  set_time_limit(120s)
  mirror = each("", "a=0", "a=11", "a=22", "old=11", "old=22", "a/old=22", "a/")
  with_trees("", mirror, () => {
    write_edition("a", :open)
    (held, first, is_replaced) = (version_of("to/a"), version_of("from/a"), each(false, true))
    (result, _) = run_with_meddling(() => {
      if is_replaced { io.remove("from/a") }
      write_edition("a", :private)
      true
    })

    copied = version_of("to/a")
    is_untouched = result.exit_code != 0 and copied == held
    expect copied == first or copied == version_of("from/a") or is_untouched
  })
}

test "a file that's rewritten unseen arrives whole, or its old copy stays and that's a problem"
    with scenarios {
  set_time_limit(120s)
  (first, second) = ("1".repeat(150_000), "2".repeat(150_000))
  (arrival, options) = (each(Arrival.all), each("", "--quick --keep-days 1"))
  with_trees_tonight("", "", () => {
    io.save("from/a", first)
    file_details.chmod("from/a", 0o600)
    if arrival is :update { io.save("to/a", "old") }
    if arrival is :rename { io.save("to/old", first) }
    if arrival is :refresh {
      io.save("to/a", first)
      file_details.set_metadata(
        io.Folder.open_to_edit("to"),
        "a",
        modified: io.stat("from/a")?.modified,
      )
      file_details.make_hard_link("to/a", "snapshot")
    }

    held = copy_at("a")
    (result, _) = run_with_meddling(() => {
      write_unseen("a", second)
      true
    }, options)

    copied = copy_at("a")
    is_whole = copied == first or copied == second
    expect is_whole or (copied == held and result.exit_code != 0)

    is_kept = held is none or copied == held or copy_at(".mirror-history/{tonight}/a") == held
    expect is_kept or options == ""
  })
}

// Helpers

// Two people's files, of the same size.
table Edition | text: Str | mode: Int | owner: Int | seconds: Int {
  open        | "11"      | 0o664     | 7          | 2000
  private     | "22"      | 0o600     | 8          | 3000
}

fn write_edition(path: Str, edition: Edition) {
  from = io.Folder.open_to_edit("from")
  from.open_to_write(path).write_at(0, edition.text)
  file_details.set_metadata(
    from,
    path,
    mode: edition.mode,
    modified: FileTime.from_seconds(edition.seconds),
    user: edition.owner,
    group: edition.owner,
  )
}

fn version_of(path: Path) -> (Text, Attributes)? {
  if io.stat(path)?.kind == some(:file) { (io.read_text(path), attributes_of(path)) } else { none }
}

// How a file's bytes get into the copy. It's a refresh if its attributes can't be set in place.
type Arrival = addition | update | rename | refresh

// Rewrites the file and leaves its size and time as they were, as a memory map can.
fn write_unseen(path: Str, text: Str) {
  from = io.Folder.open_to_edit("from")
  modified = from.stat(path)?.modified
  from.open_to_write(path).write_at(0, text)
  file_details.set_metadata(from, path, modified: modified)
}
