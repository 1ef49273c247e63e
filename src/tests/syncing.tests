// What a run has reported survives a power cut (rule 6 of NOTES.md), and the sync that sees to that
// visits neither the history nor what's excluded. With `syncs_like_mac`, the disk can only be
// synced file by file.
import file_details
import io
import ../runs { a_month, calls_made_by_run, count_calls, ignore_modes, logged, remove_trees, run }
import ./helpers/faults { busy_source, draw_busy }
import ./helpers/pictures { expect_match, picture_of }
import ./helpers/sketches { draw, sketch_of }

// Beside a history

test "beside a history, a run's changes survive a power cut, however the disk syncs" with runs {
  Fs.syncs_like_mac = each(false, true)
  draw_busy()
  draw("to", ".mirror-history/")
  io.sync_tree(".")
  expect run() == :complete
  Disk.restart(0)
  io.remove("to/.mirror-history")
  expect sketch_of("to") == busy_source

  // With or without a history, the library's sync of a single file leaves out its mode and time.
  if not Fs.syncs_like_mac { expect_match(picture_of("from")) }
}

test "beside a history, something unreadable in the copy doesn't fail the sync" with runs {
  Fs.syncs_like_mac = true
  draw("from", "a=1 d/b=2")
  draw("to", ".mirror-history/ a=1 d/b=2")
  file_details.chmod("to/{each("a", "d")}", 0)
  expect run() == :incomplete and logged().size == 1
}

test "a large history costs a run no calls, even on a disk that syncs file by file" with runs {
  Fs.syncs_like_mac = each(false, true)
  draw("from", "a=1 d/b=2")
  draw("to", "a=1 d/b=2 .mirror-history/2999-01-01T020000Z/a=0")
  with_one = calls_made_by_run()
  for n in 0..50 { draw("to/.mirror-history/2999-01-01T020000Z", "{n}/a=0") }
  expect calls_made_by_run() == with_one
}

// Beside what's excluded

test "beside what's excluded and locked, changes survive a power cut, however the disk syncs"
    with runs {
  draw("from", "a/b/edit=new a/b/moved=1 a/c/d/new=22 a/l->x")
  draw("to", "a/b/edit=old a/gone=333 a/hr/pay=4444 old/hr=5 old/moved=1")
  io.sync_tree(".")
  file_details.chmod("to/a/hr", each(0, 0o400, 0o100))
  Fs.syncs_like_mac = each(false, true)
  expect run(1000, patterns: ["hr"]) == :complete
  Disk.restart(0)
  ignore_modes(true)
  expect sketch_of("to") == "a/b/edit=new a/b/moved=1 a/c/d/new=22 a/hr/pay=4444 a/l->x old/hr=5"
}

test "with a pattern, something else that's unreadable doesn't fail the sync" with runs {
  Fs.syncs_like_mac = true
  for top in ["from", "to"] { draw("./{top}", "d/b=2") }
  file_details.chmod("to/d", each(0, 0o400))
  expect run(1000, patterns: ["x"]) == :incomplete and logged().size == 1
}

test "what's excluded costs a run no calls, even on a disk that syncs file by file" with runs {
  Fs.syncs_like_mac = each(false, true)
  retention = each(none, some(a_month))
  calls = [1, 20].map(count => {
    draw("from", List.filled_by(40, n => "{n}/a=new").join(" "))
    draw("to", List.filled_by(40, n => "{n}/a=old").join(" "))
    for n in 0..count {
      for top in ["from", "to"] { draw("./{top}", "{n}.x=1 0/{n}.x=1 1/d.x/{n}/a=1") }
    }

    made = count_calls(() => {
      expect run(1000, retention: retention, patterns: ["*.x"]) == :complete
    })

    remove_trees()
    made
  })

  expect calls[0] == calls[1]
}
