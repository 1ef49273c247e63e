import system { FakeDisk }
import ./attributes { Attributes }
import ./tests/helpers/sketches { draw, sketch_of }

with Fs, Disk, FileInfo, FileControl = FakeDisk.new()

test "a proposed rename is only confirmed if it matches, and then replaces nothing" {
  draw("from", "a=1 l->x")
  draw("to", "a=taken same=1 other=2 same-link->x other-link->y")
  (source, mirror) = (io.Folder.open_to_read("from"), io.Folder.open_to_edit("to"))
  file = Entry.file(1, Attributes { mode: 0o644 })
  expect confirm(source, mirror, "other", "a", file) is none
  expect confirm(source, mirror, "other-link", "l", :link("x")) is none
  expect confirm(source, mirror, "same-link", "l", :link("x")) is not none

  confirmed = confirm(source, mirror, "same", "a", file) else panic("they match")
  expect confirmed.finish(mirror) fails io.Error { reason: :exists, .. }
  expect sketch_of("to").starts_with("a=taken ")
}
