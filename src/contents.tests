import system { FakeDisk }

with Fs, Disk, FileInfo, FileControl = FakeDisk.new()

test "one different byte is noticed, on either side of a chunk's end" {
  var bytes = List.filled(2 * chunk_size + 1, u8(7))
  io.save("a", bytes)
  io.save("b", bytes)
  expect has_same_bytes(io.open("a"), io.open("b"))

  bytes[each(0, chunk_size - 1, chunk_size, 2 * chunk_size)] = 8
  io.save("b", bytes)
  expect not has_same_bytes(io.open("a"), io.open("b"))
}

test "a file isn't the same as its own beginning" {
  io.save("a", "ab")
  io.save("b", each("", "a", "abc"))
  expect not has_same_bytes(io.open("a"), io.open("b"))
}
