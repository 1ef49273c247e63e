// Compares what files hold.
import io
import xxh

const chunk_size = 256 * 1024

pub fn has_same_bytes(first: io.File, second: io.File) -> Bool {
  claim never uses files except [files.read]
  claim every ours: List<u8>, theirs: List<u8> {
    if succeeds and io.holds(first.name, ours) and io.holds(second.name, theirs) {
      result == (ours == theirs)
    }
  }

  size = first.size()
  if second.size() != size { return false }

  var at = 0
  while at < size {
    invariant 0 <= at <= size
    invariant every ours: List<u8>, theirs: List<u8> {
      if io.holds(first.name, ours) and io.holds(second.name, theirs) {
        ours.size == size and theirs.size == size and ours[..at] == theirs[..at]
      }
    }

    length = min(chunk_size, size - at)
    our_chunk = first.read_exact(at, length) else fail first.error(:changed)
    their_chunk = second.read_exact(at, length) else fail second.error(:changed)
    if our_chunk != their_chunk { return false }
    at += length
  }

  true
}

// Passes the file's bytes to `add`, and returns their digest. Fails if it then has other bytes,
// which its size and time needn't show: a write through a memory map can move neither.
pub fn read_steady(file: io.File, add: fn([u8]) fails io.Error) -> u64 {
  var hash = xxh.Xxh64.new()
  file.read_with(chunk => {
    hash.add(chunk)
    add(chunk)
  })

  if digest(file) != hash.digest() { fail file.error(:changed) }
  hash.digest()
}

// This only suggests renames and notices accidents, so it's chosen for speed.
pub fn digest(file: io.File) -> u64 {
  var hash = xxh.Xxh64.new()
  file.read_with(chunk => hash.add(chunk))
  hash.digest()
}
