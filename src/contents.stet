// Compares what files hold.
import io
import xxh

const chunk_size = 256 * 1024

pub fn has_same_bytes(first: io.File, second: io.File) -> Bool {
  size = first.size()
  if second.size() != size { return false }

  var at = 0
  while at < size {
    length = min(chunk_size, size - at)
    ours = first.read_exact(at, length) else fail first.error(:changed)
    theirs = second.read_exact(at, length) else fail second.error(:changed)
    if ours != theirs { return false }
    at += length
  }

  true
}

// This only suggests which files to compare, so it's chosen for speed.
pub fn digest(file: io.File) -> u64 {
  var hash = xxh.Xxh64.new()
  file.read_with(chunk => hash.add(chunk))
  hash.digest()
}
