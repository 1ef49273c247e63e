import system { FakeDisk }
import ./tests/helpers/sketches { draw, sketch_of }

with Fs, Disk, FileInfo, FileControl = FakeDisk.new()

fn scanned() -> List<Text> {
  tree = read_tree(io.Folder.open_to_read("top"), [])
  tree.entries.map((path, entry) => "{path} {entry.kind().name}").sorted()
}

test "a scan finds every kind of entry, and follows no link" {
  draw("top", "a/b=1 e/ l->a p|")
  expect sketch_of("top") == "a/b=1 e/ l->a p|"
  expect scanned() == ["a folder", "a/b file", "e folder", "l link", "p special"]
}

test "a folder or a file that can't be read is marked, and the scan goes on" {
  draw("top", "a/b=1 c=2 d=3")
  file_details.chmod("top/a", 0)
  file_details.chmod("top/c", 0)
  expect scanned() == ["a unreadable", "c unreadable", "d file"]
}

test "whichever call fails, every entry is either found or unknown" {
  draw("top", "a/b/c=1 a/l->x d=2")
  top = io.Folder.open_to_read("top")
  Fs.failing_calls = [each(0..80)]
  tree = read_tree(top, []) catch _ { return }
  for path in ["a", "a/b", "a/b/c", "a/l", "d"] {
    expect tree.entries.has(path) or tree.is_unknown(path)
  }
}

test "a folder that can be listed but not entered has unreadable entries, and isn't empty" {
  draw("top", "a/b/c=1 a/d=2")
  file_details.chmod("top/a", 0o400)
  expect scanned() == ["a folder", "a/b unreadable", "a/d unreadable"]
}
