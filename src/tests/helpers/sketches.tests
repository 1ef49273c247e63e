// Tests write a tree as a line of words: `a=text` is a file, `a/` a folder, `a->b` a link and `a|`
// a named pipe. None of this calls the program's code.
import file_details
import io
import system
import unix { FileControl }

// What a killed run might leave of a save of the file `a`.
pub const draft_name = ".a.0123456789abcdef.saving~"

// Adds the entries to the folder, with any folders above them. All files get the same time.
pub fn draw(top: Path, sketch: Str) {
  folder = io.Folder.open_or_create(top)
  for word in sketch.words() {
    (path, text) = word.cut('=')
    (link, target) = word.cut_text("->")
    if link.cut_last('/') is (above, some(_)) { folder.make_folders(above) }
    if text is some(contents) {
      folder.save(path, contents)
      file_details.set_metadata(folder, path, modified: system.FileTime.from_seconds(1000))
    } else if target is some(leads_to) {
      folder.with_parent(link, (parent, name) => {
        expect FileControl.any_link_in(leads_to, parent.handle, name) == :done
      })
    } else if word.strip_suffix("|") is some(pipe) {
      file_details.make_pipe(top.inside(pipe) else panic("not a path"), 0o644)
    }
  }
}

// Returns what's in the folder, sorted by path. A folder is only named if it's empty.
pub fn sketch_of(top: Path) -> Text {
  folder = io.Folder.open_to_read(top)
  var words = List<Text>()
  for entry in folder.walk(enter: _ => true) {
    path = entry.name
    match entry.stat.kind {
      :file => words.push("{path}={folder.read(path).utf8_lossy()}")
      :link => words.push("{path}->{file_details.link_target_in(folder, path).utf8_lossy()}")
      :folder => if folder.list_names(path).is_empty() { words.push("{path}/") }
      else => words.push("{path}|")
    }
  }

  words.join(" ")
}
