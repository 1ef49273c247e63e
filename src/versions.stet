// Finds what the history has kept, for `--versions`.
import io
import ./histories
import ./report { Tally }
import ./stamps
import ./trees

// A kept file or link. `path` is where it was in the copy.
data Version { stamp: Text, path: Text, stat: io.Stat }

// Returns the path as a Tree would spell it. It's none unless it's relative and has no `..` step.
pub fn parse_path(text: Str) -> Text? {
  if text.is_empty() or text.starts_with("/") { return none }
  steps = text.split('/').filter(step => step != "" and step != ".")
  if steps.has("..") { none } else { steps.join("/") }
}

// Lists the versions at or below the path.
pub fn show(mirror: io.Folder, path: Str, edit tally: Tally) {
  names = histories.list_names(mirror) catch e { return tally.note_unreadable(e) }
  var found = List<Version>()
  for name in reverse names {
    if stamps.parse(name) is none { continue }
    versions = find_in(mirror, name, path, edit tally) catch e {
      tally.note_unreadable(e)
      continue
    }

    found.append(versions)
  }

  // The sort is stable, so the newest of each path stays first.
  found.sort_by(version => version.path[..])
  for version in found {
    report.say("{version.stamp} {version.stat.kind.name} {version.stat.size} {version.path}")
  }

  // What couldn't be read may hold some.
  if found.is_empty() and tally.problems == 0 { report.say("No versions.") }
}

// Reads only what's on the way to the path, or below it.
fn find_in(mirror: io.Folder, stamp: Str, path: Str, edit tally: Tally) -> List<Version> {
  if not histories.is_real_folder(mirror, stamp) { return [] }

  top = mirror.subfolder(histories.path_of(stamp))
  stat = (top.stat(path) catch io.Error { reason: :link, .. } { none }) else return []
  var found: List<Version> = [Version { stamp, path, stat }]
  if stat.kind is :folder {
    below = top.walk(path, enter: _ => true, on_failure: (_, e) => tally.note_unreadable(e))
    for entry in below {
      found.push(Version { stamp, path: trees.join(path, entry.name), stat: entry.stat })
    }
  }

  found.filter(version => version.stat.kind is :file | :link)
}
