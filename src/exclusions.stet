// Which paths `--exclude` leaves out of a run. That depends on the path alone, so it's the same in
// both trees.
import ./trees { Tree }

pub type Pattern = Text
  where is_pattern(it), "has to be a name such as *.tmp, or a path from the top such as /docs/tmp"

fn is_pattern(text: Str) -> Bool {
  path = text.strip_prefix("/") else return is_step(text)
  path.split('/').all(step => is_step(step))
}

fn is_step(text: Str) -> Bool { text is not "" | "." | ".." and not text.has('/') }

// What `leaves_out` means, for claims.
pub spec fn is_excluded(patterns: [Pattern], path: Str) -> Bool {
  opaque
  any above: Text {
    trees.is_at_or_below(path, above) and matches_any(patterns, above)
  }
}

pub proof fn exclusion_is_inherited(patterns: [Pattern], path: Str) {
  about is_excluded(patterns, path), trees.parent_of(path)
  claim if is_excluded(patterns, trees.parent_of(path)) { is_excluded(patterns, path) }
}

pub spec fn has_nothing_excluded(tree: Tree, patterns: [Pattern]) -> Bool {
  (every path, _ in tree.entries { not is_excluded(patterns, path) })
    and (every path in tree.drafts { not is_excluded(patterns, path) })
}

// Whether the path, or a folder above it, matches any of the patterns.
pub fn leaves_out(patterns: [Pattern], path: Str) -> Bool {
  claim result == is_excluded(patterns, path)

  var above = path
  while not above.is_empty() {
    invariant above.is_empty() or trees.is_at_or_below(path, above)
    invariant every folder: Text {
      if trees.is_at_or_below(path, folder) and matches_any(patterns, folder) {
        folder.size <= above.size
      }
    }

    if matches_any(patterns, above) { return true }
    above = trees.parent_of(above)
  }

  false
}

fn matches_any(patterns: [Pattern], path: Str) -> Bool {
  patterns.any(pattern => match pattern.strip_prefix("/") {
    some(from_top) => matches_path(from_top, path)
    none => matches_name(pattern, trees.name_of(path))
  })
}

// No star stands for a slash, so the steps pair off.
fn matches_path(pattern: Str, path: Str) -> Bool {
  var rest = some(path)
  for step in pattern.split('/') {
    (name, below) = (rest else return false).cut('/')
    if not matches_name(step, name) { return false }
    rest = below
  }

  rest is none
}

fn matches_name(pattern: Str, name: Str) -> Bool {
  (first, some(after_star)) = pattern.cut('*') else return pattern == name
  var pieces = after_star, rest = name.strip_prefix(first) else return false

  // Taking the earliest place for a piece leaves the most for those after it.
  while pieces.cut('*') is (piece, some(later)) {
    if not piece.is_empty() { rest = rest.cut_text(piece).1 else return false }
    pieces = later
  }

  rest.ends_with(pieces)
}
