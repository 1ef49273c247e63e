// Gets a plan's renames ready: confirms each, and moves aside those that may be in the way of a
// change of type. `writes.apply` then finishes them.
import io
import ./exclusions { Pattern }
import ./jobs { Folders }
import ./matches { Match }
import ./plans { Change, Plan }
import ./problems { has_counted }
import ./report { Tally }
import ./spares
import ./trees { Tree }

// The renames that have been confirmed, by their new paths.
pub type Matches = Map<Text, Match>

pub spec fn is_by_new_path(matched: Matches) -> Bool {
  every to, found in matched { found.to == to }
}

spec fn are_confirmed(folders: Folders, matched: Matches) -> Bool {
  every to, found in matched {
    found.to == to and matches.was_confirmed(folders.source, folders.mirror, found.from, to)
  }
}

// A rename that fails this leaves its old entry where it is, for the next run to judge.
pub fn confirm_all(folders: Folders, plan: Plan, edit tally: Tally) -> Matches {
  claim has_counted(old tally, tally)
  claim is_by_new_path(result)
  claim are_confirmed(folders, result)
  claim every _, found in result { plan.clears(found.from) }

  var matched = Map<Text, Match>()
  for change in plan.changes + plan.replacements {
    :rename(from) = change.action else continue
    found = matches.confirm(
      folders.source, folders.mirror, from, change.path, change.entry,
    ) catch e {
      tally.note_failure("can't {report.describe(change)}", e)
      continue
    }

    match found {
      some(confirmed) => matched[change.path] = confirmed
      none => tally.note_problem("can't {report.describe(change)}: they no longer match")
    }
  }

  matched
}

pub spec fn was_moved(from: Str, to: Str) -> Bool {
  any io.Folder.rename_new(_, old_path, new_path, _, _) returned _ {
    old_path == from and new_path == to
  }
}

// Each of `parked` is where one of `matched` was moved aside to, and is bound for the same place.
spec fn follows(parked: Matches, matched: Matches) -> Bool {
  every to, aside in parked {
    matched.get(to) is some(found)
      and was_moved(found.from, aside.from)
      and spares.is_spare(aside.from)
  }
}

// Nothing was moved aside to below an unreadable or excluded path, unless its replacement is there
// too.
spec fn stays_in_sight(parked: Matches, replacements: [Change]) -> Bool {
  every _, aside in parked {
    any change in replacements { is_as_visible(trees.parent_of(aside.from), change.path) }
  }
}

spec fn is_as_visible(folder: Str, path: Str) -> Bool {
  (every tree: Tree {
    if tree.hides(folder) { tree.hides(path) }
  })
    and every patterns: List<Pattern> {
      if exclusions.is_excluded(patterns, folder) { exclusions.is_excluded(patterns, path) }
    }
}

// Moves aside what the replacements will rename, since it may be in their way, as when the file `a`
// becomes `a/a`. After a crash, the next run finds each as a file that was renamed.
//
// Only those that were moved are returned. A move that fails may still have happened, and another
// entry could then take the old name.
pub fn park(
  folders: Folders,
  replacements: [Change],
  matched: Matches,
  edit tally: Tally,
) -> Matches {
  proved require is_by_new_path(matched)
  claim has_counted(old tally, tally)
  claim is_by_new_path(result)
  claim follows(result, matched)
  claim stays_in_sight(result, replacements)
  claim before io.Folder.rename_new(_, from, to, _, _) {
    spares.is_spare(to) and any _, found in matched { found.from == from }
  }

  var parked = Map<Text, Match>()
  waiting = Set.of(replacements.map(change => change.path))
  for change in replacements {
    invariant has_counted(old tally, tally)
    invariant follows(parked, matched)
    invariant stays_in_sight(parked, replacements)
    invariant is_by_new_path(parked)  // Without this, the proof takes a long search.

    confirmed = matched.get(change.path) else continue
    var folder = trees.parent_of(change.path)
    while waiting.has(folder) {
      invariant is_as_visible(folder, change.path)

      folder = trees.parent_of(folder)
    }

    parked[change.path] = confirmed.park(
      folders.mirror,
      spares.spare_path(folders, folder),
    ) catch e {
      tally.note_failure("can't move {confirmed.from} aside", e)
      continue
    }
  }

  parked
}
