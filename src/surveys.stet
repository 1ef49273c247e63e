// The first half of a run, which changes nothing: scans both trees, and works out the plan.
import io
import ./contents
import ./exclusions { Pattern }
import ./histories { Keeping }
import ./jobs { Folders, Refusal, Settings }
import ./pairing
import ./plans { Change, Plan }
import ./problems { has_counted }
import ./report { Tally }
import ./scan
import ./trees { Entry, Tree }

pub type Survey {
  pub readonly source: Tree,
  pub readonly mirror: Tree,
  pub readonly plan: Plan,
  pub readonly keeping: Keeping,
}
  claim @source.leaves_out_history() and @mirror.leaves_out_history()
  claim @plan.is_safe_for(@source)
  claim @plan.fits(@source, @mirror) and @plan.vacates_by_renames()

// A second listing of the source found nothing that this scan of it had missed.
pub spec fn is_beyond_doubt(folders: Folders, source: Tree) -> Bool {
  any scan.find_doubts(top, tree, patterns) returned doubts {
    top.name == folders.source.name
      and identical(tree, source)
      and patterns == folders.patterns
      and doubts.is_empty()
  }
}

spec fn are_due(expired: [Text], settings: Settings) -> Bool {
  every stamp in expired {
    settings.retention is some(asked) and histories.is_due(stamp, asked)
  }
}

spec fn was_scanned(folder: io.Folder, patterns: [Pattern], tree: Tree) -> Bool {
  any scan.read_tree(top, given) returned found {
    top.name == folder.name and given == patterns and identical(found, tree)
  }
}

pub fn make_survey(folders: Folders, settings: Settings, edit tally: Tally) -> Survey {
  claim has_counted(old tally, tally)
  claim never uses files except [files.read]
  claim if succeeds {
    was_scanned(folders.source, folders.patterns, result.source)
      and was_scanned(folders.mirror, folders.patterns, result.mirror)
  }

  claim if succeeds {
    exclusions.has_nothing_excluded(result.source, folders.patterns)
      and exclusions.has_nothing_excluded(result.mirror, folders.patterns)
  }

  claim if succeeds and not result.plan.deletions.is_empty() and tally.problems == 0 {
    is_beyond_doubt(folders, result.source)
  }

  claim if succeeds { (result.keeping is :off) == (settings.retention is none) }
  claim if succeeds { are_due(result.plan.expired, settings) }

  if settings.retention is not none and histories.is_obstructed(folders.mirror) {
    fail Refusal.bad_history
  }

  source = read_tree(folders.source, folders.patterns, edit tally)
  doubts = scan.find_doubts(folders.source, source, folders.patterns)
  mirror = read_tree(folders.mirror, folders.patterns, edit tally)

  // Paths can't show that a folder is mounted in both trees.
  if source.folder_ids.has_any(mirror.folder_ids) { fail Refusal.overlap }
  report.show_skipped(source)

  blocked = find_blocked(folders, source, mirror, edit tally)
  without_renames = plans.compare(source, mirror, blocked, settings.runner, path => {
    (settings.is_quick and source.time_of(path) == mirror.time_of(path))
      or is_same_file(folders, path, source.entries[path])
  })

  renames = pairing.find_renames(without_renames, (side, path) => match side {
    :source => digest_of(folders.source, path, edit tally)
    :mirror => digest_of(folders.mirror, path, edit tally)
  })

  plan = without_renames.with_renames(renames, mirror)
  prove has_counted(old tally, tally)

  // What the scan missed looks deleted. If nothing does, the next run can copy it.
  if not plan.deletions.is_empty() { note_all(doubts, edit tally) }

  (keeping, expired) = read_history(folders.mirror, settings, edit tally)
  Survey { source, mirror, plan: Plan { ..plan, expired }, keeping }
}

fn note_all(problems: [Text], edit tally: Tally) {
  claim has_counted(old tally, tally)
  claim tally.problems == (old tally).problems + problems.size

  for problem in problems { tally.note_problem(problem) }
}

fn read_history(mirror: io.Folder, settings: Settings, edit tally: Tally) -> (Keeping, List<Text>) {
  claim has_counted(old tally, tally)
  claim (result.0 is :off) == (settings.retention is none)
  claim are_due(result.1, settings)

  retention = settings.retention else return (:off, [])
  histories.read_top(mirror, retention) catch e {
    tally.note_unreadable(e)
    (:blocked(e), [])
  }
}

fn read_tree(top: io.Folder, patterns: [Pattern], edit tally: Tally) -> Tree {
  claim has_counted(old tally, tally)
  claim if succeeds {
    result.leaves_out_history() and was_scanned(top, patterns, result)
  }

  claim if succeeds { exclusions.has_nothing_excluded(result, patterns) }

  tree = scan.read_tree(top, patterns)
  for path, entry in tree.entries {
    invariant has_counted(old tally, tally)

    if entry is :unreadable(reason) {
      tally.note_problem("can't read {top.name_of(path)}: {reason}")
    }
  }

  tree
}

// Returns the source's paths that can't be copied without disturbing something that's excluded. The
// copy won't match there, so that's a problem, which the brake has to know of.
fn find_blocked(folders: Folders, source: Tree, mirror: Tree, edit tally: Tally) -> Set<Text> {
  claim has_counted(old tally, tally)

  if folders.patterns.is_empty() { return Set() }

  var blocked = Set<Text>()
  for path, entry in source.entries {
    // A scan records a folder before what's in it.
    if blocked.has(trees.parent_of(path)) {
      blocked.add(path)
    } else if is_blocked(folders.mirror, mirror, path, entry) {
      addition = report.describe(Change { path, entry, action: :add })
      tally.note_problem("can't {addition}: something excluded in the copy is in its way")
      blocked.add(path)
    }
  }

  blocked
}

fn is_blocked(top: io.Folder, mirror: Tree, path: Str, wanted: Entry) -> Bool {
  match wanted {
    :file(_, _) | :link(_) => would_replace_holder(mirror, path)
    :folder(_) => may_be_excluded_by_other_spelling(top, mirror, path)
    :special | :unreadable(_) => false
  }
}

// A folder that holds something excluded has to stay, so no file or link can take its place.
fn would_replace_holder(mirror: Tree, path: Str) -> Bool { mirror.holders.has(path) }

// On a disk that ignores case, `HR` leads to an excluded `hr`, and writing there would change it.
// The sign of that is a path that the scan didn't find, but that leads to a folder that it didn't
// enter.
fn may_be_excluded_by_other_spelling(top: io.Folder, mirror: Tree, path: Str) -> Bool {
  if mirror.entries.has(path) { return false }

  // What's below an unreadable folder wasn't entered either, but nothing is planned there anyway.
  if mirror.is_unknown(path) { return false }
  scan.leads_to_unscanned_folder(top, mirror, path)
}

// A file that can't be compared is copied again, which either mends it or reports the failure. So
// is one that has changed since the scan, since the plan has the attributes that the scan saw.
fn is_same_file(folders: Folders, path: Str, scanned: Entry) -> Bool {
  {
    original = folders.source.open(path)
    contents.has_same_bytes(original, folders.mirror.open(path))
      and scan.entry_of(original) == scanned
  } catch _ {
    false
  }
}

pub fn digest_of(top: io.Folder, path: Str, edit tally: Tally) -> u64? {
  claim has_counted(old tally, tally)

  contents.digest(top.open(path)) catch e {
    tally.note_unreadable(e)
    return none
  }
}
