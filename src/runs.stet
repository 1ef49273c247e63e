// One run, from the scans to the last change.
import file_changes
import file_details
import io
import unix { FileControl }
import ./brakes { Brake, Evidence, Hold }
import ./edits
import ./exclusions
import ./histories
import ./jobs { Folders, Settings }
import ./matches { Match }
import ./plans { Plan }
import ./problems { has_had_problem }
import ./rechecks
import ./removals
import ./renames
import ./report { Tally }
import ./spares
import ./stages
import ./surveys { Survey }
import ./syncs
import ./trees { Kind }
import ./unlocks
import ./writes

pub table Outcome | exit_code: u8 {
  complete        | 0
  incomplete      | 1
  held            | 3
}

// Shows the plan and whether the brake would hold, and changes nothing.
pub fn preview(folders: Folders, settings: Settings) -> Outcome {
  claim never uses files except [files.read]

  var tally = Tally.new()
  survey = surveys.make_survey(folders, settings, edit tally)
  report.show_plan(survey.plan)
  conclude(survey.plan, settings.brake, check_brake(settings.brake, survey, tally), tally)
}

// If this fails, it has changed nothing. Its claims are grouped by the rules of NOTES.md, and the
// words that they use are defined at the end of the file. Rule 4 is kept by main.stet's claims and
// package.stet's limits. For rules 6, 10 and 12, see the tests.
pub fn carry_out(folders: Folders, settings: Settings) -> Outcome {
  // --- What the rules rest on ---

  // There's one survey, and these are the only ways to change the disk.
  claim surveys.make_survey.calls.size <= 1
  claim never uses files except [
    files.read,
    io.Folder.remove,
    io.Folder.remove_folder_if_empty,
    io.Folder.remove_tree,
    io.Folder.rename,
    io.Folder.rename_new,
    io.Folder.sync,
    io.Folder.sync_tree,
    FileControl.sync_filesystem,
    file_changes.sync_reachable,
    file_details.set_metadata,
    file_changes.save_many,
    histories.link_all,
    stages.stage,
    edits.create_folder,
    edits.create_link,
  ]

  // The rules speak of `unlocks.remove`. The only other way to remove an entry is to discard a
  // temporary link that this run has just made, which holds nothing of the owner's.
  claim never uses io.Folder.remove except [unlocks.remove, edits.discard_link]
  claim before edits.discard_link(_, path) { edits.is_own_link(path) }

  // --- Rule 1, unreadable isn't empty ---

  // Nothing at or below an unreadable path is removed or given attributes. Nor is it written or
  // moved, by the `source_shows` and `is_surplus` of rules 2 and 3.
  claim before unlocks.remove(_, path) { is_in_sight(path) }
  claim before file_details.set_metadata(_, path, _, _, _, _, _) { is_in_sight(path) }

  // Not even an approval deletes what may be the only backup of something unreadable.
  claim before removals.delete_all(_, deletions, _) {
    deletions.is_empty() or has_copy_of_each_unreadable(the_survey())
  }

  // --- Rule 2, renames ---

  // An entry goes to the place that it was compared with, at once or by way of a spare name.
  claim before io.Folder.rename_new(_, from, to, _, _) {
    any matches.confirm(source, mirror, compared, place, _) returned some(_) {
      is_first_move = from == compared and (to == place or spares.is_spare(to))
      is_second_move = renames.was_moved(compared, from) and to == place
      source.name == folders.source.name
        and mirror.name == folders.mirror.name
        and (is_first_move or is_second_move)
    }
  }

  // What's compared is due to go, so nothing is written over it before the deletions.
  claim before matches.confirm(_, _, from, to, entry) {
    source_shows(to, entry.kind())
      and plans.is_surplus(the_survey().source, the_survey().mirror, from)
  }

  // After the deletions its old name may be another entry's, so it's only taken from a spare one.
  claim before io.Folder.rename_new(_, from, _, _, _) {
    removals.delete_all never called or spares.is_spare(from)
  }

  // --- Rule 3, the brake ---

  // The plan's deletions happen once, and only if they're routine or approved.
  claim removals.delete_all.calls.size <= 1
  claim before removals.delete_all(_, deletions, _) {
    deletions == the_survey().plan.deletions
      and (every deletion in deletions { plans.has_left(the_survey().source, deletion) })
      and (deletions.is_empty()
        or is_routine(the_survey(), settings.brake.limit)
        or settings.brake.approves(deletions))
  }

  // A problem holds them too.
  claim before removals.delete_all(_, deletions, _) {
    deletions.is_empty() or settings.brake.approves(deletions) or not has_had_problem()
  }

  // No other removal gets around it. It's of an unfinished save, or a folder that renames vacate.
  claim never uses unlocks.remove except [removals.delete_all, removals.remove_drafts]
  claim before io.Folder.remove_folder_if_empty(_, path, _) { the_survey().plan.vacated.has(path) }

  // Nor does a write. A change of type waits for the deletions, and each entry that's made is of
  // the type that the source has there.
  claim before writes.apply(_, changes, _, _, _, _) {
    changes == the_survey().plan.changes or removals.delete_all called
  }

  claim before stages.stage(_, change, _, _) { source_shows(change.path, :file) }
  claim before edits.create_folder(_, path) { source_shows(path, :folder) }
  claim before edits.create_link(_, path, _) { source_shows(path, :link) or spares.is_spare(path) }

  // The one rename that may replace something only puts a new link in place of an old one.
  claim before io.Folder.rename(_, from, _, _, _) { spares.is_spare(from) }
  claim before io.Folder.rename(_, _, path, _, _) {
    source_shows(path, :link) and the_survey().mirror.has_kind(path, :link)
  }

  // A folder is only unlocked for a removal or a rename that the other claims allow.
  claim before file_details.set_metadata(_, path, _, _, _, _, _) {
    source_shows(path, :file)
      or source_shows(path, :folder)
      or unlocks.was_refused_in(path)
      or unlocks.is_in_refused_tree(path)
  }

  // --- Rule 5, success ---

  // Neither a hold nor a problem is reported as success.
  claim if succeeds and result is :complete { removals.delete_all called and not has_had_problem() }

  // --- Rule 7, keeping ---

  // With `--keep-days`, no file or link is removed or replaced until it's kept. `stages.stage` says
  // the same of a refresh that changes any bytes.
  claim before unlocks.remove(_, path) {
    settings.retention is none
      or histories.was_kept(path)
      or has_nothing_to_keep(the_survey(), path)
  }

  claim before io.Folder.rename(_, _, path, _, _) {
    settings.retention is none or histories.was_kept(path)
  }

  claim before stages.stage(_, change, keeping, _) {
    settings.retention is none
      or (keeping is not :off and (change.action is not :update or histories.was_kept(change.path)))
  }

  // --- Rule 8, expiry ---

  // Only history that's due is removed whole, and never by a run that's held or has had a problem.
  claim before io.Folder.remove_tree(_, path, _) {
    settings.retention is some(asked) and any stamp: Text {
      path == trees.join(".mirror-history", stamp) and histories.is_due(stamp, asked)
    }
  }

  claim before io.Folder.remove_tree(_, _, _) {
    removals.delete_all called and not has_had_problem()
  }

  claim if succeeds and result is :held { io.Folder.remove_tree never called }

  // Nothing else takes from the history. Nor is it written over, since the source shows nothing
  // there.
  claim before unlocks.remove(_, path) { not trees.is_in_history(path) }
  claim before io.Folder.remove_folder_if_empty(_, path, _) { not trees.is_in_history(path) }
  claim before matches.confirm(_, _, from, _, _) { not trees.is_in_history(from) }

  // --- Rule 9, exclusion ---

  // Nothing that's excluded is copied, replaced, removed, chosen for a rename or given attributes.
  // Patterns don't apply to spare names or to the history.
  claim before stages.stage(_, change, _, _) { is_included(folders, change.path) }
  claim before edits.create_folder(_, path) { is_included(folders, path) }
  claim before edits.create_link(_, path, _) { is_included(folders, path) or spares.is_spare(path) }
  claim before io.Folder.rename(_, _, path, _, _) { is_included(folders, path) }
  claim before unlocks.remove(_, path) { is_included(folders, path) }
  claim before io.Folder.remove_folder_if_empty(_, path, _) { is_included(folders, path) }
  claim before matches.confirm(_, _, from, to, _) {
    is_included(folders, from) and is_included(folders, to)
  }

  claim before file_details.set_metadata(_, path, _, _, _, _, _) {
    is_included(folders, path) or trees.is_in_history(path)
  }

  // --- Rule 11, a source in use ---

  // Without approval, nothing is deleted on the word of a scan that may have missed a move.
  claim before removals.delete_all(_, deletions, _) {
    deletions.is_empty()
      or settings.brake.approves(deletions)
      or surveys.is_beyond_doubt(folders, the_survey().source)
  }

  var tally = Tally.new()
  survey = surveys.make_survey(folders, settings, edit tally)
  plan = survey.plan
  report.show_plan(plan)

  removals.remove_drafts(folders.mirror, plan.drafts, edit tally)

  // All that can be done without deleting comes first, so that the brake knows of its failures.
  matched = renames.confirm_all(folders, plan, edit tally)
  prove every _, found in matched { is_included(folders, found.from) }
  prove every _, found in matched { is_included(folders, trees.parent_of(found.from)) }
  writes.apply(folders, plan.changes, matched, settings.runner, survey.keeping, edit tally)
  syncs.sync_or_report(folders, edit tally)
  rechecks.recheck_source(folders.source, plan, edit tally)

  may_replace = check_brake(settings.brake, survey, tally) is none
  var parked = Map<Text, Match>()
  if may_replace {
    parked = renames.park(folders, plan.replacements, matched, edit tally)
    prove every change in plan.replacements { is_included(folders, change.path) }
    prove every _, aside in parked { is_included(folders, trees.parent_of(aside.from)) }
  }

  // A held run does this too. Otherwise the next would count these folders as deletions, and the
  // approval that this one prints wouldn't fit.
  removals.remove_vacated(folders.mirror, plan.vacated, edit tally)

  // Nothing that can fail may come between this and the deletions.
  hold = check_brake(settings.brake, survey, tally)
  if hold is none {
    prove every deletion in plan.deletions { is_included(folders, deletion.path) }
    prove every deletion in plan.deletions { is_included(folders, trees.parent_of(deletion.path)) }
    removals.delete_all(folders.mirror, plan.deletions, survey.keeping, edit tally)
    writes.apply(folders, plan.replacements, parked, settings.runner, survey.keeping, edit tally)
  }

  syncs.sync_or_report(folders, edit tally)
  if hold is none {
    removals.expire_all(folders.mirror, plan.expired, edit tally)
  }

  prove tally.problems > 0 or not has_had_problem()
  tally.show()
  conclude(plan, settings.brake, hold, tally)
}

fn check_brake(brake: Brake, survey: Survey, tally: Tally) -> Hold? {
  brake.check(survey.plan.deletions, Evidence {
    source_files: survey.source.file_count(),
    mirror_files: survey.mirror.file_count(),
    is_source_readable: survey.source.is_readable(),
    uncopied: survey.source.unreadable_missing_from(survey.mirror),
    problems: tally.problems,
  })
}

fn conclude(plan: Plan, brake: Brake, hold: Hold?, tally: Tally) -> Outcome {
  if hold is some(reason) {
    report.show_hold(reason, brake, plan)
    return :held
  }

  if tally.problems > 0 { :incomplete } else { :complete }
}

// The run's one survey. A claim that uses this also says that it has been made by then.
spec fn the_survey() -> Survey { surveys.make_survey.calls.filter_map(call => call.result)[0] }

// The path isn't at or below anything unreadable in the source.
spec fn is_in_sight(path: Str) -> Bool { not the_survey().source.hides(path) }

// The scan found such an entry in the source, and not below anything unreadable.
spec fn source_shows(path: Str, kind: Kind) -> Bool {
  the_survey().source.has_kind(path, kind) and not the_survey().source.hides(path)
}

spec fn is_included(folders: Folders, path: Str) -> Bool {
  not exclusions.is_excluded(folders.patterns, path)
}

// An unreadable entry that the copy lacks may have been moved from any of the copy's paths.
spec fn has_copy_of_each_unreadable(survey: Survey) -> Bool {
  every path, entry in survey.source.entries {
    entry is not :unreadable(_) or survey.mirror.has_seen(path)
  }
}

// What an owner would expect of any run that deletes without asking.
spec fn is_routine(survey: Survey, limit: Int) -> Bool {
  survey.plan.deletions.size <= limit
    and (every _, entry in survey.source.entries { entry is not :unreadable(_) })
    and survey.source.file_count() > 0
    and survey.source.file_count() * 4 >= survey.mirror.file_count()
}

// What the scan found there in the copy is an unfinished save, or neither a file nor a link.
spec fn has_nothing_to_keep(survey: Survey, path: Str) -> Bool {
  survey.mirror.drafts.has(path)
    or not (survey.mirror.has_kind(path, :file) or survey.mirror.has_kind(path, :link))
}
