// mirror SOURCE COPY
import cli
import io
import unix { Process }
import ./attributes { Runner }
import ./brakes { Brake }
import ./edits
import ./exclusions { Pattern }
import ./histories { Days, Retention }
import ./jobs { Folders, Refusal, Settings }
import ./matches
import ./removals
import ./report { Tally }
import ./runs { Outcome }
import ./unlocks
import ./versions

const usual_limit = 100

// Makes the folder COPY match the folder SOURCE.
data Options {
  source: cli.File,
  mirror: cli.File,
  dry_run: Bool,           // show the plan, and change nothing
  quick: Bool,             // don't compare the bytes of files that have the same size and time
  max_deletions: Size?,    // the most entries that a run may delete without approval (default: 100)
  approve: Text?,          // go ahead with the deletions for which an earlier run printed this code
  keep_days: Days?,        // keep what's deleted or overwritten in COPY/.mirror-history, for N days
  exclude: List<Pattern>,  // leave out this name, or this /path from the top, with * as a wildcard
  versions: Text?,         // only list what's kept at or below this path of the copy, or . for all
}
  where versions is none
      or (not dry_run
        and not quick
        and max_deletions is none
        and approve is none
        and keep_days is none
        and exclude.is_empty()), "--versions takes no other option"

Options is cli.Cli {
  source as "SOURCE",
  mirror as "COPY",
  dry_run as "-n --dry-run",
  approve as "--approve CODE",
  keep_days as "--keep-days N",
  exclude as "--exclude PATTERN",
  versions as "--versions PATH"
}

// Nothing gets around the brake, or around the comparison before a rename.
claim never uses io.Folder.remove except [runs.carry_out]
claim never uses io.Folder.remove_tree except [removals.expire_all]
claim never uses io.Folder.rename_new except [matches.Match.park, matches.Match.finish]
claim never uses io.Folder.rename except [edits.make_link]

// A refusal that unlocking mends isn't a problem, so only these may tell whether such a call
// failed.
claim never uses io.Folder.remove except [unlocks.remove, edits.discard_link]
claim never uses io.Folder.remove_folder_if_empty except [unlocks.remove_folder_if_empty]
claim never uses io.Folder.remove_tree except [unlocks.remove_tree]
claim never uses io.Folder.rename_new except [unlocks.rename_new]

// These are all the ways in which a run changes the disk. `runs.carry_out` says when it may use
// each.
claim never uses files except [files.read, io.Folder.open_to_edit, io.Folder.lock, runs.carry_out]

const cannot_start: u8 = 2

// `io.is_within` would need the right to edit the source, which the limits don't give.
fn is_within(path: Path, folder: Path) -> Bool {
  "{io.real_path(path)}/".starts_with("{io.real_path(folder).trim_suffix("/")}/")
}

fn find_runner() -> Runner {
  :ok(groups) = Process.groups() else fail Refusal.no_groups
  Runner { is_root: Process.user() == 0, groups: groups + [Process.group()] }
}

// A missing copy isn't made, since that's how a disk that isn't mounted often looks.
fn run(options: Options) -> Outcome {
  claim never uses Console except [report.say]
  claim never uses Stdout except [report.say]
  claim if options.dry_run {
    io.Folder.open_to_edit never called and runs.carry_out never called
  }

  claim before runs.carry_out(_, settings) {
    settings.brake.limit == (options.max_deletions else 100)
      and settings.brake.approval == options.approve
  }

  claim before runs.carry_out(_, settings) { settings.retention?.days == options.keep_days }
  claim before runs.carry_out(folders, _) { folders.patterns == options.exclude }

  claim if succeeds and not options.dry_run {
    any runs.carry_out(_, _) returned outcome { outcome == result }
  }

  start = Clock.now()
  (source_path, mirror_path) = (options.source.path(), options.mirror.path())
  source = io.Folder.open_to_read(source_path)
  if not io.exists(mirror_path) { fail Refusal.no_copy }

  if is_within(source_path, mirror_path) or is_within(mirror_path, source_path) {
    fail Refusal.overlap
  }

  settings = Settings {
    brake: Brake { limit: options.max_deletions else usual_limit, approval: options.approve },
    runner: find_runner(),
    is_quick: options.quick,
    retention: options.keep_days.map(days => Retention { days, start }),
  }

  patterns = options.exclude
  if options.dry_run {
    folders = Folders { source, mirror: io.Folder.open_to_read(mirror_path), patterns }
    return runs.preview(folders, settings)
  }

  folders = Folders { source, mirror: io.Folder.open_to_edit(mirror_path), patterns }
  _lock = folders.mirror.lock(wait: 0s) catch io.Error { reason: :busy, .. } { fail Refusal.in_use }

  runs.carry_out(folders, settings)
}

// This doesn't look at the source, which may be gone.
fn list_versions(mirror_path: Path, wanted: Str) -> Outcome {
  claim never uses files except [files.read]
  claim never uses Console except [report.say]
  claim never uses Stdout except [report.say]

  path = versions.parse_path(wanted) else fail Refusal.bad_path
  if not io.exists(mirror_path) { fail Refusal.no_copy }
  mirror = io.Folder.open_to_read(mirror_path)
  if histories.is_obstructed(mirror) { fail Refusal.bad_history }

  var tally = Tally.new()
  versions.show(mirror, path, edit tally)
  if tally.problems > 0 { :incomplete } else { :complete }
}

fn main() -> u8 {
  claim if result == 0 { run never called or run returned :complete }

  options = cli.read<Options>("mirror") catch e { return cli.report(e) }
  outcome = match options.versions {
    some(path) => list_versions(options.mirror.path(), path)
    none => run(options)
  } catch e {
    match e {
      Refusal(refusal) => report.warn(refusal.message)
      io.Error(error) => report.warn(error.unquoted())
    }

    return cannot_start
  }

  outcome.exit_code
}
