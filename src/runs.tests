// Whole runs on generated trees and failing disks, judged by what's on the disk afterward.
import file_details
import io
import sim
import system { OpenFile }
import ./tests/helpers/faults { Fault, FewSpots, rehearse }
import ./tests/helpers/locks { Lock, lock_all }
import ./tests/helpers/pictures { Picture, is_draft, is_under, picture_of }
import ./tests/helpers/samples { Item, Person, Spot, sketch }
import ./tests/helpers/sketches { draw, sketch_of }

with runs

test "a rename that's proposed wrongly, as by a clash of digests, isn't made" {
  draw("from", "new=1")
  draw("to", "old=2")
  folders = open_folders()
  (source, mirror) = (scan.read_tree(folders.source, []), scan.read_tree(folders.mirror, []))
  draft = plans.compare(source, mirror, Set(), Runner { is_root: true }, _ => false)
  plan = draft.with_renames(pairing.find_renames(draft, (_, _) => 0), mirror)

  var tally = Tally.new()
  matched = confirm_renames(folders, plan, edit tally)
  writes.apply(folders, plan.changes, matched, Runner { is_root: true }, :off, edit tally)
  expect tally.problems == 1 and sketch_of("to") == "new=1 old=2"
}

test "on a disk that ignores case, nothing gets into what's excluded by another spelling" {
  draw("from", "a=1 {each("d/HR/new=2 d/HR/in/l->x", "D/hr/new=2", "d/HR/moved=33", "d/HR=2")}")
  draw("to", "a=1 old=33 {each("d/hr/pay=4", "d/hr=4")}")
  before = picture_of("to/d")
  Fs.ignores_case = true
  expect run(1000, patterns: ["/d/hr"]) is not :complete
  expect picture_of("to/d") == before and io.exists("to/old")
}

// Patterns for the generated trees. The last two only match names that a run makes itself.
table Exclusion | pattern: Str {
  name          | "a"
  ending        | "*b"
  at_top        | "/b"
  second_step   | "/*/a*"
  hidden        | ".*"
  backup        | "*~"
}

// This doesn't call the program's code.
fn Exclusion.covers(self, path: Str) -> Bool {
  steps = path.split('/').list()
  match self {
    :name => steps.has("a")
    :ending => steps.any(step => step.ends_with("b"))
    :at_top => steps[0] == "b"
    :second_step => steps.size > 1 and steps[1].starts_with("a")
    :hidden => steps.any(step => step.starts_with("."))
    :backup => steps.any(step => step.ends_with("~"))
  }
}

// Whether this was an unfinished save of a file that has now been saved.
fn was_finished(path: Str) -> Bool {
  stem = trees.name_of(path).strip_suffix(".saving~") else return false
  file = trees.join(trees.parent_of(path), stem.cut_last('.').0.trim_prefix("."))
  listed_in(changes_printed())
    .any(line => line == "add file {file}" or line == "update file {file}")
}

// Runs, with an approval if that's needed, and judges the result and the output.
fn check_exclusion(exclusion: Exclusion, runner: Person) {
  ignore_modes(true)
  (source, before) = (picture_of("from"), picture_of("to"))
  ignore_modes(runner is :root)
  forget_output()
  outcome = run_approved(1000, patterns: [exclusion.pattern])
  ignore_modes(true)

  excluded = before.keys().filter(path => exclusion.covers(path))
  holders = before.keys().filter(folder => {
    not exclusion.covers(folder) and excluded.any(path => is_under(path, [folder]))
  })

  is_blocked = holders.any(path => source.has(path) and source[path].kind is not :folder)
  expect outcome == if is_blocked { :incomplete } else { :complete }

  after = picture_of("to")
  for path in source.keys() + before.keys() + after.keys() {
    if exclusion.covers(path) {
      expect after.get(path) == if was_finished(path) { none } else { before.get(path) }
      expect not printed().words().has(path)
    } else if holders.has(path) and source.get(path)?.kind != some(:folder) {
      expect after[path].inode == before[path].inode
    } else if source.get(path) is some(original) {
      expect after[path].holds_same(original) and after[path].is_dressed_like(original, runner)
    } else {
      expect not after.has(path)
    }
  }
}

test "what's excluded stays as it is, even locked, and the rest comes to match" (
  spots: List<Spot>,
) {
  (exclusion, runner) = (each(Exclusion.all), each(Person.root, Person.clerk))
  draw_for(runner, spots)
  for top in ["from", "to"] {
    picture = picture_of("./{top}")
    for path in picture.keys().reversed() {
      if exclusion.covers(path) and picture[path].kind is not :link and Sim.below(2) == 0 {
        file_details.set_metadata(io.Folder.open_to_edit("./{top}"), path, mode: 0)
      }
    }
  }

  check_exclusion(exclusion, runner)
}

test "no power cut or failed call touches what's excluded, and the next run finishes" (
  spots: FewSpots,
) {
  set_time_limit(120s)
  (exclusion, fault) = (each(Exclusion.all), each(Fault.power_cut, Fault.failed_call))
  trial = rehearse(() => draw_for(:root, spots), fault, patterns: [exclusion.pattern])
  before = picture_of("to")
  _ = trial.strike(trial.random_point())

  after = picture_of("to")
  for path in picture_of("from").keys() + before.keys() {
    if exclusion.covers(path) { expect after.get(path) == before.get(path) }
  }

  check_exclusion(exclusion, :root)
}

// The library always saves `b` by way of the first of these names.
test "an excluded unfinished save only goes when its own file is saved again" {
  (own, other) = (".b.af63df4c8601f1a5.saving~=half", ".b.0123456789abcdef.saving~=half")
  draw("from", "b=1")
  draw("to", "b=1 {other} {own}")  // Drawing `b` is a save too, so it comes first.
  expect run(1000, patterns: [".*"]) == :complete and sketch_of("to") == "{other} {own} b=1"
  draw("from", "b=2")
  expect run(1000, patterns: [".*"]) == :complete and sketch_of("to") == "{other} b=2"
}

// Checks a run's report against what it did to each file, and that it left nothing else behind.
fn check_report(source: Picture, before: Picture) {
  (after, listed) = (picture_of("to"), listed_in(changes_printed()))

  // A save that fails as it begins can leave its unfinished file, which the next run clears
  // unbraked.
  expect after.keys().filter(path => not source.has(path) and not is_draft(path)) == []
  for path, original in source {
    if original.kind is not :file { continue }

    is_listed = listed.has("add file {path}") or listed.has("update file {path}")
    expect is_listed == (after.get(path)?.inode != before.get(path)?.inode)

    is_right = after.get(path) is some(node)
      and node.holds_same(original)
      and node.is_dressed_like(original, :root)
    is_blamed = logged().any(line => line.contains(" file {path}: "))
    expect is_blamed == not is_right
  }
}

// An addition, updates, and a file that has to be copied afresh for its attributes.
fn draw_batch() {
  draw("from", "a=1 d/b=2 d/c=3 l->new same=4")
  draw("to", "d/b=old d/c=0 l->old same=4")
  file_details.chmod("from/same", 0o640)
  io.remove("snapshot")
  file_details.make_hard_link("to/same", "snapshot")
}

// As in a sticky folder, a save of any of these names can be written, but not put in place.
type Sticky { refused: List<Text>, is_refused: Map<system.FileId, Bool> = Map() }

Sticky is Disk {
  fn draft(
    edit self,
    folder: OpenFile,
    name: [u8],
    overwrite: system.Overwrite,
    mode: Int?,
  ) -> Disk.draft {
    reply = Disk.draft(folder, name, overwrite, mode)
    if reply is :ok(file) { @is_refused[file.id()] = @refused.has(name.utf8_lossy()) }
    reply
  }

  fn publish(self, draft: OpenFile, even_if_canceled: Bool, stays_open: Bool) -> Disk.publish {
    if @is_refused[draft.id()] { return :failed(:denied) }
    Disk.publish(draft, even_if_canceled, stays_open)
  }

  forward open,
    open_like,
    open_to_change,
    open_above,
    save_target,
    draft_in_turn,
    draft_like,
    create_to_replace,
    copy_range,
    read_at,
    read_at_yielding,
    write_at,
    sync,
    sync_yielding,
    resize,
    reserve,
    truncate_and_reopen,
    size,
    stat_file,
    lock,
    is_locked,
    sync_parent,
    unlink,
    keep_open,
    free_space,
    close,
    real_path
}

test "whichever saves fail, a run lists the files that it saved, and blames only the others" {
  draw_batch()
  (source, before) = (picture_of("from"), picture_of("to"))
  var refused = List<Text>()
  for name in ["a", "b", "c", "same"] {
    if each(false, true) { refused.push(name) }
  }

  with Disk = Sticky { refused } { _ = run() }

  check_report(source, before)
  expect logged().size == refused.size
  for name in refused {
    expect logged().any(line => line.ends_with("/{name}: access is denied"))
  }
}

test "whichever call fails, a run lists the files that it saved, and blames only the others" {
  trial = rehearse(draw_batch, :failed_call)
  (source, before) = (picture_of("from"), picture_of("to"))
  if trial.strike(trial.each_point()) is none { return }

  // What the scan couldn't read has no place in the plan.
  if logged().any(line => line.starts_with("mirror: can't read ")) { return }
  check_report(source, before)
  expect Set.of(logged()).size <= 1  // After one sync has failed, so does the next.
}

// Returns all that a run says about trees with something locked, and removes them.
fn watch_locked(
  source: [Item],
  mirror: [Item],
  locks: [Lock],
  patterns: [Pattern],
) -> (Outcome, Text) {
  ignore_modes(true)
  draw("from", sketch(source))
  draw("to", sketch(mirror))
  _ = lock_all(locks)
  if patterns.has("Thumbs.db") { draw("to", "Thumbs.db=t") }
  ignore_modes(false)

  forget_output()
  outcome = run(1000, patterns: patterns)
  remove_trees()
  (outcome, "{printed()}{logged().join("\n")}")
}

test "whatever is locked, a pattern that's in nothing's way changes nothing that a run says" (
  common: List<Item>,
  added: Item?,
  gone: Item?,
  first: Lock,
  second: Lock?,
) {
  Fs.syncs_like_mac = each(false, true)
  (source, mirror) =
    ([added].filter_map(item => item) + common, [gone].filter_map(item => item) + common)
  locks = [some(first), second].filter_map(lock => lock)
  plain = watch_locked(source, mirror, locks, [])
  expect watch_locked(source, mirror, locks, [each("unused", "Thumbs.db")]) == plain
}

test "a link that can't be replaced leaves nothing behind for the next run to delete" {
  draw("from", "l->new")
  draw("to", "l->old")
  Fs.rename.answer_next(:failed(:denied))
  expect run() == :incomplete and logged().size == 1
  expect sketch_of("to") == "l->old"
}
