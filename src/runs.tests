// The tests of whole runs are in src/tests, by rule.
import ./tests/helpers/sketches { draw, sketch_of }
import ./attributes

with runs

test "a rename that's proposed wrongly, as by a clash of digests, isn't made" {
  draw("from", "new=1")
  draw("to", "old=2")
  folders = open_folders()
  (source, mirror) = (scan.read_tree(folders.source, []), scan.read_tree(folders.mirror, []))
  draft = plans.compare(source, mirror, Set(), attributes.Runner { is_root: true }, _ => false)
  plan = draft.with_renames(pairing.find_renames(draft, (_, _) => 0), mirror)

  var tally = Tally.new()
  matched = confirm_renames(folders, plan, edit tally)
  writes.apply(
    folders,
    plan.changes,
    matched,
    attributes.Runner { is_root: true },
    :off,
    edit tally,
  )
  expect tally.problems == 1 and sketch_of("to") == "new=1 old=2"
}
