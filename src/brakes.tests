import ./attributes { Attributes }

fn deleting(paths: Str, size: Int = 1) -> List<Deletion> {
  paths.words().map(path => Deletion { path, entry: :file(size, Attributes { mode: 0o644 }) })
}

const calm = Evidence {
  source_files: 10,
  mirror_files: 10,
  is_source_readable: true,
  uncopied: [],
  problems: 0,
}

const two = Brake { limit: 2, approval: none }

test "the limit itself is allowed, and one more isn't" {
  expect two.check(deleting("a b"), calm) is none
  expect two.check(deleting("a b c"), calm) == :over_limit
}

test "a source looks emptied with no files, or under a quarter of the copy's" {
  expect two.check(deleting("a"), Evidence { ..calm, source_files: 0, mirror_files: 0 }) == :emptied
  expect two.check(deleting("a"), Evidence { ..calm, mirror_files: 41 }) == :emptied
  expect two.check(deleting("a"), Evidence { ..calm, mirror_files: 40 }) is none
}

test "an approval is for exactly the deletions that were shown" (evidence: Evidence) {
  brake = Brake { limit: 0, approval: approval_code(deleting("a b")) }
  expect brake.check(deleting("a b"), Evidence { ..evidence, uncopied: [] }) is none
  expect brake.check(deleting("a b"), Evidence { ..evidence, uncopied: ["c"] }) == :uncopied(["c"])
  expect brake.check(deleting(each("a", "a b c", "a c", "ab")), evidence) is not none
  expect brake.check(deleting("a b", size: 2), evidence) is not none
}
