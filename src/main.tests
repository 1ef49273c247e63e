// The tests of whole commands are in src/tests, by rule.
import unix { FakeProcess }

test "the runner is root only as user 0, and is in its own group too"
    with Process = FakeProcess { own_user: 7, own_group: 0, own_groups: [8] } {
  expect find_runner() == Runner { is_root: false, groups: [8, 0] }
}
