// Permissions, owners and times, and which of them a copy gets.
import system { FileTime }
import unix { Metadata }

pub type Mode = Int where 0 <= it <= 0o7777
pub type Id = Int where 0 <= it < 0xffff_ffff

// What's none isn't mirrored.
pub data Attributes { mode: Mode, user: Id? = none, group: Id? = none, modified: FileTime? = none }

// Who runs the program.
pub data Runner { is_root: Bool, groups: List<Int> = [] }

// A folder's time is left out, since each change in it moves that.
pub fn Attributes.of(found: Metadata) -> Attributes {
  Attributes {
    mode: found.mode,
    user: found.user,
    group: found.group,
    modified: if found.kind is :folder { none } else { found.modified },
  }
}

// Returns what the copy of an entry with these attributes should have.
pub fn Attributes.for_copy(self, is_folder: Bool, runner: Runner) -> Attributes {
  // The next run has to be able to read the copy and change its folders. Set-ID bits are dropped,
  // so that the copy holds no program that runs with anybody's rights.
  var mode = if is_folder { (@mode & 0o1777) | 0o700 } else { (@mode & 0o777) | 0o400 }

  // If the copy will belong to another group, that gets no more than everybody had.
  keeps_group = runner.is_root or (@group is some(group) and runner.groups.has(group))
  if not keeps_group { mode &= 0o1707 | ((mode & 0o7) << 3) }

  Attributes {
    mode,
    user: if runner.is_root { @user } else { none },
    group: if keeps_group { @group } else { none },
    modified: @modified,
  }
}

pub fn Attributes.meets(self, wanted: Attributes) -> Bool {
  @mode == wanted.mode
    and (wanted.user is none or @user == wanted.user)
    and (wanted.group is none or @group == wanted.group)
    and (wanted.modified is none or @modified == wanted.modified)
}

test "only root keeps the owner, and only a member keeps the group and its rights" {
  file = Attributes { mode: 0o4664, user: 7, group: 8 }
  expect file.for_copy(false, Runner { is_root: true }) == Attributes { ..file, mode: 0o664 }
  expect file.for_copy(false, Runner { is_root: false, groups: [8] })
    == Attributes { mode: 0o664, group: 8 }
  expect file.for_copy(false, Runner { is_root: false }) == Attributes { mode: 0o644 }
}
