// Generated trees for the tests of whole runs. None of this calls the program's code.
import file_details
import io
import system { FileTime }
import ./sketches { draw }

// There are few names and contents, so that two trees share many. "a.b" sorts between "a" and
// "a/b".
pub table Name | text: Str {
  a            | "a"
  b            | "b"
  dotted       | "a.b"
}

pub table Leaf | text: Str {
  one          | "=1"
  two          | "=2"
  long         | "=33"
  blank        | "="
  link         | "->a"
  climb        | "->.."
  folder       | "/"
}

pub data Item { first: Name, second: Name?, third: Name?, leaf: Leaf }

fn Item.path(self) -> Text {
  [some(@first), @second, @third].filter_map(name => name?.text).join("/")
}

// Leaves out each item that would collide with an earlier one.
pub fn sketch(items: [Item]) -> Text {
  var paths = List<Text>(), words = List<Text>()
  for item in items {
    path = item.path()
    if paths.any(other => "{path}/".starts_with(other) or other.starts_with("{path}/")) { continue }
    paths.push("{path}/")
    words.push("{path}{item.leaf.text}")
  }

  words.join(" ")
}

pub table Permissions | mode: Int {
  usual               | 0o644
  private             | 0o600
  read_only           | 0o444
  for_group           | 0o2670
  set_user            | 0o4755
  sticky              | 0o1777
  not_owner           | 0o064
}

// Each is a user and a group. `clerk` is the one who runs the program when root doesn't.
pub table Person | id: Int {
  root           | 0
  clerk          | 7
  stranger       | 9
}

pub table Age  | seconds: Int | nanos: Int {
  usual        | 1000         | 0
  a_tick_later | 1000         | 1
  before_1970  | -5           | 0
}

pub data Version { leaf: Leaf, permissions: Permissions, owner: Person, group: Person, age: Age }

// One path, and what each tree has there.
pub data Spot { first: Name, second: Name?, third: Name?, source: Version?, mirror: Version? }

// Draws the folders `from` and `to`, so that `runner` can read both. It has to be called as root.
pub fn draw_pair(spots: [Spot], runner: Person = :root) {
  draw_side("from", spots, runner, spot => spot.source)

  // Only root could have filled the copy with other people's files.
  owned = spots.map(spot => Spot {
    ..spot,
    mirror: spot.mirror.map(held => if runner is :root {
      held
    } else {
      Version { ..held, owner: runner }
    }),
  })

  draw_side("to", owned, runner, spot => spot.mirror)
}

fn draw_side(top: Path, spots: [Spot], runner: Person, side: fn(Spot) -> Version?) {
  versions = spots.filter_map(spot => {
    version = try side(spot)
    (
      Item { first: spot.first, second: spot.second, third: spot.third, leaf: version.leaf },
      version,
    )
  })

  draw(top, sketch(versions.map(pair => pair.0)))
  folder = io.Folder.open_to_edit(top)
  file_details.set_metadata(folder, user: runner.id, group: runner.id)
  for entry in folder.walk(enter: _ => true).reversed() {
    file_details.set_metadata(folder, entry.name, user: runner.id, group: runner.id)
    (_, version) = versions.first_where(pair => pair.0.path() == entry.name) else continue
    if entry.stat.kind is :link { continue }

    to_read = if entry.stat.kind is :folder { 0o500 } else { 0o400 }
    file_details.set_metadata(
      folder,
      entry.name,
      mode: version.permissions.mode | (if version.owner == runner { to_read } else { 0 }),
      modified: FileTime.from_seconds(version.age.seconds, version.age.nanos),
      user: version.owner.id,
      group: version.group.id,
    )
  }
}
