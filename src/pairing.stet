// Proposes which deletions and additions are really renames. Each is confirmed before it's made.
import ./plans { Plan }
import ./trees { Entry }

pub type Side = source | mirror

// Entries with the same `likeness` probably hold the same thing.
data Candidate { path: Text, likeness: Text }

// Returns the old path for each new one. `digest_of` is only asked about files whose size is on
// both sides, and returns none for one that it can't read.
pub fn find_renames(plan: Plan, digest_of: fn(Side, Str) -> u64?) -> Map<Text, Text> {
  additions = (plan.changes + plan.replacements).filter(change => change.action is :add)
  new_sizes = Set.of(additions.filter_map(change => size_of(change.entry)))
  old_sizes = Set.of(plan.deletions.filter_map(deletion => size_of(deletion.entry)))
  arrivals = additions.sorted_by(change => change.path[..]).filter_map(change => {
    candidate(change.path, change.entry, old_sizes, () => digest_of(:source, change.path))
  })

  departures = plan.deletions.filter_map(deletion => {
    candidate(deletion.path, deletion.entry, new_sizes, () => digest_of(:mirror, deletion.path))
  })

  // Among duplicates, one that has kept its name is the likeliest.
  var renames = Map<Text, Text>()
  pair_by(arrivals, departures, edit renames, one => "{trees.name_of(one.path)}/{one.likeness}")
  pair_by(arrivals, departures, edit renames, one => one.likeness)
  renames
}

fn size_of(entry: Entry) -> Int? {
  if entry is :file(size, _) { size } else { none }
}

fn candidate(path: Str, entry: Entry, sizes: Set<Int>, digest: fn() -> u64?) -> Candidate? {
  match entry {
    :file(size, _) if sizes.has(size) => Candidate { path, likeness: "file {size} {try digest()}" }
    :link(target) => Candidate { path, likeness: "link {target}" }
    else => none
  }
}

// Adds a rename for each two candidates that have the same key, and aren't in one yet.
fn pair_by(
  arrivals: [Candidate],
  departures: [Candidate],
  edit renames: Map<Text, Text>,
  key: fn(Candidate) -> Text,
) {
  used = Set.of(renames.values())
  var free = Map<Text, List<Text>>()
  for departure in departures {
    if not used.has(departure.path) { free.get_or_insert(key(departure), []).push(departure.path) }
  }

  for arrival in arrivals {
    if renames.has(arrival.path) { continue }
    edit paths = free.get(key(arrival)) else continue
    if paths.pop() is some(from) { renames[arrival.path] = from }
  }
}
