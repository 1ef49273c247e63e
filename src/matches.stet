// The only way to move an entry within the copy.
import file_details
import io
import ./contents
import ./scan
import ./trees { Entry }
import ./unlocks

// The copy's entry at `from` was found to hold exactly what the source's does at `to`. `entry`
// is the source's, as it was then.
pub type Match { pub readonly from: Text, pub readonly to: Text, pub readonly entry: Entry }

// Returns none if they differ. `entry` is the source's.
pub fn confirm(source: io.Folder, mirror: io.Folder, from: Str, to: Str, entry: Entry) -> Match? {
  claim never uses files except [files.read]
  claim if succeeds and result is some(found) { found.from == from and found.to == to }
  claim every wanted: List<u8>, held: List<u8> {
    if succeeds
        and entry is not :link(_)
        and io.holds(source.name_of(to), wanted)
        and io.holds(mirror.name_of(from), held) {
      (result is not none) == (wanted == held)
    }
  }

  claim if succeeds and result is not none and entry is :link(_) {
    any file_details.link_target_in(ours, wanted_at) returned wanted {
      any file_details.link_target_in(theirs, held_at) returned held {
        ours.name == source.name
          and wanted_at == to
          and theirs.name == mirror.name
          and held_at == from
          and wanted == held
      }
    }
  }

  if entry is :link(_) {
    is_same = file_details.link_target_in(source, to) == file_details.link_target_in(mirror, from)
    return if is_same { Match { from, to, entry } } else { none }
  }

  original = source.open(to)
  compared = scan.entry_of(original)
  if not contents.has_same_bytes(original, mirror.open(from)) { return none }
  if scan.entry_of(original) != compared { fail original.error(:changed) }
  Match { from, to, entry: compared }
}

// The comparison of the copy's `from` with the source's `to` has passed.
pub spec fn was_confirmed(source: io.Folder, mirror: io.Folder, from: Str, to: Str) -> Bool {
  any confirm(ours, theirs, held_at, wanted_at, _) returned some(_) {
    ours.name == source.name and theirs.name == mirror.name and held_at == from and wanted_at == to
  }
}

// Moves the entry out of the way, to a name that's free, and returns the match for its new place.
pub fn Match.park(self, mirror: io.Folder, at: Str) -> Match {
  unlocks.rename_new(mirror, @from, at)
  Match { ..self, from: at }
}

pub fn Match.finish(self, mirror: io.Folder) { unlocks.rename_new(mirror, @from, @to) }
