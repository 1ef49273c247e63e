// Decides whether a run's deletions go ahead. Either all of them do, or none.
import codec
import sha256
import ./plans { Deletion }

// What the owner asked for.
pub data Brake { limit: Size, approval: Text? }

// What a run has found out by the time that it would delete.
pub data Evidence {
  source_files: Size,
  mirror_files: Size,
  is_source_readable: Bool,
  uncopied: List<Text>,  // the source's unreadable paths at which the copy has nothing
  problems: Int,
}

pub type Hold = uncopied(paths: List<Text>) | unreadable | emptied | problems | over_limit

// Returns the reason to hold the deletions back, or none if they may go ahead.
pub fn Brake.check(self, deletions: [Deletion], evidence: Evidence) -> Hold? {
  // Without approval, nothing goes past the limit, or while the source is in doubt.
  claim if result is none and not deletions.is_empty() and not @approves(deletions) {
    deletions.size <= @limit and evidence.is_source_readable and evidence.source_files > 0
  }

  // What can't be read may have been moved there, so any deletion could be of its only backup.
  claim if result is none { deletions.is_empty() or evidence.uncopied.is_empty() }

  // It only holds for a reason, and an approval releases it from all the others.
  claim match result {
    none => deletions.is_empty() or @approves(deletions) or evidence.problems <= 0
    some(:uncopied(paths)) => paths == evidence.uncopied and not paths.is_empty()
    some(:unreadable) => not evidence.is_source_readable
    some(:emptied) => evidence.source_files * 4 < max(evidence.mirror_files, 1)
    some(:problems) => evidence.problems > 0
    some(:over_limit) => deletions.size > @limit
  }

  claim if deletions.is_empty() or (@approves(deletions) and evidence.uncopied.is_empty()) {
    result is none
  }

  if deletions.is_empty() { return none }
  if not evidence.uncopied.is_empty() { return :uncopied(evidence.uncopied) }
  if @approves(deletions) { return none }
  if not evidence.is_source_readable { return :unreadable }
  if looks_emptied(evidence) { return :emptied }
  if evidence.problems > 0 { return :problems }
  if deletions.size > @limit { return :over_limit }
  none
}

pub fn Brake.approves(self, deletions: [Deletion]) -> Bool {
  claim if @approval is none { not result }

  @approval is some(code) and code == approval_code(deletions)
}

// This doesn't go by the share of the copy that would be deleted. A held run still adds files,
// which would shrink that share, and the next run would let the same deletions through.
fn looks_emptied(evidence: Evidence) -> Bool {
  evidence.source_files == 0 or evidence.source_files * 4 < evidence.mirror_files
}

// Names exactly these deletions, so that an approval that's left in a crontab allows no others.
pub fn approval_code(deletions: [Deletion]) -> Text {
  var hash = sha256.Sha256.new()
  for deletion in deletions {
    version = match deletion.entry {
      :file(size, held) => if held.modified is some(time) { "{size} {time}" } else { "{size}" }
      :link(target) => target
      :folder(_) | :special | :unreadable(_) => ""
    }

    hash.add("{deletion.path}\0{deletion.entry.kind().name}\0{version}\0")
  }

  codec.hex(hash.digest()[..8])
}
