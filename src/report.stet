// All that a run prints. Control characters are escaped, so a file's name can't forge a line.
import io
import system
import ./brakes { Brake, Hold }
import ./plans { Change, Deletion, Plan }
import ./trees { Entry, Tree }

// No line waits in a buffer, where a kill would lose it.
pub fn say(line: Str) {
  claim after Console.line(_) returned _ { Stdout.flush called }

  Console.line(system.unquoted_line(line))
  _ = Stdout.flush()  // Lost output is reported when the program exits.
}

pub fn warn(line: Str) { Log.line("mirror: {system.unquoted_line(line)}") }

// Lists each change and each problem as it happens, and counts them.
pub type Tally { pub readonly changes: Int = 0, pub readonly problems: Size = 0 }

pub fn Tally.new() -> Tally { Tally {} }

pub fn Tally.note_change(edit self, what: Str) {
  if @changes == 0 { say("Changed:") }
  say("  {what}")
  @changes += 1
}

pub fn Tally.note_problem(edit self, message: Str) {
  warn(message)
  @problems += 1
}

pub fn Tally.note_failure(edit self, message: Str, error: io.Error) {
  @note_problem("{message}: {error.unquoted()}")
}

pub fn Tally.note_unreadable(edit self, error: io.Error) {
  @note_problem("can't read {error.unquoted()}")
}

pub fn Tally.note_unkept(edit self, what: Str, error: io.Error) {
  @note_failure("can't {what}, since it can't be kept", error)
}

// Makes one change, and notes how it went.
pub fn Tally.attempt(edit self, what: Str, work: fn() fails io.Error) {
  work() catch e { return @note_failure("can't {what}", e) }
  @note_change(what)
}

pub fn Tally.show(self) {
  changes = @changes.with_noun("change", "changes")
  say("Finished with {changes} and {@problems.with_noun("problem", "problems")}.")
}

pub fn show_skipped(source: Tree) {
  if source.has_history { say("Skipping a history: {trees.history}") }
  for path, entry in source.entries {
    if entry is :special { say("Skipping a pipe, socket or device: {path}") }
  }

  for path in source.drafts { say("Skipping an unfinished file: {path}") }
}

pub fn show_plan(plan: Plan) {
  if plan.is_empty() { return say("Nothing to change.") }

  say("Plan:")
  for path in plan.drafts { say("  {describe_draft(path)}") }
  for change in plan.changes { say("  {describe(change)}") }
  for path in plan.vacated { say("  {describe_vacated(path)}") }
  for deletion in plan.deletions { say("  {describe_deletion(deletion)}") }
  for change in plan.replacements { say("  {describe(change)}") }
  for stamp in plan.expired { say("  {describe_expiry(stamp)}") }
}

// This goes to standard error, which is what a nightly job usually mails to its owner.
pub fn show_hold(hold: Hold, brake: Brake, plan: Plan) {
  reason = match hold {
    :emptied => "the source looks emptied"
    :unreadable | :uncopied(_) => "part of the source couldn't be read"
    :problems => "the run has had a problem"
    :over_limit => "the limit is {brake.limit}"
  }

  warn("holding back {plan.deletions.size.with_noun("deletion", "deletions")}: {reason}")
  if not plan.replacements.is_empty() {
    waiting = plan.replacements.size.with_noun("change", "changes")
    warn("also holding back {waiting} where an entry has changed type")
  }

  if hold is :uncopied(paths) {
    for path in paths {
      warn("no approval is taken while {path} can't be read and has no copy")
    }

    return
  }

  if brake.approval is some(code) { warn("the approval {code} isn't for these deletions") }
  warn("to go ahead, run again with --approve {brakes.approval_code(plan.deletions)}")
}

pub fn describe(change: Change) -> Text {
  what = name_entry(change.path, change.entry)
  match change.action {
    :add => "add {what}"
    :update | :refresh => "update {what}"
    :set_attributes => "set attributes of {what}"
    :rename(from) => "rename {name_entry(from, change.entry)} -> {change.path}"
  }
}

pub fn describe_draft(path: Str) -> Text { "remove unfinished file {path}" }

pub fn describe_vacated(path: Str) -> Text { "remove emptied folder {path}" }

pub fn describe_expiry(stamp: Str) -> Text { "expire history {stamp}" }

pub fn describe_deletion(deletion: Deletion) -> Text {
  "delete {name_entry(deletion.path, deletion.entry)}"
}

fn name_entry(path: Str, entry: Entry) -> Text { "{entry.kind().name} {path}" }
