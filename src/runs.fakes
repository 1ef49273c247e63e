// For a test that says `with runs`. It gets a fake disk, and calls `carry_out` directly to mirror
// the folder `from` in `to`. That's quick enough for generated trees, and lets it break the disk.
import system { FakeDisk, FakeLog, FakeStdout }
import ./attributes { Runner }
import ./exclusions { Pattern }
import ./histories { Retention }
import ./tests/helpers/samples { Person, Spot, draw_pair }

with Fs, Disk, FileInfo, FileControl = FakeDisk.new()
with Stdout, Console = FakeStdout.new(), Log = FakeLog.new()

// The run is by whoever the disk's user is.
pub fn run(
  limit: Size = 100,
  approval: Text? = none,
  is_quick: Bool = false,
  retention: Retention? = none,
  patterns: [Pattern] = [],
) -> Outcome {
  settings = Settings { ..settings_for(limit, approval, is_quick), retention }
  carry_out(Folders { ..open_folders(), patterns }, settings)
}

// Runs, and approves the deletions if they're held.
pub fn run_approved(
  limit: Size = 100,
  is_quick: Bool = false,
  patterns: [Pattern] = [],
) -> Outcome {
  outcome = run(limit, none, is_quick, patterns: patterns)
  if outcome is :held { run(limit, printed_code(), is_quick, patterns: patterns) } else { outcome }
}

pub fn dry_run(limit: Size, is_quick: Bool = false) -> Outcome {
  preview(open_folders(), settings_for(limit, none, is_quick))
}

// Returns the code for the next run's deletions, whether or not a run would print it.
pub fn fitting_code() -> Text {
  var tally = Tally.new()
  survey = surveys.make_survey(open_folders(), settings_for(0), edit tally)
  brakes.approval_code(survey.plan.deletions)
}

pub fn open_folders() -> Folders {
  Folders { source: io.Folder.open_to_read("from"), mirror: io.Folder.open_to_edit("to") }
}

fn settings_for(limit: Size, approval: Text? = none, is_quick: Bool = false) -> Settings {
  runner = Runner { is_root: Fs.user == 0, groups: [Fs.group] }
  Settings { brake: Brake { limit, approval }, runner, is_quick }
}

// `--keep-days 30`, for a run that starts at 2027-01-06T020000Z.
pub const a_month = Retention { days: 30, start: Moment.from_seconds(1_799_200_800) }

// What the runs have said

pub fn printed() -> Text { Stdout.out.utf8_lossy() }

pub fn logged() -> List<Text> { Log.lines }

pub fn forget_output() {
  Stdout.out.clear()
  Log.lines.clear()
}

pub fn printed_code() -> Text { (Log.lines.last() else "").cut_last(' ').1 else "" }

pub fn changes_printed() -> Text { printed().cut_text("Changed:").1 else "" }

// Returns the lines of a plan or of a list of changes, sorted.
pub fn listed_in(text: Str) -> List<Text> {
  text.lines().filter_map(line => Text(try line.strip_prefix("  "))).sorted()
}

// The disk

// Draws both trees, and makes `runner` the disk's user.
pub fn draw_for(runner: Person, spots: [Spot]) {
  act_as(:root)
  draw_pair(spots, runner)
  act_as(runner)
}

pub fn act_as(person: Person) {
  (Fs.user, Fs.group) = (person.id, person.id)
  ignore_modes(person is :root)
}

pub fn disk_user() -> Int { Fs.user }

// A new disk obeys modes, even for root. A test has to ignore them to look into what it has locked.
pub fn ignore_modes(is_ignoring: Bool) { Fs.ignores_modes = is_ignoring }

pub fn remove_trees() {
  was_ignoring = Fs.ignores_modes
  ignore_modes(true)
  io.remove_tree("from")
  io.remove_tree("to")
  ignore_modes(was_ignoring)
}

// The disk keeps no count of its calls, but it does count down to one that's due to fail. So this
// asks for a failure that's too far off to come, and sees how much nearer `work` has brought it.
pub fn count_calls<E>(work: fn() fails E) -> Int {
  far_off = 1_000_000_000
  Fs.failing_calls = [far_off]
  work()
  calls = far_off - Fs.failing_calls[0]
  Fs.failing_calls = []
  calls
}

pub fn calls_made_by_run() -> Int {
  count_calls(() => { expect run() == :complete })
}
