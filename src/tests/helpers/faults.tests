// Strikes a run with a kill, a power cut or a failed call, at a point that the test chooses.
import io
import sim
import system { FakeDisk }
import ../../exclusions { Pattern }
import ../../histories { Retention }
import ../../runs { Outcome, count_calls, dry_run, forget_output, printed_code, remove_trees, run }
import ./samples { Spot }
import ./sketches { draw }

with runs

pub type Fault = kill | power_cut | failed_call

// With a limit of 0, any deletion is held unless it's approved.
pub table Night | limit: Size {
  routine       | 1000
  held          | 0
  approved      | 0
}

// Returns the approval that the night's run is given.
pub fn approval_for(night: Night) -> Text? {
  if night is :approved and dry_run(0) is :held { printed_code() } else { none }
}

// A run that's ready to be struck, at any point in `0..=last_point`. The last is after the run has
// ended.
pub data Trial {
  fault: Fault,
  night: Night,
  approval: Text?,
  retention: Retention?,
  patterns: List<Pattern>,
  last_point: Int = 0,
}

// Runs once without the fault, to count the points, and then draws the trees afresh.
pub fn rehearse(
  draw_trees: fn() fails io.Error,
  fault: Fault,
  night: Night = :routine,
  retention: Retention? = none,
  patterns: [Pattern] = [],
) -> Trial {
  draw_trees()
  rehearsal = Trial { fault, night, approval: approval_for(night), retention, patterns }
  changes_before = Disk.changes_tried
  calls = count_calls(() => { _ = rehearsal.start() })
  last_point = if fault is :failed_call { calls } else { Disk.changes_tried - changes_before }

  remove_trees()
  draw_trees()
  io.sync_tree(".")
  Trial { ..rehearsal, approval: approval_for(night), last_point }
}

fn Trial.start(self) -> Outcome {
  run(@night.limit, @approval, retention: @retention, patterns: @patterns)
}

// Returns the run's outcome, which is none if it was killed or couldn't start. `seed` chooses what
// a power cut loses, which is otherwise random.
//
// A run can't really be killed here, so it goes on to its end, and the disk saves a copy of itself
// at that point. To see what a kill left, look inside `with … = disk_left()`.
pub fn Trial.strike(self, point: Int, seed: Int? = none) -> Outcome? {
  forget_output()
  match @fault {
    :kill => Disk.snapshot_at = point
    :power_cut => Disk.power_loss_after = point
    :failed_call => Fs.failing_calls = [point]
  }

  outcome = some(@start()) catch _ { none }

  // The rehearsal has left out no call.
  if @fault is :failed_call and point == @last_point { expect not Fs.failing_calls.is_empty() }
  Fs.failing_calls = []

  if @fault is :power_cut { Disk.restart(seed else Sim.below(8)) }
  if @fault is :kill { none } else { outcome }
}

// Returns the disk as the fault left it.
pub fn disk_left() -> FakeDisk { Fs.at_snapshot() }

pub fn Trial.each_point(self) -> Int { each(0..=@last_point) }

pub fn Trial.random_point(self) -> Int { Sim.below(@last_point + 1) }

// Generated trees that are small enough to be run several times over.
pub type FewSpots = List<Spot> where it.size <= 10

// These have an update, an addition, a deletion, renames and changes of type.
pub const busy_source = "a/a=1 d=22 edit=new l->y moved/m=3 new=444"
pub const busy_mirror = "a=1 d/x=5555 edit=old gone=66666 l->x old/m=3"

pub fn draw_busy() {
  draw("from", busy_source)
  draw("to", busy_mirror)
}
