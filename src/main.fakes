// For a test that says `with scenarios`. It runs the real main on a simulated machine, to mirror
// the folder `from` in `to`, and sees what a user would.
import file_details
import sim
import time
import server/scenarios { CommandResult, run_command }
import ./attributes { Attributes }
import ./tests/helpers/pictures { picture_of }
import ./tests/helpers/sketches { draw }

pub fn with_trees(source: Str, mirror: Str, scene: fn()) {
  scenarios.run(main, autostart: false, () => {
    draw("from", source)
    draw("to", mirror)
    scene()
  })
}

// Two stamps for the history.
pub const long_ago = "2001-01-01T020000Z"
pub const tonight = "2030-01-06T020000Z"

// Like `with_trees`, with the clock at `tonight`.
pub fn with_trees_tonight(source: Str, mirror: Str, scene: fn()) {
  with_trees(source, mirror, () => {
    scenarios.move_clock((time.parse("2030-01-06T02:00:00.1Z") else panic("a time")) - Clock.now())
    scene()
  })
}

// Runs `meddle` before one file operation of a run, and returns the run's result and its own. A
// test that calls this is run for each operation.
pub fn run_with_meddling(
  meddle: concurrent fn() -> Bool,
  options: Str = "",
) -> (CommandResult, Bool?) {
  (operation, command) = (each(1..=250), "from to {options}")
  results = sim.pause_at_file_operation(operation, 1m, () => run_command(command), _ => meddle())
  if operation == 250 { expect results.1 is none }  // So no operation was left out.
  results
}

pub fn versions_of(path: Str) -> CommandResult { run_command("gone to --versions {path}") }

// What a run says

// The result of a run that makes these changes, in the order of its plan.
pub fn success(changes: [Str]) -> CommandResult {
  lines = changes.map(change => "  {change}\n").join("")
  count = changes.size.with_noun("change", "changes")
  CommandResult { stdout: "Plan:\n{lines}Changed:\n{lines}Finished with {count} and 0 problems.\n" }
}

// The result of a run that has nothing to do.
pub fn idle() -> CommandResult {
  CommandResult { stdout: "Nothing to change.\nFinished with 0 changes and 0 problems.\n" }
}

// Returns the option that a held run tells its owner to add.
pub fn approval_in(result: CommandResult) -> Text {
  expect result.exit_code == 3
  (_, some(option)) = result.stderr.cut_text("run again with ") else panic("no code was printed")
  option.trim()
}

// The disk

pub fn attributes_of(path: Path) -> Attributes {
  Attributes.of(file_details.metadata(path, false) else panic("it's missing"))
}

pub fn mode_of(path: Path) -> Int { attributes_of(path).mode }

// Gives the copy's folders a mode.
pub fn set_modes(folders: Str, mode: Int) {
  for path in folders.words() {
    file_details.set_metadata(io.Folder.open_to_edit("to"), path, mode: mode)
  }
}

// Returns a file's contents or a link's target.
pub fn copy_at(path: Str) -> Text? { picture_of("to").get(path)?.text }
