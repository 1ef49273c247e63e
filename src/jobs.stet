// What a run is given, and the reasons for which it may refuse the job.
import io
import ./attributes { Runner }
import ./brakes { Brake }
import ./exclusions { Pattern }
import ./histories { Retention }

// What a run works on: both folders, apart from what the patterns leave out of them.
pub data Folders { source: io.Folder, mirror: io.Folder, patterns: List<Pattern> = [] }

// With `is_quick`, two files that have the same size and time are taken to have the same bytes.
pub data Settings { brake: Brake, runner: Runner, is_quick: Bool, retention: Retention? = none }

// Why a run doesn't start.
pub table Refusal | message: Str {
  no_copy         | "the copy's folder is missing: mount its disk, or make it first"
  overlap         | "the source and the copy overlap"
  in_use          | "another run is using the copy"
  no_groups       | "can't tell this user's groups"
  bad_history     | "the copy's .mirror-history isn't a real folder: move it out of the way"
  bad_path        | "--versions takes a path that's relative to the copy's top, with no .. in it"
}
