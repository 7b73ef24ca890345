// The file that keeps the player's progress, which one game at a time may use.
import file_details
import io
import settings
import system
import ./progress { Malformed, Progress }

// Why the game can't start with its file.
pub type Unusable =
  | in_use
  | not_progress(line_number: Int)
  | failed(action: Text, reason: system.FsError)

pub Unusable is Shown {
  fn text(self) -> LogLine {
    match self {
      :in_use => "another game is using it"
      :not_progress(line_number) => "it isn't a progress file (see line {line_number})"
      :failed(action, reason) => "can't {system.unquoted_line(action)}: {reason}"
    }
  }
}

pub fn default_folder() -> Path {
  settings.path("XDG_STATE_HOME/cash-runner")
    else settings.path("HOME/.local/state/cash-runner")
    else fail settings.invalid("HOME", "it isn't set, so use --save or --no-save")
}

pub fn make_folder(folder: Path) {
  io.make_folders(folder) catch e { fail Unusable.failed("make its folder", e.reason) }
}

// Keeps other games out until the result is dropped. The lock is on a file beside this one, since
// each save puts a new file at this name.
pub fn lock(path: Path) -> io.Lock {
  // Some other file, named by mistake, shouldn't be left with a lock beside it.
  _ = load(path)

  // A link shares the lock of the file that it leads to.
  io.lock("{file_details.resolve_link(path)}.lock", 0s) catch e {
    fail if e.reason is :busy { Unusable.in_use } else { :failed("make its lock file", e.reason) }
  }
}

// Returns none if there's no file yet.
pub fn load(path: Path) -> Progress? {
  contents = file_details.open_regular_file(path).read_all() catch e {
    if e.reason is :missing { return none }
    fail Unusable.failed("read it", e.reason)
  }

  Progress.from_text(contents.utf8_lossy()) catch Malformed { line_number } {
    fail Unusable.not_progress(line_number)
  }
}

pub fn create(path: Path, progress: Progress) {
  save(path, progress) catch e { fail Unusable.failed("make it", e.reason) }
}

// After a crash or a failure, the file is either as it was or all new.
pub fn save(path: Path, progress: Progress) { io.save(path, progress.to_text()) }
