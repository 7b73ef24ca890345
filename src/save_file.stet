// The file that keeps the player's progress, which one game at a time may use.
import file_changes
import file_details
import io
import settings
import system
import ./progress { Malformed, Progress, Reading }

// Why the game can't start with its file.
pub type Unusable =
  | in_use
  | not_progress(line_number: Int)
  | failed(action: Text, reason: system.FsError)

pub Unusable is Shown {
  fn text(self) -> LogLine {
    match self {
      :in_use => "another game is using it"
      :not_progress(line_number) => "it isn't a progress file (see line {line_number})"
      :failed(action, reason) => "can't {system.unquoted_line(action)}: {reason}"
    }
  }
}

// Where the file is. The game makes its `own_folder` whenever that's missing. A --save file has
// none, since its folder has to exist.
pub type Location { pub readonly path: Path, own_folder: Path? }

pub fn Location.named(path: Path) -> Location { Location { path, own_folder: none } }

pub fn Location.default() -> Location {
  folder = full_path(settings.path("XDG_STATE_HOME/cash-runner"))
    else full_path(settings.path("HOME/.local/state/cash-runner"))
    else fail settings.invalid("HOME", "it isn't set to a full path, so use --save or --no-save")

  Location { path: "{folder}/progress", own_folder: folder }
}

// A relative path would give each folder that the game starts in its own progress.
fn full_path(path: Path?) -> Path? {
  if (try path).display().starts_with("/") { path } else { none }
}

fn Location.make_own_folder(self) {
  folder = @own_folder else return
  io.make_folders(folder) catch e { fail io.error(@path, e.reason) }
}

pub type SaveFile {
  location: Location,
  // What this game last read there, or wrote.
  known: List<u8>?,
  // What it has since failed to save. That may be in the file even so, as after a failed sync.
  tried: List<u8>? = none,
}

// Other games are kept out until the lock is dropped. The reading is none if there's no file yet.
pub fn open(location: Location) -> (SaveFile, Reading?, io.Lock) {
  location.make_own_folder() catch e { fail Unusable.failed("make its folder", e.reason) }

  // This comes first so that some other file, named by mistake, isn't left with a lock beside it.
  before_lock = read_at_start(location.path)
  var reading = reading_of(before_lock)
  lock = lock_beside(location.path)

  // Another game may have saved and quit in between.
  known = read_at_start(location.path)
  if known != before_lock { reading = reading_of(known) }

  (SaveFile { location, known }, reading, lock)
}

fn read_at_start(path: Path) -> List<u8>? {
  read(path) catch e { fail Unusable.failed("read it", e.reason) }
}

fn reading_of(contents: List<u8>?) -> Reading? {
  Reading.of((try contents).utf8_lossy()) catch Malformed { line_number } {
    fail Unusable.not_progress(line_number)
  }
}

// The file itself can't be locked, since each save puts a new file at its name. A link shares the
// lock of the file that it leads to.
fn lock_beside(path: Path) -> io.Lock {
  io.lock("{file_details.resolve_link(path)}.lock", 0s) catch e {
    fail if e.reason is :busy { Unusable.in_use } else { :failed("make its lock file", e.reason) }
  }
}

// Returns none if the file is missing.
fn read(path: Path) -> List<u8>? {
  file_details.open_regular_file(path).read_all() catch io.Error { reason: :missing, .. } { none }
}

// A folder or a pipe in its place doesn't count.
pub fn SaveFile.exists(self) -> Bool { io.stat(@location.path)?.kind == :file }

pub fn SaveFile.create(edit self, progress: Progress) {
  @save(progress) catch e { fail Unusable.failed("make it", e.reason) }
}

// Fails with `changed` if the file has contents that aren't this game's. After a crash or a
// failure, the file is either as it was or all new.
pub fn SaveFile.save(edit self, progress: Progress) {
  claim before file_changes.Snapshot.replace_if_unchanged(expected, _, _, _) {
    expected.bytes is none or expected.bytes == old @known or expected.bytes == old @tried
  }

  // Finding somebody else's contents doesn't make them this game's, to be replaced next time.
  claim every contents in [@known, @tried] {
    contents is none
      or contents == old @known
      or contents == old @tried
      or contents == progress.to_text().into_bytes()
  }

  found = read(@location.path)
  if found is not none {
    if found != @known and found != @tried { fail io.error(@location.path, :changed) }
    @known = found
  } else {
    @location.make_own_folder()
  }

  contents = progress.to_text().into_bytes()
  @tried = contents
  file_changes.Snapshot { bytes: found }.replace_if_unchanged(@location.path, contents)
  (@known, @tried) = (contents, none)
}
