// One run of the game, from reading the player's progress to saving it for the last time.
import io
import ./app { App }
import ./calendar { DayNumber }
import ./dropped
import ./progress { Line, Reading, Record }
import ./save_file { Location, SaveFile }

// A day's progress changes only while it's open, so this is enough to notice any change. The
// record has a playback's score from the start, but the player sees `best` change at closing.
data OpenDay { number: DayNumber, record: Record, best: Size? }

fn open_day_of(app: App) -> OpenDay {
  OpenDay { number: app.number, record: app.game.record(), best: app.game.best?.score }
}

// There's no `file` with --no-save. `last_tried` is from the latest save, even one that failed.
pub type Sitting {
  pub app: App,
  file: SaveFile?,
  // What the file had at the start, if there was one. It's frozen because each key copies a
  // Sitting.
  first_reading: Frozen<Reading>? = none,
  last_tried: OpenDay,
}

// With no file to resume from, the player may be new, so this begins with the help.
pub fn Sitting.without_file(day: DayNumber?) -> Sitting {
  var app = App.new(day else 1)
  app.open_help()
  Sitting { last_tried: open_day_of(app), app, file: none }
}

// Resumes from the file, or makes it. Other games are kept out until the lock is dropped.
pub fn Sitting.with_file(location: Location, day: DayNumber?) -> (Sitting, io.Lock) {
  var (file, found, lock) = save_file.open(location)
  reading = found else {
    fresh = Sitting.without_file(day)
    file.create(fresh.app.progress())
    return (Sitting { ..fresh, file }, lock)
  }

  saved = reading.progress
  app = App.new(day else saved.open_day, saved.days)

  // If --day has opened another day, that's the first change.
  last_tried = OpenDay { ..open_day_of(app), number: saved.open_day }
  (Sitting { app, file, first_reading: Frozen.of(reading), last_tried }, lock)
}

pub fn Sitting.save_any_change(edit self) {
  edit file = @file else return
  now = open_day_of(@app)
  if now == @last_tried { return }
  @last_tried = now
  @app.is_saved = true
  file.save(@app.progress()) catch _ { @app.is_saved = false }
}

// Tries once more if anything isn't in the file or the file is gone, and fails if that's still so.
pub fn Sitting.finish(edit self) {
  edit file = @file else return
  if not @app.is_saved or open_day_of(@app) != @last_tried or not file.exists() {
    file.save(@app.progress())
  }
}

// The lines that the file had at the start, and that a save leaves out.
pub fn Sitting.dropped_lines(self) -> List<Line> {
  if @first_reading is some(reading) { dropped.lines(reading.value, @app) } else { [] }
}
