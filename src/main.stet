// cash-runner [--day N] [--save FILE | --no-save]
//
// Runs the game on the terminal until the player quits.
import cli
import file_changes
import file_details
import io
import screen_io { ScreenIo }
import terminal
import extra/term_ui as ui
import ./calendar { DayNumber }
import ./save_file { Location }
import ./sitting { Sitting }
import ./view

// No code writes a file without saying what it expects to find there.
claim never uses files except [
  files.read,
  file_details.resolve_link,
  io.lock,
  io.make_folders,
  file_changes.Snapshot.replace_if_unchanged,
]

claim never uses file_changes.Snapshot.replace_if_unchanged except [save_file.SaveFile.save]

// A puzzle of ordering a runner's visits to mobile money kiosks.
data Options {
  day: DayNumber?,  // the day to start on, if not the one that was left open
  save: cli.File?,  // the file to keep progress in
  no_save: Bool,    // read and write no progress
} where save is none or not no_save, "--save and --no-save can't both be given"

Options is cli.Cli { day as "--day N", save as "--save FILE" }

// How long the program has to finish after a signal such as SIGTERM.
const time_to_stop = 5s

// What `ui.run` keeps from key to key. It reports any `ui.quit` as `:quit`, so the view leaves the
// real `ending` here if that's another.
type ViewState { sitting: Sitting, ending: ui.Ending? = none }

fn show(edit state: ViewState) {
  // This is how Ctrl-C arrives just after an Esc, and `ui.run` wouldn't stop for it. It has to come
  // before the screens, which would take it for Esc alone.
  if ui.is_pressed(:char('c'), mods: :ctrl_alt) {
    state.ending = :interrupted
    ui.quit()
  }

  // The view draws before it handles a key, and then runs again, so whatever it draws has been
  // through here.
  state.sitting.save_any_change()
  view.show(edit state.sitting.app)
}

// Takes over the terminal, runs the view until it ends, and then puts the terminal back.
fn run_on_screen(take sitting: Sitting) -> (Sitting, ui.Ending) {
  var state = ViewState { sitting }
  (ending, received) = terminal.full_screen(time_to_stop, screen => with ScreenIo = screen.io() {
    // Without the mouse, the terminal's own text selection still works.
    ui.run(
      edit state,
      ui.Options { uses_mouse: false },
      (edit draft, edit provider) => with ui.View = edit provider { show(edit draft) },
    )
  })

  // If a signal stopped the program, it exits by that signal once main has returned.
  if received is some(signal) { Signals.exit_with_signal(signal) }
  (state.sitting, state.ending else ending)
}

fn play(take start: Sitting) -> u8 {
  var (sitting, ending) = run_on_screen(start) catch e { return refuse_terminal("{e}") }
  var code: u8 = match ending {
    :quit => 0
    :interrupted => 130  // as a shell reports Ctrl-C
  }

  sitting.finish() catch e {
    Log.line("cash-runner: your progress wasn't saved: {why_not_saved(e)}")
    if ending is :quit { code = 1 }
  }

  for line in sitting.dropped_lines() {
    io.print_error("cash-runner: dropped from day {line.day}: {line.words}")
  }

  code
}

fn why_not_saved(e: io.Error) -> LogLine {
  if e.reason is :changed { "{e.path}: the file was changed outside the game" } else { "{e}" }
}

fn refuse_terminal(reason: LogLine) -> u8 {
  io.report(1, "cash-runner: can't use the terminal: {reason}")
}

pub fn main() -> u8 {
  options = cli.read<Options>("cash-runner") catch e { return cli.report(e) }

  // This comes before any file is made. And `full_screen` would only call a pipe or a file invalid.
  if not Terminal.is_terminal(:input) or not Terminal.is_terminal(:output) {
    return refuse_terminal("{terminal.NoTerminal {}}")
  }

  if options.no_save { return play(Sitting.without_file(options.day)) }

  location = match options.save {
    some(file) => Location.named(file.path())
    none => Location.default() catch e { return io.report(1, "cash-runner: {e}") }
  }

  (sitting, _lock) = Sitting.with_file(location, options.day) catch e {
    return io.report(1, "cash-runner: {location.path}: {e}")
  }

  play(sitting)
}
