// cash-runner [--day N]
//
// Runs the game on the terminal until the player quits.
import cli
import io
import screen_io { ScreenIo }
import terminal
import extra/term_ui as ui
import ./app { App }
import ./calendar { DayNumber }
import ./view

// A puzzle of ordering a runner's visits to mobile money kiosks.
data Options {
  day: DayNumber = 1,  // the day to start on
}

Options is cli.Cli { day as "--day N" }

// How long the program has to finish after a signal such as SIGTERM.
const time_to_stop = 5s

// Takes over the terminal, runs the view until it ends, and then puts the terminal back.
fn run_on_screen(edit app: App) -> ui.Ending {
  // `full_screen` would only call a pipe or a file invalid.
  if not Terminal.is_terminal(:input) { fail terminal.NoTerminal {} }

  (ending, received) = terminal.full_screen(time_to_stop, screen => with ScreenIo = screen.io() {
    // Without the mouse, the terminal's own text selection still works. Without Alt, an Esc that
    // arrives together with the next key is still an Esc.
    ui.run(
      edit app,
      ui.Options { uses_mouse: false, uses_alt: false },
      (edit draft, edit provider) => with ui.View = edit provider { view.show(edit draft) },
    )
  })

  // If a signal stopped the program, it exits by that signal once main has returned.
  if received is some(signal) { Signals.exit_with_signal(signal) }
  ending
}

fn main() -> u8 {
  options = cli.read<Options>("cash-runner") catch e { return cli.report(e) }
  var app = App.new(options.day)
  ending = run_on_screen(edit app) catch e {
    return io.report(1, "cash-runner: can't use the terminal: {e}")
  }

  match ending {
    :quit => 0
    :interrupted => 130  // as a shell reports Ctrl-C
  }
}
