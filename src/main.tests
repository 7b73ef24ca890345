// These tests run the real main on a fake terminal. Time is simulated, so waiting takes no time.
import sockets { FakeSignals }
import system { FakeDisk, FakeEnv, FakeLog, FakeStdin, FakeStdout }
import unix { FakeTerminal }
import extra/tui
import ./app { App }
import ./testing/typing { backspace, ctrl_c, delete, escape, left, right, shift_tab }

fn env_with_home() -> FakeEnv {
  var env = FakeEnv.new()
  env.vars["HOME"] = "/home/ann"
  env
}

with Env = env_with_home(),
  Fs, Disk, FileInfo, FileControl = FakeDisk.new(),
  Log = FakeLog.new(),
  Signals = FakeSignals.new(),
  Stdin = FakeStdin { input: [], stays_open: true },
  Stdout, Console = FakeStdout.new(),
  Terminal = FakeTerminal.new()

// Returns what was on the screen just before the program left it.
fn last_screen() -> Text {
  var pane = tui.Pane.new(80, 24, 0)
  _ = pane.push(Stdout.out.cut_bytes("\x1b[?1049l").0)
  pane.frame(0).text()
}

test "q quits, and the terminal is put back" {
  // If the q were lost, the program would rightly keep running.
  run_as_written()
  Stdin.after(2s, "q")
  expect main() == 0 and Terminal.mode is :normal
  expect last_screen().contains("Day 1")
}

test "Esc counts, and a key that arrives with it is dropped" {
  run_as_written()
  Stdin.after(1s, "\r\r")
  Stdin.after(2s, "{escape}2")
  Stdin.after(3s, "q")
  expect main() == 0 and last_screen().contains("Press a kiosk's number")
}

table Press | sent: Str {
  escape    | escape
  enter     | "\r"
  space     | " "
  digit     | "1"
  letter    | "h"
  help      | "?"
  tab       | "\t"
  shift_tab | shift_tab
  backspace | backspace
  delete    | delete
  left      | left
  right     | right
}

test "any two keys that arrive together do what they would one at a time, except after Esc" {
  run_as_written()
  set_time_limit(120s)
  start_playing: List<Press> = [:enter, :digit, :enter]
  var app = App.new(1), session = ui.Session.new((80, 24)), expected = ""
  (first, second) = (each(Press.all), each(Press.all))
  is_dropped = first is :escape and second is not :escape
  for press in start_playing + [first] + if is_dropped { [] } else { [second] } {
    session.send_keys(press.sent)
    frame = session.render((edit provider) => with ui.View = edit provider { view.show(edit app) })
    expected = frame.text()
  }

  // This stops before a playback's first step, since no time has passed for the session.
  Stdin.after(1s, (start_playing + [first, second]).map(press => press.sent).join(""))
  Stdin.after(1100ms, ctrl_c)
  expect main() == 130 and last_screen() == expected
}

test "Ctrl-C isn't a success, and counts even together with an Esc" {
  run_as_written()
  Stdin.after(1s, each("", "\r", "\r\r", "\rw") + each(ctrl_c, "{escape}{ctrl_c}".bytes))
  expect main() == 130
}

test "the terminal is put back after SIGTERM" {
  run_as_written()  // If the signal were lost, the program would rightly keep running.
  Signals.after(1s, :term)
  _ = main()
  expect Terminal.mode is :normal and Signals.exit_signal == :term
}

test "it says so if there's no terminal" {
  Terminal.attached = false
  expect main() == 1 and Log.lines.any(line => line.contains("can't use the terminal"))
}

test "--day chooses the puzzle" {
  run_as_written()
  Env.arguments = ["--day", "9"]
  Stdin.after(1s, "q")
  expect main() == 0 and last_screen().contains("Day 9: Tuesday")
}

test "a day that doesn't exist is refused" {
  run_as_written()
  Env.arguments = ["--day", each("0", "-3", "soon", "9223372036854775808")]
  expect main() == 2 and Log.lines.any(line => line.contains("--day"))
}

test "--no-save touches no file, and nor does a game with no terminal" {
  run_as_written()
  Terminal.attached = each(true, false)
  if Terminal.attached { Env.arguments = ["--no-save"] }
  Stdin.after(1s, "\r1hnq")
  expect main() == if Terminal.attached { 0 } else { 1 }
  expect Disk.changes_tried == 0 and Fs.files.is_empty()
}

test "--save and --no-save can't both be given" {
  run_as_written()
  Env.arguments = ["--save", "mine", "--no-save"]
  expect main() == 2 and Log.lines.any(line => line.contains("--no-save")) and Fs.files.is_empty()
}

test "with no home folder, it says how to start" {
  run_as_written()
  Env.vars.clear()
  if each(false, true) { Env.vars["XDG_STATE_HOME"] = "~/state" }
  Stdin.after(1s, "q")
  expect main() == 1 and Log.lines.any(line => line.contains("use --save or --no-save"))
}

const relative_folders: List<Text> = [
  "", "state", "~", "~/state", ".", "../state", " /state", "$HOME",
]

test "whatever the variables say, progress is kept at a full path or the game doesn't start" {
  run_as_written()
  set_time_limit(120s)
  Env.vars.clear()
  var expected: Text? = none
  for (name, rest) in [("HOME", "/.local/state"), ("XDG_STATE_HOME", "")] {
    match each(0..relative_folders.size + 2) {
      0 => {}
      1 => {
        Env.vars[name] = "/{name}"
        expected = "/{name}{rest}/cash-runner/progress"
      }
      choice => Env.vars[name] = relative_folders[choice - 2]
    }
  }

  Stdin.after(1s, "q")
  if expected is some(path) {
    expect main() == 0 and Fs.files.keys().sorted() == [path, "{path}.lock"]
  } else {
    expect main() == 1 and Log.lines.any(line => line.contains("use --save or --no-save"))
    expect Disk.changes_tried == 0
  }
}
