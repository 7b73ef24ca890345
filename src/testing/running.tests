// A game that's running on the simulated machine, in a terminal that starts at 80 by 24.
import extra/tui
import server/scenarios { HostProcess, becomes_true, start_command }
import ./screens { has_all }
import ./typing { ctrl_c, escape, tuesday_order }

// `pane` is a terminal emulator, which has been sent the first `bytes_shown` of the game's output.
pub type RunningGame { pub readonly process: HostProcess, pane: tui.Pane, bytes_shown: Size = 0 }

// Returns at once, since the game may refuse to start.
pub fn launch(arguments: Str) -> RunningGame {
  process = start_command(arguments, has_terminal: true)
  RunningGame { process, pane: tui.Pane.new(80, 24, 0) }
}

// Returns once the first screen is showing.
pub fn start(arguments: Str = "") -> RunningGame {
  var game = launch(arguments)
  expect becomes_true(1s, () => game.screen().contains("q quit"))
  game
}

pub fn RunningGame.screen(edit self) -> Text {
  output = @process.terminal_output()
  _ = @pane.push(output.bytes[@bytes_shown..])
  @bytes_shown = output.size
  @pane.frame(0).text()
}

// A second is time enough to save after each key, and too little for a playback to reach noon.
pub fn RunningGame.type_keys(self, keys: Str, wait: Duration = 1s) {
  @process.type_text(keys)
  scenarios.wait(wait)
}

// Returns the screen after these keys.
pub fn RunningGame.press(edit self, keys: Str, wait: Duration = 1s) -> Text {
  @type_keys(keys, wait)
  @screen()
}

// Returns the screen at its new size.
pub fn RunningGame.resize(edit self, columns: tui.Dimension, rows: tui.Dimension) -> Text {
  _ = @screen()  // What the game has sent so far was meant for the old size.
  @pane.resize(columns, rows)
  @process.resize(columns, rows)
  scenarios.wait(1s)
  @screen()
}

// Every way of quitting that saves, with its exit code when the last save works and when it fails.
pub table Exit  | code: Int | failure_code: Int {
  q             | 0         | 1
  ctrl_c        | 130       | 130
  escape_ctrl_c | 130       | 130
  sigint        | 130       | 130
  sigterm       | 143       | 143
  sighup        | 129       | 129
}

// Expects the exit code that goes with how the last save ends.
pub fn RunningGame.quit(self, exit: Exit = :q, save_fails: Bool = false) {
  match exit {
    :q => @process.type_text("q")
    :ctrl_c => @process.type_text(ctrl_c)
    :escape_ctrl_c => @process.type_text(escape + ctrl_c)
    :sigint => @process.signal(:int)
    :sigterm => @process.signal(:term)
    :sighup => @process.signal(:hup)
  }

  expect @process.wait_for_exit(1s) == if save_fails { exit.failure_code } else { exit.code }
}

// The game gets no chance to save.
pub fn RunningGame.kill(self) {
  @process.signal(:kill)
  expect @process.wait_for_exit(1s) is some(code) and code != 0
}

// The lines that the game printed after it put the terminal back.
pub fn RunningGame.parting_lines(self) -> List<Text> {
  output = @process.terminal_output()
  after = output.cut_text("\x1b[?1049l").1 else panic("it didn't leave its screen")
  after.lines().filter_map(line => Text(try line.cut_text("cash-runner: ").1))
}

pub fn expect_monday_solved() {
  var game = start("--day 1")
  expect game.screen().contains("★★★ Best 12 unaided")
  game.quit()
}

// Solves day 2 with a hint, across a kill and a q.
pub fn solve_tuesday() {
  var first = start()
  expect first.press("\rnh").contains("Hint 1 of 3")
  first.kill()

  var second = start()
  expect has_all(second.screen(), ["Day 2:", "order visits Amina at 11:00"])
  expect second.press(tuesday_order).contains("Visit 3: Amina at 13:00")
  status = second.press("\r").lines()[1]
  expect status.contains("So far") and status.trim() < "12:00"
  second.quit()
}
