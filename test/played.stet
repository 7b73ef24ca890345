// Runs the built program, PROGRAM, on a terminal of its own, for the scripts that type into it.
import exec
import settings
import tasks
import extra/tui

pub type Played { child: exec.Child, screen: tui.Pane }

// Its progress is kept in the script's own folder.
pub fn start() -> Played {
  program = settings.text("PROGRAM") else panic("PROGRAM isn't set")
  options = exec.Start {
    input: :terminal,
    output: :terminal,
    error: :terminal,
    rows: 24,
    columns: 80,
    input_permit: exec.any_input(),
  }

  :started(child) = exec.start("{program} --save progress", options) else panic("it didn't start")
  Played { child, screen: tui.Pane.new(80, 24, 0) }
}

pub fn Played.type_in(edit self, keys: Str) {
  terminal = Exec.stream(@child, :input) else panic("it has no terminal")
  terminal.add(keys.bytes)
}

fn Played.next_output(self) -> List<u8>? {
  terminal = Exec.stream(@child, :input) else panic("it has no terminal")
  tasks.limit_waits(10s, () => terminal.next())
}

// Plays the program's output on `screen`, which is a terminal emulator, until that shows `text`.
pub fn Played.wait_for(edit self, text: Str) {
  while not @screen.frame(0).text().contains(text) {
    output = @next_output() catch _ { none }
    _ = @screen.push(output else panic("it didn't show {text}, but {@screen.frame(0).text()}"))
  }
}

pub fn Played.quit(edit self) {
  @type_in("q")

  // Read to the end, since it can't end while the terminal's buffer is full.
  while @next_output() is not none {}
  if not exec.wait_for_end(@child) is :exited(0) { panic("it didn't end cleanly") }
}
