// Checks what the built program, PROGRAM, says if its input or its output isn't the terminal. The
// fake terminal in src/main.tests doesn't refuse a pipe as a real one does.
import exec
import settings
import tasks

fn check_refusal(input: exec.Stdio, output: exec.Stdio) {
  program = settings.program("PROGRAM") else panic("PROGRAM isn't set")
  options = exec.Start { input, output, error: :terminal, input_permit: exec.any_input() }
  :started(child) = exec.start(program, options) else panic("it didn't start")
  first_on_terminal: exec.Stream = match (input, output) {
    (:terminal, _) => :input
    (_, :terminal) => :output
    else => :error
  }

  terminal = Exec.stream(child, first_on_terminal) else panic("it has no terminal")

  var said = List<u8>()
  while tasks.limit_waits(10s, () => terminal.next()) is some(piece) { said.extend(piece) }
  if not said.contains("there's no terminal to read keys from") {
    panic("it said {said.utf8_lossy()}")
  }

  if not exec.wait_for_end(child) is :exited(1) { panic("it didn't exit with 1") }
}

fn main() {
  check_refusal(:terminal, :pipe)
  check_refusal(:pipe, :terminal)
  check_refusal(:discard, :terminal)
  check_refusal(:pipe, :pipe)
}
