// The command line, and taking over the terminal and giving it back.
import ./testing/typing { amina, and_baraka_1500 }

with main

const readme: Str = embed "../README.md"

test "q quits, and the terminal is put back" {
  // If the q were lost, the program would rightly keep running.
  run_as_written()
  Stdin.after(2s, "q")
  expect main() == 0 and Terminal.mode is :normal
  expect last_screen().contains("Day 1")
}

test "the terminal is put back after SIGTERM" {
  run_as_written()  // If the signal were lost, the program would rightly keep running.
  Signals.after(1s, :term)
  _ = main()
  expect Terminal.mode is :normal and Signals.exit_signal == :term
}

test "it says so if there's no terminal" {
  Terminal.attached = false
  expect main() == 1 and Log.lines.any(line => line.contains("can't use the terminal"))
}

test "--day chooses the puzzle" {
  run_as_written()
  Env.arguments = ["--day", "9"]
  Stdin.after(1s, "q")
  expect main() == 0 and last_screen().contains("Day 9: Tuesday")
}

test "a day that doesn't exist is refused" {
  run_as_written()
  Env.arguments = ["--day", each("0", "-3", "soon", "9223372036854775808")]
  expect main() == 2 and Log.lines.any(line => line.contains("--day"))
}

test "--no-save touches no file, and nor does a game with no terminal" {
  run_as_written()
  Terminal.attached = each(true, false)
  if Terminal.attached { Env.arguments = ["--no-save"] }
  Stdin.after(1s, "\r1hnq")
  expect main() == if Terminal.attached { 0 } else { 1 }
  expect Disk.changes_tried == 0 and Fs.files.is_empty()
}

test "--save and --no-save can't both be given" {
  run_as_written()
  Env.arguments = ["--save", "mine", "--no-save"]
  expect main() == 2 and Log.lines.any(line => line.contains("--no-save")) and Fs.files.is_empty()
}

test "the README's example ends on the screen that it shows" {
  run_as_written()
  Env.arguments = ["--no-save"]
  Stdin.after(1s, "\r{amina}{and_baraka_1500}\r")
  Stdin.after(1m, "q")
  expect main() == 0
  shown = last_screen().lines().map(line => Text("    {line}".trim_end()))
  expect shown.size == 24 and readme.contains(shown.join("\n"))
}
