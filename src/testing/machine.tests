// A simulated machine with the real main installed, and the progress file on its disk.
import io
import server/scenarios { read_file }
import ../main
import ../town { clock_time }

pub const home = "HOME=/home/ann"
pub const file = "/home/ann/.local/state/cash-runner/progress"

// The settings are the machine's environment variables. The test needs `with scenarios`.
pub fn on_machine(settings: [Str] = [home], scene: fn()) {
  scenarios.run(main.main, autostart: false, settings: settings, scene)
}

pub fn change_disk(change: fn() fails io.Error) {
  scenarios.main_host().run_function(() => change() catch e { panic("{e}") })
}

// The whole of a file that has no progress, and the beginning of any other.
pub fn file_open_on(day: Int) -> Text { "The Cash Runner progress, version 1\nopen {day}\n" }

// Day 1 is open, and the only progress is a plan to visit Amina.
pub fn file_with_visit(slot: Int) -> List<u8> {
  concat([file_open_on(1), "\nday 1\nplan 1@{clock_time(slot)}\n"])
}

pub fn saved_text() -> Text { read_file(file) else panic("there's no file") }

// The lines that the file now has for a day.
pub fn saved_lines(day: Int) -> List<Text> {
  text = saved_text()
  rest = text.cut_text("\nday {day}\n").1 else return []
  rest.cut_text("\n\n").0.lines().map(line => Text(line))
}
