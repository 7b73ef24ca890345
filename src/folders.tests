// Where progress is kept when there's no --save.
import io
import server/scenarios
import ./main
import ./testing/machine { file, file_with_visit, home, on_machine }
import ./testing/running { start }

test "with no home folder, it says how to start" with main {
  run_as_written()
  Env.vars.clear()
  if each(false, true) { Env.vars["XDG_STATE_HOME"] = "~/state" }
  Stdin.after(1s, "q")
  expect main.main() == 1 and Log.lines.any(line => line.contains("use --save or --no-save"))
}

const relative_folders: List<Text> = [
  "", "state", "~", "~/state", ".", "../state", " /state", "$HOME",
]

test "whatever the variables say, progress is kept at a full path or the game doesn't start"
    with main {
  run_as_written()
  set_time_limit(120s)
  Env.vars.clear()
  var expected: Text? = none
  for (name, rest) in [("HOME", "/.local/state"), ("XDG_STATE_HOME", "")] {
    match each(0..relative_folders.size + 2) {
      0 => {}
      1 => {
        Env.vars[name] = "/{name}"
        expected = "/{name}{rest}/cash-runner/progress"
      }
      choice => Env.vars[name] = relative_folders[choice - 2]
    }
  }

  Stdin.after(1s, "q")
  if expected is some(path) {
    expect main.main() == 0 and Fs.files.keys().sorted() == [path, "{path}.lock"]
  } else {
    expect main.main() == 1 and Log.lines.any(line => line.contains("use --save or --no-save"))
    expect Disk.changes_tried == 0
  }
}

fn names_in_working_folder() -> List<Text> {
  scenarios.main_host().run_function(() => io.list_names("/here"))
}

test "a relative XDG_STATE_HOME is ignored" with scenarios {
  state_home = each("XDG_STATE_HOME=state", "XDG_STATE_HOME=~/state")
  on_machine(settings: [home, state_home], () => {
    before = names_in_working_folder()
    var first = start()
    first.type_keys("\r1")
    first.quit()
    expect scenarios.read_file_bytes(file) == file_with_visit(1)
    expect names_in_working_folder() == before

    var second = start()
    expect second.screen().contains("Visit 1: Amina at 08:30")
    second.quit()
  })
}
