// These tests start the real main again and again on one simulated machine.
import file_details
import io
import sim
import extra/tui
import server/scenarios { HostProcess, becomes_true, read_file, start_command, write_file }
import ./testing/machine {
  change_disk, file, file_open_on, file_with_visit, home, on_machine, saved_lines, saved_text,
}
import ./testing/screens { below_title, has_all, help_text, week_rows }
import ./testing/typing {
  amina, and_baraka_1430, and_baraka_1500, and_baraka_1530, backspace, ctrl_c, down, escape, left,
  play, right, tuesday_order, up,
}

with scenarios

fn screen(game: HostProcess) -> Text {
  var pane = tui.Pane.new(80, 24, 0)
  _ = pane.push(game.terminal_output().bytes)
  pane.frame(0).text()
}

// Types the keys, and returns the screen a second later. That's time enough to save after each of
// them, and too little for a playback to reach noon.
fn press(game: HostProcess, keys: Str) -> Text {
  game.type_text(keys)
  scenarios.wait(1s)
  screen(game)
}

fn start(arguments: Str = "") -> HostProcess {
  game = start_command(arguments, has_terminal: true)
  expect becomes_true(1s, () => screen(game).contains("q quit"))
  game
}

// Every way of quitting that saves, with its exit code when the last save works and when it fails.
table Exit | code: Int | failure_code: Int {
  q        | 0         | 1
  ctrl_c   | 130       | 130
  sigint   | 130       | 130
  sigterm  | 143       | 143
  sighup   | 129       | 129
}

// Expects the exit code that goes with how the last save ends.
fn quit(game: HostProcess, exit: Exit = :q, save_fails: Bool = false) {
  match exit {
    :q => game.type_text("q")
    :ctrl_c => game.type_text(ctrl_c)
    :sigint => game.signal(:int)
    :sigterm => game.signal(:term)
    :sighup => game.signal(:hup)
  }

  expect game.wait_for_exit(1s) == if save_fails { exit.failure_code } else { exit.code }
}

// The game gets no chance to save.
fn kill(game: HostProcess) {
  game.signal(:kill)
  expect game.wait_for_exit(1s) is some(code) and code != 0
}

// The game exits with 1, after one line that has these words.
fn expect_refusal(arguments: Str, words: [Str]) {
  game = start_command(arguments, has_terminal: true)
  expect game.wait_for_exit(1s) == 1
  said = game.terminal_output()
  expect said.lines().size == 1 and has_all(said, words)
}

test "the plan, the last run and the best order are there at the next start" {
  on_machine(() => {
    first = start()
    expect screen(first).contains(help_text)
    _ = press(first, "\r{amina}{and_baraka_1530}{play}x")
    quit(first)

    second = start()
    expect has_all(screen(second), [
      "Day 1:",
      "★★☆ Best 11",
      "Runner 1 of 2",
      "Visit 1: Amina at 10:00",
      "Last run: 11 served  1 turned away",
    ])
    expect has_all(press(second, "b"), ["Runner 2 of 2", "Visit 2: Baraka at 15:30"])
    expect press(second, "\t").contains("Visit 1: Amina at 10:00")
    quit(second)
  })
}

test "the earlier of two best orders is kept, and so are the mark and later hints" {
  on_machine(() => {
    first = start()
    expect has_all(press(first, "\rb"), ["no best order yet", "Runner 0 of 2"])
    _ = press(first, "{amina}{and_baraka_1500}{play}c{amina}{and_baraka_1430}{play}c{play}")
    quit(first)

    second = start()
    expect has_all(press(second, "b"), ["Visit 2: Baraka at 15:00", "★★★ Best 12 unaided"])
    _ = press(second, "h")
    quit(second)

    third = start()
    expect has_all(screen(third), ["order visits Amina at 10:00", "★★★ Best 12 unaided"])
    quit(third)
  })
}

// Solves day 2 with a hint, across a kill and a q.
fn solve_tuesday() {
  first = start()
  expect press(first, "\rnh").contains("Hint 1 of 3")
  kill(first)

  second = start()
  expect has_all(screen(second), ["Day 2:", "order visits Amina at 11:00"])
  expect press(second, tuesday_order).contains("Visit 3: Amina at 13:00")
  status = press(second, "\r").lines()[1]
  expect status.contains("So far") and status.trim() < "12:00"
  quit(second)
}

// Then plays Amina alone on day 1, looks at two weeks, and leaves day 10 open.
fn browse_weeks() {
  game = start("--day 1")
  week = press(game, "{amina}\r\rw")
  expect week.contains("Week 1: 4 of 21 stars")
    and week_rows(week) == [
      "> Day 1: Monday, first errand Target 12 ★☆☆ Best 9",
      "Day 2: Tuesday, early bus Target 22 ★★★ Best 22 1 hint",
      "Day 3: Wednesday, new faces Target 28 not played",
      "Day 4: Thursday, small bag Target 28 not played",
      "Day 5: Friday, payday Target 40 not played",
      "Day 6: Saturday, market day Target 35 not played",
      "Day 7: Sunday, hard choices Target 36 not played",
    ]

  saved = read_file(file)
  expect press(game, left + up) == week
  next_week = press(game, down + down + right)
  expect next_week.contains("Week 2: 0 of 21 stars")
  expect week_rows(next_week)[2] == "> Day 10: Wednesday, new faces Target 30 not played"
  expect has_all(press(game, escape), ["Day 1:", "Last run: 9 served"])
  expect read_file(file) == saved

  _ = press(game, "w{down}{down}{right}\r")
  quit(game)
}

test "a hint outlasts a kill, and a playback that's quit is scored" {
  on_machine(() => {
    solve_tuesday()
    game = start()
    expect screen(game).contains("★★★ Best 22") and not screen(game).contains("unaided")
    quit(game)
  })
}

test "the week shows days from earlier starts, even after an edit spoils some orders" {
  set_time_limit(120s)
  on_machine(() => {
    solve_tuesday()
    browse_weeks()
    saved = saved_text()
    spoiled =
      saved.replace("last 1@10:00\nbest 1@10:00\n", "last 1@10:00 2@10:30\nbest 1@10:00 2@10:30\n")
    write_file(file, spoiled)

    game = start()
    expect screen(game).contains("Day 10:")
    week = press(game, "w{left}")
    expect week.contains("Week 1: 3 of 21 stars")
      and week_rows(week)[..2] == [
        "Day 1: Monday, first errand Target 12 not played",
        "Day 2: Tuesday, early bus Target 22 ★★★ Best 22 1 hint",
      ]
    expect read_file(file) == spoiled
    expect has_all(press(game, "{up}{up}\r"), ["Runner 1 of 2", "Visit 1: Amina at 10:00"])
    quit(game)
  })
}

test "a playback is scored however the game is stopped" {
  on_machine(() => {
    first = start()
    playing = press(first, "\r{amina}{and_baraka_1500}\r")
    expect playing.contains("So far") and not playing.contains("Best")
    if each(false, true) { kill(first) } else { quit(first, each(Exit.all)) }

    second = start()
    expect has_all(screen(second), ["★★★ Best 12 unaided", "Last run: 12 served"])
    quit(second)
  })
}

test "the help opens only the first time, and --day changes the open day" {
  on_machine(settings: [home, "XDG_STATE_HOME=/state/ann"], () => {
    kill(start("--day 8"))
    second = start("--day 2")
    expect screen(second).contains("Day 2:") and not screen(second).contains(help_text)
    kill(second)
    expect read_file("/state/ann/cash-runner/progress") == file_open_on(2)
    expect read_file(file) is none
  })
}

test "a file that can't be used is named, and left as it was" {
  on_machine(settings: ["HOME=/here/notes.txt"], () => {
    contents: List<u8> = each(copy "buy milk".bytes, [], [0xff, 0xfe])
    write_file("notes.txt", contents)
    expect_refusal("--save notes.txt", ["notes.txt", "isn't a progress file"])
    expect_refusal("--save /here", ["/here", "can't read it"])
    expect_refusal("--save nowhere/mine", ["nowhere/mine", "no such file or folder"])
    expect_refusal("", ["cash-runner/progress", "can't make its folder"])
    expect scenarios.read_file_bytes("notes.txt") == contents
      and read_file("notes.txt.lock") is none

    scenarios.set_disk_fault(:full)
    expect_refusal("--save mine", ["mine", "can't make it"])
    expect read_file("mine") is none
  })
}

test "a second game can't use the first one's file, under any name" {
  on_machine(settings: [], () => {
    first = start("--save mine")
    expect_refusal("--save mine", ["mine", "another game is using it"])
    _ = press(first, "\rn1")
    saved = read_file("mine")
    scenarios.main_host().run_function(() => file_details.make_symlink("mine", "link"))
    for name in ["mine", "/here/mine", "link"] {
      expect_refusal("--save {name} --day 3", [name, "another game is using it"])
    }

    for arguments in ["--save yours", "--no-save"] {
      other = start(arguments)
      expect has_all(screen(other), [help_text, "Day 1:"])
      _ = press(other, "\r2")
      quit(other)
    }

    expect read_file("mine") == saved
    quit(first)
    quit(start("--save link"))
  })
}

// Starts on day 1, fills the disk, and solves the day.
fn solve_without_saving() -> HostProcess {
  game = start()
  expect not press(game, "\r").contains("Not saved")
  scenarios.set_disk_fault(:full)
  expect has_all(press(game, "{amina}{and_baraka_1500}\r\r"), ["★★★ Best 12", "Not saved"])
  game
}

fn expect_monday_solved() {
  game = start("--day 1")
  expect screen(game).contains("★★★ Best 12 unaided")
  quit(game)
}

test "what couldn't be saved is saved with the next change" {
  on_machine(() => {
    first = solve_without_saving()
    scenarios.set_disk_fault(:ok)
    expect press(first, "\r\t").contains("Not saved")
    expect not press(first, "n").contains("Not saved")
    kill(first)

    second = start()
    expect screen(second).contains("Day 2:") and press(second, "p").contains("★★★ Best 12 unaided")
    quit(second)
  })
}

test "a best score that appears at closing is such a change" {
  on_machine(() => {
    game = start()
    scenarios.set_disk_fault(:full)
    expect press(game, "\r{amina}{and_baraka_1500}\r").contains("Not saved")
    scenarios.set_disk_fault(:ok)
    expect not press(game, "\r").contains("Not saved")
    kill(game)
    expect_monday_solved()
  })
}

test "quitting tries once more, by q or a signal" {
  on_machine(() => {
    game = solve_without_saving()
    scenarios.set_disk_fault(:ok)
    quit(game, each(:q, :sigterm))
    expect_monday_solved()
  })
}

test "if that fails too, it says why, and the file is as last saved" {
  on_machine(() => {
    game = solve_without_saving()
    quit(game, each(:q, :ctrl_c), save_fails: true)
    expect has_all(screen(game), ["wasn't saved", "full"])
    expect read_file(file) == file_open_on(1)
  })
}

test "whatever fails, the next start has all that was shown as saved" {
  set_time_limit(120s)
  on_machine(() => {
    first = start()
    _ = press(first, "\r{amina}{and_baraka_1500}{play}")
    before = saved_text()
    shown = simulate(() => press(first, "h"))
    scenarios.power_loss()

    after = before.replace("unaided", "hints 1\nunaided")
    if shown.contains("Hint 1") and not shown.contains("Not saved") {
      expect read_file(file) == after
    } else {
      expect read_file(file) == before or read_file(file) == after
    }

    expect_monday_solved()
  })
}

test "of games that start together, just one gets the file" {
  on_machine(() => {
    games = simulate(only: [], () => {
      started = List.filled_by(3, at => start_command("--day {7 * at + 1}", has_terminal: true))
      scenarios.wait(1m)
      started
    })

    expect games.count(game => game.exit_code() == 1) == 2
    winner = games.find_where(game => game.exit_code() is none) else panic("none is running")
    expect read_file(file) == file_open_on(7 * winner + 1)
    quit(games[winner])
  })
}

test "r clears the plan, the hints and the last run, and b still has the best order" {
  on_machine(() => {
    game = start()
    untouched = press(game, "\r")
    expect press(game, "{amina}{and_baraka_1530}{play}h").contains("Hint 1 of 2")
    clean = press(game, "r")
    expect below_title(clean) == below_title(untouched)
    expect has_all(clean, ["★★☆ Best 11", "Runner 0 of 2", "Last run: 7 served  5 turned away"])
    expect has_all(press(game, "b"), ["Visit 2: Baraka at 15:30", "Last run: 7 served"])
    expect press(game, "\t").contains("Visit 1: Amina at 10:00")
    quit(game)
  })
}

test "after r, hints are counted from the first again" {
  on_machine(() => {
    game = start("--day 2")
    one_hint = press(game, "\rh")
    expect has_all(one_hint, ["Hint 1 of 3", "Amina at 11:00"])
    expect one_hint.lines()[..23].sum(line => line.count("?")) == 1

    row = "> Day 2: Tuesday, early bus Target 22 not played"
    expect week_rows(press(game, "hrw"))[1] == row
    _ = press(game, escape)
    expect press(game, "h") == one_hint
    expect week_rows(press(game, "w"))[1] == "{row} 1 hint"
    quit(game)
  })
}

test "a day is still clean after a kill, and has its score and its mark" {
  on_machine(() => {
    first = start()
    untouched = press(first, "\r")
    clean = press(first, "{amina}{and_baraka_1500}{play}hr")
    kill(first)

    second = start()
    expect screen(second) == clean and below_title(clean) == below_title(untouched)
    expect has_all(clean, ["★★★ Best 12 unaided", "Last run: 7 served  5 turned away"])
    expect press(second, "w").contains("Week 1: 3 of 21 stars")
    quit(second)
  })
}

test "r leaves the other days alone" {
  on_machine(() => {
    game = start()
    monday = press(game, "\r{amina}{play}h")
    expect press(game, "nhrp") == monday
    expect has_all(monday, [
      "Visit 1: Amina at 10:00",
      "Hint 1 of 2",
      "★☆☆ Best 9",
      "Last run: 9 served  3 turned away",
    ])
    quit(game)
  })
}

test "r does nothing in a playback, the help or the week" {
  on_machine(() => {
    game = start()
    status = press(game, "\r{amina}{and_baraka_1530}\rr").lines()[1]
    expect status.contains("So far") and status.trim() < "12:00"
    closing = press(game, "\r")
    expect closing.contains("So far: 11 served") and press(game, "r") == closing

    plan = press(game, "\r")
    expect has_all(plan, ["Runner 2 of 2", "Last run: 11 served"])
    for key in ["?", "w"] {
      opened = press(game, key)
      expect press(game, "r") == opened and press(game, escape) == plan
    }

    quit(game)
  })
}

test "with nothing to clear, r only takes away a refusal's reason" {
  on_machine(() => {
    game = start("--day 3")
    untouched = press(game, "\r")
    saved = read_file(file)
    expect press(game, "r") == untouched and read_file(file) == saved
    expect press(game, "b").contains("no best order yet")
    expect press(game, "r") == untouched and read_file(file) == saved
    quit(game)
  })
}

test "a hint that r cleared still rules out the mark, even at the next start" {
  on_machine(() => {
    var game = start()
    _ = press(game, "\rhrr")
    if each(false, true) {
      kill(game)
      game = start()
    }

    solved = press(game, "{amina}{and_baraka_1500}{play}")
    expect solved.contains("★★★ Best 12") and not solved.contains("unaided")
    quit(game)
  })
}

fn expect_quit_to_find_change(game: HostProcess) {
  quit(game, save_fails: true)
  expect has_all(game.terminal_output(), ["wasn't saved", "file was changed outside the game"])
}

test "a game leaves alone what a second one saved once the lock file was deleted" {
  on_machine(() => {
    first = start()
    _ = press(first, "\r1")
    scenarios.remove_file("{file}.lock")
    second = start()
    _ = press(second, "c{amina}{and_baraka_1500}{play}")
    quit(second)

    saved = saved_text()
    expect has_all(press(first, right), ["Visit 1: Amina at 09:00", "Not saved"])
    expect read_file(file) == saved
    expect_quit_to_find_change(first)
    expect read_file(file) == saved
    expect_monday_solved()
  })
}

test "an edited file is left alone until its old contents come back" {
  on_machine(() => {
    game = start()
    _ = press(game, "\r1")
    saved = saved_text()
    edited = saved.replace("plan 1@08:30", "plan 1@11:30")
    write_file(file, edited)
    expect press(game, right).contains("Not saved") and read_file(file) == edited

    write_file(file, saved)
    expect not press(game, right).contains("Not saved")
    expect read_file(file) == saved.replace("plan 1@08:30", "plan 1@09:30")

    write_file(file, edited)
    quit(game)
    expect read_file(file) == edited
  })
}

// What may happen while a game runs. All but a key are done to the file from outside.
type Step = key | replace_byte(at: u8, byte: u8) | cut_at(u8) | append(u8) | restore(u8) | delete

// Twelve keys can't move a visit out of the day.
type Steps = List<Step> where it.size <= 12

test "whatever is done to the file, a game replaces only what it last wrote" (steps: Steps) {
  set_time_limit(120s)
  on_machine(() => {
    game = start()
    _ = press(game, "\r1")
    var slot = 1, written: List<List<u8>> = [file_with_visit(slot)]
    var expected: List<u8>? = written[0]
    for step in steps + [Step.key] {
      var contents = copy written[written.size - 1]
      match step {
        :replace_byte(at, byte) => contents[Int(at) % contents.size] = byte
        :cut_at(size) => contents.truncate(size)
        :append(byte) => contents.push(byte)
        :restore(back) => contents = written[written.size - 1 - Int(back) % written.size]
        :delete => {
          if expected is not none { scenarios.remove_file(file) }
          expected = none
          continue
        }
        :key => {
          slot += 1
          can_save = expected is none or expected == contents
          if can_save {
            expected = file_with_visit(slot)
            written.push(file_with_visit(slot))
          }

          expect press(game, right).contains("Not saved") == not can_save
          expect scenarios.read_file_bytes(file) == expected
          continue
        }
      }

      write_file(file, contents)
      expected = contents
    }

    if written.last() == file_with_visit(slot) {
      quit(game)
    } else {
      expect_quit_to_find_change(game)
    }

    expect scenarios.read_file_bytes(file) == expected
  })
}

test "a save that fails after it reached the file doesn't stop the next one" {
  on_machine(() => {
    game = start()
    _ = press(game, "\r1")

    // The first sync is of the new contents, and the second is of their name.
    scenarios.main_host().edit_disk((edit disk) => disk.syncs_before_failure = 1)
    expect press(game, right).contains("Not saved") and saved_text().contains("plan 1@09:00")
    expect press(game, right).contains("Not saved") and saved_text().contains("plan 1@09:00")
    scenarios.main_host().edit_disk((edit disk) => disk.syncs_before_failure = none)
    expect not press(game, right).contains("Not saved") and saved_text().contains("plan 1@10:00")
    quit(game)
  })
}

test "a backup that's restored during a save is never replaced by a later one" {
  on_machine(() => {
    game = start()
    _ = press(game, "\r1")
    operation = each(1..=30)
    (_, restore) = sim.pause_at_file_operation(
      operation,
      1m,
      () => press(game, right),
      _ => write_file(file, file_with_visit(9)),
    )

    if operation == 30 { expect restore is none }  // So no operation was left out.

    // It's lost only if it comes between the save's last look at the file and its rename.
    is_kept = scenarios.read_file_bytes(file) == file_with_visit(9)
    if operation <= 10 { expect is_kept }
    expect press(game, right).contains("Not saved") == is_kept
    expect scenarios.read_file_bytes(file) == file_with_visit(if is_kept { 9 } else { 3 })
  })
}

test "a file that was deleted is written again on quitting" {
  on_machine(() => {
    game = start()
    _ = press(game, "\r{amina}{and_baraka_1500}{play}")
    scenarios.remove_file(file)
    quit(game, each(:q, :sigterm))
    expect_monday_solved()
  })
}

test "if the folder of a --save file was deleted, q says so" {
  on_machine(settings: [], () => {
    change_disk(() => io.make_folders("games"))
    game = start("--save games/mine")
    _ = press(game, "\r{amina}{and_baraka_1500}{play}")
    change_disk(() => io.remove_tree("games"))
    quit(game, save_fails: true)
    expect has_all(screen(game), ["wasn't saved", "games/mine", "no such file"])
  })
}

// The lines that the game printed after it put the terminal back.
fn parting_lines(game: HostProcess) -> List<Text> {
  after = game.terminal_output().cut_text("\x1b[?1049l").1 else panic("it didn't leave its screen")
  after.lines().filter_map(line => Text(try line.cut_text("cash-runner: ").1))
}

table Loss             | can_be_mended: Bool {
  file_deleted         | true
  folders_deleted      | true
  deleted_on_full_disk | false
  file_now_a_folder    | false
  folder_now_a_file    | false
}

fn lose_file(loss: Loss) {
  scenarios.remove_file(file)
  match loss {
    :file_deleted => {}
    :folders_deleted => change_disk(() => io.remove_tree("/home/ann/.local"))
    :deleted_on_full_disk => scenarios.set_disk_fault(:full)
    :file_now_a_folder => change_disk(() => io.make_folders(file))
    :folder_now_a_file => {
      change_disk(() => io.remove_tree("/home/ann/.local"))
      write_file("/home/ann/.local", "")
    }
  }
}

test "however the file is lost, every way of quitting leaves all of it or says why not" {
  set_time_limit(120s)
  on_machine(() => {
    (loss, exit) = (each(Loss.all), each(Exit.all))
    saved = file_open_on(1) + "\nday 1\nhints 1\n\nday 90\nhints 2\n"
    write_file(file, saved)
    game = start()
    lose_file(loss)
    quit(game, exit, save_fails: not loss.can_be_mended)
    if loss.can_be_mended {
      expect parting_lines(game).is_empty() and read_file(file) == saved
    } else {
      expect parting_lines(game) is [line] and has_all(line, ["wasn't saved", file])
    }
  })
}

test "however the file is lost, a change writes it again or says that it couldn't" {
  on_machine(() => {
    game = start()
    _ = press(game, "\r1")
    loss = each(Loss.all)
    lose_file(loss)
    expect press(game, right).contains("Not saved") == not loss.can_be_mended
    if loss.can_be_mended { expect scenarios.read_file_bytes(file) == file_with_visit(2) }
  })
}

test "Alt with a key changes neither the plan nor the hints" {
  on_machine(() => {
    game = start()
    plan = press(game, "\r{amina}{play}{and_baraka_1500}")
    saved = saved_text()
    for key in "bhrcxnq1\r\x7f".chars {
      expect press(game, "{escape}{key}") == plan and read_file(file) == saved
    }

    expect game.exit_code() is none and press(game, play).contains("★★★ Best 12 unaided")
    quit(game)
  })
}

test "Alt-b acts as Esc, but b counts 0.2 s after Esc" {
  on_machine(() => {
    game = start()
    expect press(game, "\r{amina}{and_baraka_1500}{play}x\r").contains("So far")
    plan = press(game, "{escape}b")
    expect has_all(plan, ["Runner 1 of 2", "Visit 1: Amina at 10:00"])
    for key in ["w", "?"] {
      expect press(game, key) != plan and press(game, "{escape}b") == plan
    }

    game.type_text("w{escape}")
    scenarios.wait(200ms)
    expect has_all(press(game, "b"), ["Runner 2 of 2", "Visit 2: Baraka at 15:00"])
    expect press(game, "xx").contains("Runner 0 of 2")
    quit(game)
  })
}

// A terminal shows all that it has been sent, so this reads each byte just once.
fn press_on(edit pane: tui.Pane, game: HostProcess, keys: Str) -> Text {
  seen = game.terminal_output().size
  game.type_text(keys)
  scenarios.wait(200ms)
  _ = pane.push(game.terminal_output().bytes[seen..])
  pane.frame(0).text()
}

test "on every screen, Alt with any character, Enter, Tab or Backspace does just what Esc does" {
  set_time_limit(120s)
  on_machine(() => {
    game = start()
    var pane = tui.Pane.new(80, 24, 0)
    _ = pane.push(game.terminal_output().bytes)

    // The plan isn't the best order, so that b would change it.
    _ = press_on(edit pane, game, "\r{amina}{play}2")
    opening = each("", "\r", "\r\r", "w{down}", "?")
    _ = press_on(edit pane, game, opening)
    expected = press_on(edit pane, game, escape)
    saved = saved_text()

    var keys: List<Text> = ["\r", "\t", backspace, "\x08", "é", "{escape}b"]
    for byte in u8(' ')..=u8('~') { keys.push("{Char(byte)}") }
    for key in keys {
      _ = press_on(edit pane, game, opening)
      expect (key, press_on(edit pane, game, escape + key)) == (key, expected)
      expect read_file(file) == saved
    }

    quit(game)
  })
}

test "quitting lists the lines that were dropped, and only once" {
  on_machine(() => {
    monday = "day 1\nlast 1@10:00 2@15:30\nbest 1@10:00 2@15:15\nunaided\n"
    tuesday = "day 2\nplan 1@10:00 2@10:00\nhints 1\n"
    write_file(file, file_open_on(1) + monday + tuesday)
    first = start()
    expect screen(first).contains("★★☆ Best 11")
    for key in ["w", escape, "1"] { _ = press(first, key) }
    quit(first, each(Exit.all))
    expect parting_lines(first) == [
      "dropped from day 1: best 1@10:00 2@15:15",
      "dropped from day 1: unaided",
      "dropped from day 2: plan 1@10:00 2@10:00",
    ]
    expect first.stderr().lines().size == 3 and saved_text().ends_with("day 2\nhints 1\n")

    second = start()
    quit(second)
    expect second.stderr() == ""
  })
}

test "a line that's dropped from a day that wasn't looked at is listed too" {
  on_machine(() => {
    write_file(file, file_open_on(1) + "day 9\nbest 1@10:15\n")
    game = start()
    _ = press(game, "1")
    quit(game)
    expect parting_lines(game) == ["dropped from day 9: best 1@10:15"]
  })
}

// What an order's line may have. The first four can be walked on day 1, and earn 0 to 3 stars.
table Typed     | visits: Str {
  no_visits     | ""
  amina         | " 1@10:00"
  nearly        | " 1@10:00 2@15:30"
  solution      | " 1@10:00 2@15:00"
  no_such_time  | " 1@10:00 2@15:15"
  no_such_kiosk | " 0@10:00"
  not_in_town   | " 9@10:00"
  too_soon      | " 1@10:00 2@10:00"
  too_many      | " 1@09:00 1@10:00 1@11:00 1@12:00 1@13:00 1@14:00 1@15:00"
}

data TypedDay { plan: Typed?, last: Typed?, best: Typed?, is_unaided: Bool }

fn TypedDay.lines(self) -> List<Text> {
  var lines = List<Text>()
  if @plan is some(order) and order is not :no_visits { lines.push("plan{order.visits}") }
  if @last is some(order) { lines.push("last{order.visits}") }
  if @best is some(order) { lines.push("best{order.visits}") }
  if @is_unaided { lines.push("unaided") }
  lines
}

// Day 1 is opened, day 2 is opened or not, and day 10 never is.
test "whatever the file had, quitting lists just the orders and marks that it no longer has" (
  first: TypedDay,
  second: TypedDay,
  tenth: TypedDay,
  opens_second: Bool,
) {
  set_time_limit(120s)
  on_machine(() => {
    days = [(1, first), (2, second), (10, tenth)]
    var text = file_open_on(1)
    for (number, day) in days.reversed() { text.add("day {number}\n{day.lines().join("\n")}\n") }
    write_file(file, text)

    // The hint makes it save, and changes none of those lines.
    game = start()
    _ = press(game, if opens_second { "nh" } else { "h" })
    quit(game)

    var expected = List<Text>()
    for (number, day) in days {
      for line in day.lines() {
        if not saved_lines(number).has(line) { expected.push("dropped from day {number}: {line}") }
      }
    }

    expect parting_lines(game) == expected
  })
}

test "what the player replaces isn't listed, and playing again doesn't hide what was dropped" {
  on_machine(() => {
    write_file(file, file_open_on(1) + "day 1\nplan 1@09:00\nlast 1@10:00\nbest 1@10:00\nunaided\n")
    game = start()
    expect press(game, "r{amina}{and_baraka_1500}{play}").contains("★★★ Best 12 unaided")
    quit(game)
    expect parting_lines(game) == ["dropped from day 1: unaided"]
  })
}

test "a dropped line is listed even if nothing was saved, or the last save fails" {
  on_machine(() => {
    text = file_open_on(1) + "day 1\nplan 9@09:00\n"
    write_file(file, text)
    game = start()
    if each(false, true) {
      scenarios.set_disk_fault(:full)
      expect press(game, "1").contains("Not saved")
      quit(game, save_fails: true)
    } else {
      quit(game)
    }

    expect parting_lines(game).last() == "dropped from day 1: plan 9@09:00"
    expect read_file(file) == text
  })
}

fn names_in_working_folder() -> List<Text> {
  scenarios.main_host().run_function(() => io.list_names("/here"))
}

test "a relative XDG_STATE_HOME is ignored" {
  state_home = each("XDG_STATE_HOME=state", "XDG_STATE_HOME=~/state")
  on_machine(settings: [home, state_home], () => {
    before = names_in_working_folder()
    first = start()
    _ = press(first, "\r1")
    quit(first)
    expect scenarios.read_file_bytes(file) == file_with_visit(1)
    expect names_in_working_folder() == before

    second = start()
    expect screen(second).contains("Visit 1: Amina at 08:30")
    quit(second)
  })
}
