// What one run of the game saves and the next resumes, and what happens when a save fails.
import random
import server/scenarios { read_file, write_file }
import ./testing/machine { file, file_open_on, home, on_machine, saved_text }
import ./testing/player { Player }
import ./testing/running { Exit, RunningGame, expect_monday_solved, solve_tuesday, start }
import ./testing/screens { has_all, help_text }
import ./testing/typing { amina, and_baraka_1430, and_baraka_1500, and_baraka_1530, play, right }

with scenarios

// Starts on day 1, fills the disk, and solves the day.
fn solve_without_saving() -> RunningGame {
  var game = start()
  expect not game.press("\r").contains("Not saved")
  scenarios.set_disk_fault(:full)
  expect has_all(game.press("{amina}{and_baraka_1500}\r\r"), ["★★★ Best 12", "Not saved"])
  game
}

test "the plan, the last run and the best order are there at the next start" {
  on_machine(() => {
    var first = start()
    expect first.screen().contains(help_text)
    first.type_keys("\r{amina}{and_baraka_1530}{play}x")
    first.quit()

    var second = start()
    expect has_all(second.screen(), [
      "Day 1:",
      "★★☆ Best 11",
      "Runner 1 of 2",
      "Visit 1: Amina at 10:00",
      "Last run: 11 served  1 turned away",
    ])
    expect has_all(second.press("b"), ["Runner 2 of 2", "Visit 2: Baraka at 15:30"])
    expect second.press("\t").contains("Visit 1: Amina at 10:00")
    second.quit()
  })
}

test "the earlier of two best orders is kept, and so are the mark and later hints" {
  on_machine(() => {
    var first = start()
    expect has_all(first.press("\rb"), ["no best order yet", "Runner 0 of 2"])
    first.type_keys("{amina}{and_baraka_1500}{play}c{amina}{and_baraka_1430}{play}c{play}")
    first.quit()

    var second = start()
    expect has_all(second.press("b"), ["Visit 2: Baraka at 15:00", "★★★ Best 12 unaided"])
    second.type_keys("h")
    second.quit()

    var third = start()
    expect has_all(third.screen(), ["order visits Amina at 10:00", "★★★ Best 12 unaided"])
    third.quit()
  })
}

test "a hint outlasts a kill, and a playback that's quit is scored" {
  on_machine(() => {
    solve_tuesday()
    var game = start()
    expect game.screen().contains("★★★ Best 22") and not game.screen().contains("unaided")
    game.quit()
  })
}

test "a playback is scored however the game is stopped" {
  on_machine(() => {
    var first = start()
    playing = first.press("\r{amina}{and_baraka_1500}\r")
    expect playing.contains("So far") and not playing.contains("Best")
    if each(false, true) { first.kill() } else { first.quit(each(Exit.all)) }

    var second = start()
    expect has_all(second.screen(), ["★★★ Best 12 unaided", "Last run: 12 served"])
    second.quit()
  })
}

test "after any keys, resuming shows what leaving the playback would" {
  set_time_limit(120s)
  var player = Player.on_day(1), rng = random.new(each(1..=4))
  _ = player.press("")
  for _ in 0..10 {
    for _ in 0..25 { _ = player.press_one_of_the_keys(rng.below(1 << 20)) }
    var resumed = Player.on_day(1, saved: player.app.progress().days)
    player.app.leave_week(1)
    player.app.game.leave_playback()
    expect resumed.app.progress() == player.app.progress()

    // The selection isn't kept, so this stops at the end of the board.
    expect resumed.press("").lines()[..12] == player.press("").lines()[..12]
  }
}

test "the help opens only the first time, and --day changes the open day" {
  on_machine(settings: [home, "XDG_STATE_HOME=/state/ann"], () => {
    start("--day 8").kill()
    var second = start("--day 2")
    expect second.screen().contains("Day 2:") and not second.screen().contains(help_text)
    second.kill()
    expect read_file("/state/ann/cash-runner/progress") == file_open_on(2)
    expect read_file(file) is none
  })
}

test "a file that was typed by hand is tidied only when there's a change to save" {
  on_machine(() => {
    typed = file_open_on(1) + "day 9\nhints 99\nday 1\nhints 99\nplan 01@8:30\n"
    write_file(file, typed)
    var first = start()
    expect first.screen().contains("Hint 2 of 2")
    first.quit()
    expect saved_text() == typed and first.process.stderr() == ""

    second = start()
    second.type_keys(right)
    second.quit()
    expect saved_text() == file_open_on(1) + "\nday 1\nplan 1@09:00\nhints 2\n\nday 9\nhints 99\n"
    expect second.process.stderr() == ""
  })
}

test "what couldn't be saved is saved with the next change" {
  on_machine(() => {
    var first = solve_without_saving()
    scenarios.set_disk_fault(:ok)
    expect first.press("\r\t").contains("Not saved")
    expect not first.press("n").contains("Not saved")
    first.kill()

    var second = start()
    expect second.screen().contains("Day 2:") and second.press("p").contains("★★★ Best 12 unaided")
    second.quit()
  })
}

test "a best score that appears at closing is such a change" {
  on_machine(() => {
    var game = start()
    scenarios.set_disk_fault(:full)
    expect game.press("\r{amina}{and_baraka_1500}\r").contains("Not saved")
    scenarios.set_disk_fault(:ok)
    expect not game.press("\r").contains("Not saved")
    game.kill()
    expect_monday_solved()
  })
}

test "quitting tries once more, by q or a signal" {
  on_machine(() => {
    var game = solve_without_saving()
    scenarios.set_disk_fault(:ok)
    game.quit(each(:q, :sigterm))
    expect_monday_solved()
  })
}

test "if that fails too, it says why, and the file is as last saved" {
  on_machine(() => {
    var game = solve_without_saving()
    game.quit(each(:q, :ctrl_c), save_fails: true)
    expect has_all(game.screen(), ["wasn't saved", "full"])
    expect read_file(file) == file_open_on(1)
  })
}

test "whatever fails, the next start has all that was shown as saved" {
  set_time_limit(120s)
  on_machine(() => {
    var first = start()
    first.type_keys("\r{amina}{and_baraka_1500}{play}")
    before = saved_text()
    shown = simulate(() => first.press("h"))
    scenarios.power_loss()

    after = before.replace("unaided", "hints 1\nunaided")
    if shown.contains("Hint 1") and not shown.contains("Not saved") {
      expect read_file(file) == after
    } else {
      expect read_file(file) == before or read_file(file) == after
    }

    expect_monday_solved()
  })
}
