// These tests start the real main again and again on one simulated machine.
import server/scenarios { read_file, write_file }
import ./testing/machine { file, file_open_on, home, on_machine, saved_text }
import ./testing/running { Exit, RunningGame, expect_monday_solved, start }
import ./testing/screens { below_title, has_all, help_text, week_rows }
import ./testing/typing {
  amina, and_baraka_1430, and_baraka_1500, and_baraka_1530, down, escape, left, play, right,
  tuesday_order, up,
}

with scenarios

test "the plan, the last run and the best order are there at the next start" {
  on_machine(() => {
    var first = start()
    expect first.screen().contains(help_text)
    first.type_keys("\r{amina}{and_baraka_1530}{play}x")
    first.quit()

    var second = start()
    expect has_all(second.screen(), [
      "Day 1:",
      "★★☆ Best 11",
      "Runner 1 of 2",
      "Visit 1: Amina at 10:00",
      "Last run: 11 served  1 turned away",
    ])
    expect has_all(second.press("b"), ["Runner 2 of 2", "Visit 2: Baraka at 15:30"])
    expect second.press("\t").contains("Visit 1: Amina at 10:00")
    second.quit()
  })
}

test "the earlier of two best orders is kept, and so are the mark and later hints" {
  on_machine(() => {
    var first = start()
    expect has_all(first.press("\rb"), ["no best order yet", "Runner 0 of 2"])
    first.type_keys("{amina}{and_baraka_1500}{play}c{amina}{and_baraka_1430}{play}c{play}")
    first.quit()

    var second = start()
    expect has_all(second.press("b"), ["Visit 2: Baraka at 15:00", "★★★ Best 12 unaided"])
    second.type_keys("h")
    second.quit()

    var third = start()
    expect has_all(third.screen(), ["order visits Amina at 10:00", "★★★ Best 12 unaided"])
    third.quit()
  })
}

// Solves day 2 with a hint, across a kill and a q.
fn solve_tuesday() {
  var first = start()
  expect first.press("\rnh").contains("Hint 1 of 3")
  first.kill()

  var second = start()
  expect has_all(second.screen(), ["Day 2:", "order visits Amina at 11:00"])
  expect second.press(tuesday_order).contains("Visit 3: Amina at 13:00")
  status = second.press("\r").lines()[1]
  expect status.contains("So far") and status.trim() < "12:00"
  second.quit()
}

// Then plays Amina alone on day 1, looks at two weeks, and leaves day 10 open.
fn browse_weeks() {
  var game = start("--day 1")
  week = game.press("{amina}\r\rw")
  expect week.contains("Week 1: 4 of 21 stars")
    and week_rows(week) == [
      "> Day 1: Monday, first errand Target 12 ★☆☆ Best 9",
      "Day 2: Tuesday, early bus Target 22 ★★★ Best 22 1 hint",
      "Day 3: Wednesday, new faces Target 28 not played",
      "Day 4: Thursday, small bag Target 28 not played",
      "Day 5: Friday, payday Target 40 not played",
      "Day 6: Saturday, market day Target 35 not played",
      "Day 7: Sunday, hard choices Target 36 not played",
    ]

  saved = read_file(file)
  expect game.press(left + up) == week
  next_week = game.press(down + down + right)
  expect next_week.contains("Week 2: 0 of 21 stars")
  expect week_rows(next_week)[2] == "> Day 10: Wednesday, new faces Target 30 not played"
  expect has_all(game.press(escape), ["Day 1:", "Last run: 9 served"])
  expect read_file(file) == saved

  game.type_keys("w{down}{down}{right}\r")
  game.quit()
}

test "a hint outlasts a kill, and a playback that's quit is scored" {
  on_machine(() => {
    solve_tuesday()
    var game = start()
    expect game.screen().contains("★★★ Best 22") and not game.screen().contains("unaided")
    game.quit()
  })
}

test "the week shows days from earlier starts, even after an edit spoils some orders" {
  set_time_limit(120s)
  on_machine(() => {
    solve_tuesday()
    browse_weeks()
    saved = saved_text()
    spoiled =
      saved.replace("last 1@10:00\nbest 1@10:00\n", "last 1@10:00 2@10:30\nbest 1@10:00 2@10:30\n")
    write_file(file, spoiled)

    var game = start()
    expect game.screen().contains("Day 10:")
    week = game.press("w{left}")
    expect week.contains("Week 1: 3 of 21 stars")
      and week_rows(week)[..2] == [
        "Day 1: Monday, first errand Target 12 not played",
        "Day 2: Tuesday, early bus Target 22 ★★★ Best 22 1 hint",
      ]
    expect read_file(file) == spoiled
    expect has_all(game.press("{up}{up}\r"), ["Runner 1 of 2", "Visit 1: Amina at 10:00"])
    game.quit()
  })
}

test "a playback is scored however the game is stopped" {
  on_machine(() => {
    var first = start()
    playing = first.press("\r{amina}{and_baraka_1500}\r")
    expect playing.contains("So far") and not playing.contains("Best")
    if each(false, true) { first.kill() } else { first.quit(each(Exit.all)) }

    var second = start()
    expect has_all(second.screen(), ["★★★ Best 12 unaided", "Last run: 12 served"])
    second.quit()
  })
}

test "the help opens only the first time, and --day changes the open day" {
  on_machine(settings: [home, "XDG_STATE_HOME=/state/ann"], () => {
    start("--day 8").kill()
    var second = start("--day 2")
    expect second.screen().contains("Day 2:") and not second.screen().contains(help_text)
    second.kill()
    expect read_file("/state/ann/cash-runner/progress") == file_open_on(2)
    expect read_file(file) is none
  })
}

// Starts on day 1, fills the disk, and solves the day.
fn solve_without_saving() -> RunningGame {
  var game = start()
  expect not game.press("\r").contains("Not saved")
  scenarios.set_disk_fault(:full)
  expect has_all(game.press("{amina}{and_baraka_1500}\r\r"), ["★★★ Best 12", "Not saved"])
  game
}

test "what couldn't be saved is saved with the next change" {
  on_machine(() => {
    var first = solve_without_saving()
    scenarios.set_disk_fault(:ok)
    expect first.press("\r\t").contains("Not saved")
    expect not first.press("n").contains("Not saved")
    first.kill()

    var second = start()
    expect second.screen().contains("Day 2:") and second.press("p").contains("★★★ Best 12 unaided")
    second.quit()
  })
}

test "a best score that appears at closing is such a change" {
  on_machine(() => {
    var game = start()
    scenarios.set_disk_fault(:full)
    expect game.press("\r{amina}{and_baraka_1500}\r").contains("Not saved")
    scenarios.set_disk_fault(:ok)
    expect not game.press("\r").contains("Not saved")
    game.kill()
    expect_monday_solved()
  })
}

test "quitting tries once more, by q or a signal" {
  on_machine(() => {
    var game = solve_without_saving()
    scenarios.set_disk_fault(:ok)
    game.quit(each(:q, :sigterm))
    expect_monday_solved()
  })
}

test "if that fails too, it says why, and the file is as last saved" {
  on_machine(() => {
    var game = solve_without_saving()
    game.quit(each(:q, :ctrl_c), save_fails: true)
    expect has_all(game.screen(), ["wasn't saved", "full"])
    expect read_file(file) == file_open_on(1)
  })
}

test "whatever fails, the next start has all that was shown as saved" {
  set_time_limit(120s)
  on_machine(() => {
    var first = start()
    first.type_keys("\r{amina}{and_baraka_1500}{play}")
    before = saved_text()
    shown = simulate(() => first.press("h"))
    scenarios.power_loss()

    after = before.replace("unaided", "hints 1\nunaided")
    if shown.contains("Hint 1") and not shown.contains("Not saved") {
      expect read_file(file) == after
    } else {
      expect read_file(file) == before or read_file(file) == after
    }

    expect_monday_solved()
  })
}

test "r clears the plan, the hints and the last run, and b still has the best order" {
  on_machine(() => {
    var game = start()
    untouched = game.press("\r")
    expect game.press("{amina}{and_baraka_1530}{play}h").contains("Hint 1 of 2")
    clean = game.press("r")
    expect below_title(clean) == below_title(untouched)
    expect has_all(clean, ["★★☆ Best 11", "Runner 0 of 2", "Last run: 7 served  5 turned away"])
    expect has_all(game.press("b"), ["Visit 2: Baraka at 15:30", "Last run: 7 served"])
    expect game.press("\t").contains("Visit 1: Amina at 10:00")
    game.quit()
  })
}

test "after r, hints are counted from the first again" {
  on_machine(() => {
    var game = start("--day 2")
    one_hint = game.press("\rh")
    expect has_all(one_hint, ["Hint 1 of 3", "Amina at 11:00"])
    expect one_hint.lines()[..23].sum(line => line.count("?")) == 1

    row = "> Day 2: Tuesday, early bus Target 22 not played"
    expect week_rows(game.press("hrw"))[1] == row
    game.type_keys(escape)
    expect game.press("h") == one_hint
    expect week_rows(game.press("w"))[1] == "{row} 1 hint"
    game.quit()
  })
}

test "a day is still clean after a kill, and has its score and its mark" {
  on_machine(() => {
    var first = start()
    untouched = first.press("\r")
    clean = first.press("{amina}{and_baraka_1500}{play}hr")
    first.kill()

    var second = start()
    expect second.screen() == clean and below_title(clean) == below_title(untouched)
    expect has_all(clean, ["★★★ Best 12 unaided", "Last run: 7 served  5 turned away"])
    expect second.press("w").contains("Week 1: 3 of 21 stars")
    second.quit()
  })
}

test "r leaves the other days alone" {
  on_machine(() => {
    var game = start()
    monday = game.press("\r{amina}{play}h")
    expect game.press("nhrp") == monday
    expect has_all(monday, [
      "Visit 1: Amina at 10:00",
      "Hint 1 of 2",
      "★☆☆ Best 9",
      "Last run: 9 served  3 turned away",
    ])
    game.quit()
  })
}

test "r does nothing in a playback, the help or the week" {
  on_machine(() => {
    var game = start()
    status = game.press("\r{amina}{and_baraka_1530}\rr").lines()[1]
    expect status.contains("So far") and status.trim() < "12:00"
    closing = game.press("\r")
    expect closing.contains("So far: 11 served") and game.press("r") == closing

    plan = game.press("\r")
    expect has_all(plan, ["Runner 2 of 2", "Last run: 11 served"])
    for key in ["?", "w"] {
      opened = game.press(key)
      expect game.press("r") == opened and game.press(escape) == plan
    }

    game.quit()
  })
}

test "with nothing to clear, r only takes away a refusal's reason" {
  on_machine(() => {
    var game = start("--day 3")
    untouched = game.press("\r")
    saved = read_file(file)
    expect game.press("r") == untouched and read_file(file) == saved
    expect game.press("b").contains("no best order yet")
    expect game.press("r") == untouched and read_file(file) == saved
    game.quit()
  })
}

test "a hint that r cleared still rules out the mark, even at the next start" {
  on_machine(() => {
    var game = start()
    game.type_keys("\rhrr")
    if each(false, true) {
      game.kill()
      game = start()
    }

    solved = game.press("{amina}{and_baraka_1500}{play}")
    expect solved.contains("★★★ Best 12") and not solved.contains("unaided")
    game.quit()
  })
}
