// Starting a day afresh with r.
import server/scenarios { read_file }
import ./testing/machine { file, on_machine, saved_lines }
import ./testing/player { Player }
import ./testing/running { start }
import ./testing/screens { below_title, has_all, week_rows }
import ./testing/typing { amina, and_baraka_1500, and_baraka_1530, escape, play }

test "on each day of the week, r brings back the first screen, under the score that was earned" {
  var player = Player.on_day(each(1..=7))
  first = player.press("")
  expect first.lines()[23].contains("r afresh") and first.lines()[23].ends_with("q quit")
  player.type_in(copy player.app.game.puzzle.solution)
  solved = player.press("\r\r\rhh")
  clean = player.press("r")
  expect clean.lines()[0] == solved.lines()[0] and clean.lines()[1..] == first.lines()[1..]
  expect player.press("r") == clean
}

test "r with no hint seen leaves the mark to be earned" {
  var player = Player.on_day(1)
  _ = player.play([(0, 4)])
  _ = player.press("r")
  expect player.play([(0, 4), (1, 14)]).contains("★★★ Best 12 unaided")
}

test "r clears the plan, the hints and the last run, and b still has the best order"
    with scenarios {
  on_machine(() => {
    var game = start()
    untouched = game.press("\r")
    expect game.press("{amina}{and_baraka_1530}{play}h").contains("Hint 1 of 2")
    clean = game.press("r")
    expect below_title(clean) == below_title(untouched)
    expect has_all(clean, ["★★☆ Best 11", "Runner 0 of 2", "Last run: 7 served  5 turned away"])
    expect has_all(game.press("b"), ["Visit 2: Baraka at 15:30", "Last run: 7 served"])
    expect game.press("\t").contains("Visit 1: Amina at 10:00")
    game.quit()
  })
}

test "after r, hints are counted from the first again" with scenarios {
  on_machine(() => {
    var game = start("--day 2")
    one_hint = game.press("\rh")
    expect has_all(one_hint, ["Hint 1 of 3", "Amina at 11:00"])
    expect one_hint.lines()[..23].sum(line => line.count("?")) == 1

    row = "> Day 2: Tuesday, early bus Target 22 not played"
    expect week_rows(game.press("hrw"))[1] == row
    game.type_keys(escape)
    expect game.press("h") == one_hint
    expect week_rows(game.press("w"))[1] == "{row} 1 hint"
    game.quit()
  })
}

test "a day is still clean after a kill, and has its score and its mark" with scenarios {
  on_machine(() => {
    var first = start()
    untouched = first.press("\r")
    clean = first.press("{amina}{and_baraka_1500}{play}hr")
    first.kill()

    var second = start()
    expect second.screen() == clean and below_title(clean) == below_title(untouched)
    expect has_all(clean, ["★★★ Best 12 unaided", "Last run: 7 served  5 turned away"])
    expect second.press("w").contains("Week 1: 3 of 21 stars")
    second.quit()
  })
}

test "r leaves the other days alone" with scenarios {
  on_machine(() => {
    var game = start()
    monday = game.press("\r{amina}{play}h")
    expect game.press("nhrp") == monday
    expect has_all(monday, [
      "Visit 1: Amina at 10:00",
      "Hint 1 of 2",
      "★☆☆ Best 9",
      "Last run: 9 served  3 turned away",
    ])
    game.quit()
  })
}

test "r does nothing in a playback, the help or the week" with scenarios {
  on_machine(() => {
    var game = start()
    status = game.press("\r{amina}{and_baraka_1530}\rr").lines()[1]
    expect status.contains("So far") and status.trim() < "12:00"
    closing = game.press("\r")
    expect closing.contains("So far: 11 served") and game.press("r") == closing

    plan = game.press("\r")
    expect has_all(plan, ["Runner 2 of 2", "Last run: 11 served"])
    for key in ["?", "w"] {
      opened = game.press(key)
      expect game.press("r") == opened and game.press(escape) == plan
    }

    game.quit()
  })
}

test "with nothing to clear, r only takes away a refusal's reason" with scenarios {
  on_machine(() => {
    var game = start("--day 3")
    untouched = game.press("\r")
    saved = read_file(file)
    expect game.press("r") == untouched and read_file(file) == saved
    expect game.press("b").contains("no best order yet")
    expect game.press("r") == untouched and read_file(file) == saved
    game.quit()
  })
}

test "a hint that r cleared still rules out the mark, even at the next start" with scenarios {
  on_machine(() => {
    var game = start()
    game.type_keys("\rhrr")
    if each(false, true) {
      game.kill()
      game = start()
    }

    solved = game.press("{amina}{and_baraka_1500}{play}")
    expect solved.contains("★★★ Best 12") and not solved.contains("unaided")
    game.quit()
  })
}

test "the file counts the hints since r, and remembers that there were others" with scenarios {
  on_machine(() => {
    game = start()
    game.type_keys("\rh")
    expect saved_lines(1) == ["hints 1"]
    game.type_keys("r")
    expect saved_lines(1) == ["hinted"]
    game.type_keys("h")
    expect saved_lines(1) == ["hints 1", "hinted"]
    game.quit()
  })
}
