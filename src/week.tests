// The week's rows, and its keys.
import server/scenarios { read_file, write_file }
import ./testing/machine { file, on_machine, saved_text }
import ./testing/player { Player }
import ./testing/running { solve_tuesday, start }
import ./testing/samples { order_of }
import ./testing/screens { has_all, selected_row, week_rows }
import ./testing/typing { amina, down, escape, left, right, up }

test "the week has each day's target, score, and mark or hints" {
  var player = Player.on_day(1)
  _ = player.play([(0, 4), (1, 14)])
  _ = player.press("hnh")
  _ = player.play([(0, 6), (1, 8), (0, 10)])
  _ = player.press("nhhn")
  _ = player.play([])
  screen = player.press("w")
  expect screen.lines()[0].ends_with("Week 1: 6 of 21 stars")
  expect week_rows(screen) == [
    "Day 1: Monday, first errand Target 12 ★★★ Best 12 unaided",
    "Day 2: Tuesday, early bus Target 22 ★★★ Best 22 1 hint",
    "Day 3: Wednesday, new faces Target 28 not played 2 hints",
    "> Day 4: Thursday, small bag Target 28 ☆☆☆ Best {player.app.game.puzzle.idle_score}",
    "Day 5: Friday, payday Target 40 not played",
    "Day 6: Saturday, market day Target 35 not played",
    "Day 7: Sunday, hard choices Target 36 not played",
  ]
}

test "the arrows stop at Monday and Sunday, and at the first and last weeks" {
  last = Int.max_value()
  cases: List<(calendar.DayNumber, Text, Int, Int)> = [
    (1, left + up, 1, 1),
    (3, left, 3, 1),
    (1, down + down + right, 10, 2),
    (8, up, 8, 2),
    (7, down, 7, 1),
    (14, up + left, 6, 1),
    (last, down + right, last, last / 7),
    (last - 3, right + left, last - 10, last / 7 - 1),
  ]
  (opened, keys, selected, week_number) = each(cases)
  var player = Player.on_day(opened)
  screen = player.press("w{keys}")
  expect selected_row(screen).starts_with("> Day {selected}: ")
  expect screen.contains("Week {week_number}: 0 of 21 stars") and player.app.number == opened
}

test "Enter opens the selected day, and Esc returns to the open day's plan" {
  var player = Player.on_day(1)
  plan = player.press("1h")
  _ = player.press("w{down}{down}{right}")
  expect player.press(escape) == plan and player.press("w\r") == plan
  screen = player.press("w{down}{down}{right}\r")
  expect screen.lines()[0].contains("Day 10: Wednesday") and screen.contains("Runner 0 of 4")
  expect player.press("w{left}{up}{up}\r") == plan
}

test "w leaves a playback, which scores it" {
  var player = Player.on_day(1)
  player.type_in(order_of([(0, 4)]))
  expect player.press(each("\r", "\r ", "\r\r")).lines()[23].contains("w week  q quit")
  expect selected_row(player.press("w")).ends_with("★☆☆ Best 9")
  expect player.press(escape).contains("Last run: 9 served")
}

// Plays Amina alone on day 1, looks at two weeks, and leaves day 10 open.
fn browse_weeks() {
  var game = start("--day 1")
  week = game.press("{amina}\r\rw")
  expect week.contains("Week 1: 4 of 21 stars")
    and week_rows(week) == [
      "> Day 1: Monday, first errand Target 12 ★☆☆ Best 9",
      "Day 2: Tuesday, early bus Target 22 ★★★ Best 22 1 hint",
      "Day 3: Wednesday, new faces Target 28 not played",
      "Day 4: Thursday, small bag Target 28 not played",
      "Day 5: Friday, payday Target 40 not played",
      "Day 6: Saturday, market day Target 35 not played",
      "Day 7: Sunday, hard choices Target 36 not played",
    ]

  saved = read_file(file)
  expect game.press(left + up) == week
  next_week = game.press(down + down + right)
  expect next_week.contains("Week 2: 0 of 21 stars")
  expect week_rows(next_week)[2] == "> Day 10: Wednesday, new faces Target 30 not played"
  expect has_all(game.press(escape), ["Day 1:", "Last run: 9 served"])
  expect read_file(file) == saved

  game.type_keys("w{down}{down}{right}\r")
  game.quit()
}

test "the week shows days from earlier starts, even after an edit spoils some orders"
    with scenarios {
  set_time_limit(120s)
  on_machine(() => {
    solve_tuesday()
    browse_weeks()
    saved = saved_text()
    spoiled =
      saved.replace("last 1@10:00\nbest 1@10:00\n", "last 1@10:00 2@10:30\nbest 1@10:00 2@10:30\n")
    write_file(file, spoiled)

    var game = start()
    expect game.screen().contains("Day 10:")
    week = game.press("w{left}")
    expect week.contains("Week 1: 3 of 21 stars")
      and week_rows(week)[..2] == [
        "Day 1: Monday, first errand Target 12 not played",
        "Day 2: Tuesday, early bus Target 22 ★★★ Best 22 1 hint",
      ]
    expect read_file(file) == spoiled
    expect has_all(game.press("{up}{up}\r"), ["Runner 1 of 2", "Visit 1: Amina at 10:00"])
    game.quit()
  })
}
