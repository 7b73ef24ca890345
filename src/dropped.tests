// The file's lines that the game doesn't keep are listed on quitting.
import server/scenarios { read_file, write_file }
import ./testing/machine { file, file_open_on, on_machine, saved_lines, saved_text }
import ./testing/running { Exit, start }
import ./testing/typing { amina, and_baraka_1500, escape, play }

with scenarios

// What an order's line may have. The first four can be walked on day 1, and earn 0 to 3 stars.
table Typed     | visits: Str {
  no_visits     | ""
  amina         | " 1@10:00"
  nearly        | " 1@10:00 2@15:30"
  solution      | " 1@10:00 2@15:00"
  no_such_time  | " 1@10:00 2@15:15"
  no_such_kiosk | " 0@10:00"
  not_in_town   | " 9@10:00"
  too_soon      | " 1@10:00 2@10:00"
  too_many      | " 1@09:00 1@10:00 1@11:00 1@12:00 1@13:00 1@14:00 1@15:00"
}

data TypedDay { plan: Typed?, last: Typed?, best: Typed?, is_unaided: Bool }

fn TypedDay.lines(self) -> List<Text> {
  var lines = List<Text>()
  if @plan is some(order) and order is not :no_visits { lines.push("plan{order.visits}") }
  if @last is some(order) { lines.push("last{order.visits}") }
  if @best is some(order) { lines.push("best{order.visits}") }
  if @is_unaided { lines.push("unaided") }
  lines
}

test "a dropped line has the words that were typed, and a kept one may be spelled any way" {
  text = file_open_on(1) + "day 3\n  best\t01@8:15  2@15:00\r\nlast 01@8:30\nplan\nhints 99\n"
  reading = Reading.of(text)
  expect lines(reading, App.new(1, reading.progress.days))
    == [Line { day: 3, words: "best 01@8:15 2@15:00", entry: :impossible_order }]
}

test "quitting lists the lines that were dropped, and only once" {
  on_machine(() => {
    monday = "day 1\nlast 1@10:00 2@15:30\nbest 1@10:00 2@15:15\nunaided\n"
    tuesday = "day 2\nplan 1@10:00 2@10:00\nhints 1\n"
    write_file(file, file_open_on(1) + monday + tuesday)
    var first = start()
    expect first.screen().contains("★★☆ Best 11")
    for key in ["w", escape, "1"] { first.type_keys(key) }
    first.quit(each(Exit.all))
    expect first.parting_lines() == [
      "dropped from day 1: best 1@10:00 2@15:15",
      "dropped from day 1: unaided",
      "dropped from day 2: plan 1@10:00 2@10:00",
    ]
    expect first.process.stderr().lines().size == 3 and saved_text().ends_with("day 2\nhints 1\n")

    var second = start()
    second.quit()
    expect second.process.stderr() == ""
  })
}

test "a line that's dropped from a day that wasn't looked at is listed too" {
  on_machine(() => {
    write_file(file, file_open_on(1) + "day 9\nbest 1@10:15\n")
    var game = start()
    game.type_keys("1")
    game.quit()
    expect game.parting_lines() == ["dropped from day 9: best 1@10:15"]
  })
}

// Day 1 is opened, day 2 is opened or not, and day 10 never is.
test "whatever the file had, quitting lists just the orders and marks that it no longer has" (
  first: TypedDay,
  second: TypedDay,
  tenth: TypedDay,
  opens_second: Bool,
) {
  set_time_limit(120s)
  on_machine(() => {
    days = [(1, first), (2, second), (10, tenth)]
    var text = file_open_on(1)
    for (number, day) in days.reversed() { text.add("day {number}\n{day.lines().join("\n")}\n") }
    write_file(file, text)

    // The hint makes it save, and changes none of those lines.
    var game = start()
    game.type_keys(if opens_second { "nh" } else { "h" })
    game.quit()

    var expected = List<Text>()
    for (number, day) in days {
      for line in day.lines() {
        if not saved_lines(number).has(line) { expected.push("dropped from day {number}: {line}") }
      }
    }

    expect game.parting_lines() == expected
  })
}

test "what the player replaces isn't listed, and playing again doesn't hide what was dropped" {
  on_machine(() => {
    write_file(file, file_open_on(1) + "day 1\nplan 1@09:00\nlast 1@10:00\nbest 1@10:00\nunaided\n")
    var game = start()
    expect game.press("r{amina}{and_baraka_1500}{play}").contains("★★★ Best 12 unaided")
    game.quit()
    expect game.parting_lines() == ["dropped from day 1: unaided"]
  })
}

test "a dropped line is listed even if nothing was saved, or the last save fails" {
  on_machine(() => {
    text = file_open_on(1) + "day 1\nplan 9@09:00\n"
    write_file(file, text)
    var game = start()
    if each(false, true) {
      scenarios.set_disk_fault(:full)
      expect game.press("1").contains("Not saved")
      game.quit(save_fails: true)
    } else {
      game.quit()
    }

    expect game.parting_lines().last() == "dropped from day 1: plan 9@09:00"
    expect read_file(file) == text
  })
}

test "Esc and Ctrl-C together say why the last save failed, and then what was dropped" {
  on_machine(() => {
    write_file(file, file_open_on(1) + "day 1\nbest 1@10:15\n")
    var game = start()
    write_file(file, "")
    expect game.press("1").contains("Not saved")
    game.quit(:escape_ctrl_c, save_fails: true)
    expect saved_text() == ""
    expect game.process.stderr().lines() is [reason, listed]
      and reason.ends_with("the file was changed outside the game")
      and listed == "cash-runner: dropped from day 1: best 1@10:15"
  })
}
