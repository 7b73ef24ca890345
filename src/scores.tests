// A day's best score, its stars, its best order and the unaided mark.
import ./calendar
import ./testing/player { Player }
import ./testing/samples { order_of }
import ./testing/typing { right }
import ./town { Slot }

fn follow_hints(number: calendar.DayNumber) {
  var player = Player.on_day(number)
  _ = player.press("hhhhhh")
  player.type_in(copy player.app.game.hints())
  screen = player.press("\r\r")
  expect screen.contains("★★★ Best {player.app.game.puzzle.target}") and not screen.contains("…")
  expect screen.contains("Day {number}: {calendar.weekday_of(number).title}")
}

test "the best score appears only at closing, and a worse one doesn't replace it" {
  var player = Player.in_small_town()
  expect not player.press("1{right}{right}\r").contains("Best")
  expect player.press("\r").contains("★☆☆ Best 3")
  screen = player.press("\rc\r\r")
  expect screen.contains("★☆☆ Best 3") and screen.contains("☆☆☆ You served 2")
}

test "the title bar has the stars that the best score earns" {
  cases: List<(List<(Size, Slot)>, Text)> = [
    ([], "☆☆☆ Best 7"),
    ([(0, 4)], "★☆☆ Best 9"),
    ([(0, 4), (1, 15)], "★★☆ Best 11"),
    ([(0, 4), (1, 14)], "★★★ Best 12"),
  ]
  (visits, award) = each(cases)
  var player = Player.on_day(1)
  player.type_in(order_of(visits))
  expect player.press("\r\r").lines()[0].contains(award)
}

test "b brings back the best order, which on a tie is the earlier one" {
  var player = Player.on_day(1)
  _ = player.play([(0, 4)])
  _ = player.play([(0, 4), (1, 14)])
  _ = player.play([(0, 4), (1, 13)])
  expect player.play([]).contains("b best")
  screen = player.press("xb")
  expect player.app.game.plan.order == order_of([(0, 4), (1, 14)])
  expect screen.contains("Visit 2: Baraka at 15:00") and screen.contains("Last run: 7 served")
  expect not screen.contains("no visits yet")
}

test "b is refused until there's a score, even one for no visits" {
  var player = Player.on_day(1)
  screen = player.press("1b")
  expect screen.contains("no best order yet") and screen.contains("Visit 1: Amina at 08:30")
  _ = player.play([])
  expect player.press("1b").contains("Runner 0 of 2")
}

test "a target that's reached before any hint is marked unaided, and stays so" {
  var player = Player.on_day(1)
  expect not player.play([(0, 4), (1, 15)]).contains("unaided")
  expect player.play([(0, 4), (1, 14)]).contains("★★★ Best 12 unaided")
  expect player.press("hc\r\r").contains("★★★ Best 12 unaided")
  expect not player.press("n").contains("unaided")
}

test "a target that's first reached after a hint isn't marked" {
  var player = Player.on_day(1)
  _ = player.play([(0, 4), (1, 15)])
  _ = player.press("h")
  screen = player.play([(0, 4), (1, 14)])
  expect screen.contains("★★★ Best 12") and not screen.contains("unaided")
}

test "a plan that was never played, or a hint, earns nothing" {
  var player = Player.in_small_town()
  _ = player.press("hh")
  player.type_in(order_of([(0, 4), (1, 11)]))
  screen = player.press("np")
  expect screen.contains("Hint 2 of 2") and screen.contains("Last run: 2 served")
  expect not screen.contains("Best") and not screen.contains("★")
  expect player.press("\r\r").contains("★★★ Best 4")
}

test "typing in the hints earns three stars on every day of the first four weeks" {
  set_time_limit(120s)
  follow_hints(each(1..=28))
}

test "the title bar has room for a day with a long number" {
  follow_hints(each(1_003_498_753_088, Int.max_value()))
}

test "typing in the hints earns three stars on any day" (number: calendar.DayNumber) {
  set_time_limit(120s)
  follow_hints(number)
}
