// Going from one day to another.
import ./testing/player { Player }
import ./testing/typing { escape, right }

test "each day keeps its plan and its best score" {
  var player = Player.in_small_town()
  first = player.press("1{right}{right}\r\r\r")
  second = player.press("n")
  expect second.contains("Day 2: Tuesday") and not second.contains("Best")
  expect player.press("p") == first
  expect player.press("p") == first
  expect player.press("n") == second
}

test "a day that's left while it plays is scored, and only that day" {
  var player = Player.in_small_town()
  expect not player.press("1{right}{right}\r").contains("Best")
  _ = player.press(each("", escape))
  expect not player.press("n").contains("Best")
  screen = player.press("p")
  expect screen.contains("★☆☆ Best 3") and screen.contains("Last run: 3 served")
}

test "there's no day after the last that can be numbered" {
  var player = Player.on_day(Int.max_value())
  _ = player.press("n")
  expect player.app.number == Int.max_value()
}
