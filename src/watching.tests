// The day playing out, and the keys that move it.
import ./testing/player { Player }
import ./testing/screens { gauge_under }
import ./testing/typing { amina, and_baraka_1500, escape, left, right }

test "the day plays out by itself, one customer at a time" {
  var player = Player.in_small_town()
  expect player.press("\r").contains("0 served  0 turned away")
  screens = player.watch(10s)
  expect screens.any(screen => screen.contains("Kiptoo deposits 4") and not screen.contains("×"))
  expect screens.any(screen => screen.contains("1 served  1 turned away"))
  expect screens[screens.size - 1].contains("2 served  2 turned away")
  expect player.session.next_timeout() is none
}

test "the day can be paused, and stepped through in both directions" {
  var player = Player.in_small_town()
  paused = player.press("1\r ")
  expect player.watch(2s).all(screen => screen == paused)
  expect paused.contains("market ─@─ bus stop")
  expect player.press("{right}{right}").contains("already even")
  expect player.press("{left}{left}") == paused
  _ = player.press(" ")
  expect player.watch(1s).any(screen => screen.contains("already even"))
}

test "Enter skips to closing, and then goes back to the plan with the results still shown" {
  var player = Player.in_small_town()
  expect player.press("1{right}{right}\r\r").contains("So far: 3 served  1 turned away")
  screen = player.press("\r")
  expect screen.contains("Last run: 3 served  1 turned away") and screen.contains("@-4")
}

test "the plan can't be changed while the day plays out" {
  var player = Player.in_small_town()
  expect player.press("1\r2x2").contains("Runner 1 of 3")
  _ = player.press(escape)
  expect player.press("2").contains("Runner 2 of 3")
}

test "the gauges follow the day to closing, and the plan has them as the kiosks open" {
  var player = Player.on_day(1)
  closing = player.press("{amina}{and_baraka_1500}\r\r")
  expect gauge_under(closing, "Amina") == "16 ████████ 0"
  expect gauge_under(closing, "Baraka") == "0 ░░░░░░░░ 16"

  plan = player.press("\r")
  expect gauge_under(plan, "Amina") == "10 █████░░░ 6"
  expect gauge_under(plan, "Baraka") == "6 ███░░░░░ 10"
}
