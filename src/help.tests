// The page that explains the game.
import ./testing/player { Player }
import ./testing/screens { help_text }
import ./testing/typing { amina, escape }

test "the help fits the screen, and holds the day still" {
  var player = Player.in_small_town()
  before = player.press("1\r")
  page = player.press("?")
  expect page.contains("A kiosk holds cash") and page.contains("as often as you like.")
  expect page.contains("Press b") and page.contains("w to see your week.")
  expect page.contains("Press r to start the day afresh.") and page.lines()[23].contains("q quit")
  expect not page.contains("…")
  _ = player.watch(2s)
  expect player.press(each("\r", "?", " ")) == before
}

test "a paused playback outlasts p on day 1, and the help, where n, w and h do nothing" {
  var player = Player.on_day(1)
  paused = player.press("{amina}\r ")
  expect paused.contains("Space resume") and player.press("p") == paused
  page = player.press("?")
  expect page.contains(help_text)
  for key in ["n", "w", "h"] { expect player.press(key) == page }
  expect player.press(escape) == paused and player.app.game.hints().is_empty()
}
