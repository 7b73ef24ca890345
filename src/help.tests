// The page that explains the game.
import ./testing/player { Player }

test "the help fits the screen, and holds the day still" {
  var player = Player.in_small_town()
  before = player.press("1\r")
  page = player.press("?")
  expect page.contains("A kiosk holds cash") and page.contains("as often as you like.")
  expect page.contains("Press b") and page.contains("w to see your week.")
  expect page.contains("Press r to start the day afresh.") and page.lines()[23].contains("q quit")
  expect not page.contains("…")
  _ = player.watch(2s)
  expect player.press(each("\r", "?", " ")) == before
}
