// Arranging visits, and asking for hints.
import ./testing/player { Player }
import ./testing/samples { order_of }
import ./testing/typing { backspace, delete, down, left, right, shift_tab, up }
import ./town { Slot }

test "it starts with the target, and the day as it would go with no runner" {
  var player = Player.in_small_town()
  screen = player.press("")
  expect screen.contains("Day 1: Monday") and screen.contains("Target 4")
  expect screen.contains("9  ×  9") and screen.contains("1  ×  1")
}

test "the keys arrange visits" {
  var player = Player.in_small_town()
  expect player.press("1{right}{right}").contains("Visit 1: Amina at 09:30")
  expect player.press("2{right}{right}{left}").contains("Visit 2: Baraka at 11:30")
  expect player.press("<").contains("Visit 1: Baraka at 09:30")
  expect player.press(">\t").contains("Visit 1: Amina at 09:30")
  expect player.press(down).contains("Visit 1: Baraka at 09:30")
  expect player.press("x").contains("Runner 1 of 3")
  expect player.press("1c").contains("Runner 0 of 3")
}

// With two kiosks or two visits, as above, opposite keys would do the same thing.
test "each key makes its own edit" {
  cases: List<(Text, List<(Size, Slot)>, Size)> = [
    ("1", [(0, 1), (1, 3), (0, 5), (3, 8)], 2),
    ("2", [(0, 1), (1, 3), (1, 4), (3, 6)], 2),
    ("3", [(0, 1), (1, 3), (2, 5), (3, 6)], 2),
    ("4", [(0, 1), (1, 3), (3, 5), (3, 6)], 2),
    (right, [(0, 1), (1, 4), (3, 6)], 1),
    (right + left, [(0, 1), (1, 3), (3, 6)], 1),
    (up, [(0, 1), (0, 3), (3, 6)], 1),
    (down, [(0, 1), (2, 4), (3, 5)], 1),
    ("\t", [(0, 1), (1, 3), (3, 5)], 2),
    (shift_tab, [(0, 1), (1, 3), (3, 5)], 0),
    ("<", [(1, 1), (0, 3), (3, 6)], 0),
    (">", [(0, 1), (3, 4), (1, 6)], 2),
    ("x", [(0, 1), (3, 5)], 0),
    (backspace, [(0, 1), (3, 5)], 0),
    (delete, [(0, 1), (3, 5)], 0),
    ("c", [], 0),
  ]
  (key, visits, selected) = each(cases)

  // Friday has kiosks at the market, the bus stop, the farm and the farm.
  var player = Player.on_day(5)
  _ = player.press("124\t\t{key}")
  expect player.app.game.plan.order == order_of(visits)
  expect player.app.game.plan.selected == selected
}

test "a refusal is explained until the next edit" {
  var player = Player.in_small_town()
  expect player.press("1{left}").contains("can't get there any sooner")
  expect not player.press(right).contains("can't get there any sooner")
}

test "hints give away the target's order, a visit at a time" {
  var player = Player.in_small_town()
  expect player.press("h").contains("Hint 1 of 2: the target's order visits Amina at 10:00.")
  screen = player.press("hh")
  expect screen.contains("Hint 2 of 2: the target's order visits Baraka at 13:30.")
  expect screen.lines()[3].trim() == "?" and screen.lines()[6].trim() == "?"
}

test "a hint doesn't hide what the runner exchanged there in the last run" {
  var player = Player.in_small_town()
  player.type_in(order_of([(0, 4)]))
  expect player.press("\r\r\rx").lines()[3].trim() == "-4"
  expect player.press("h").lines()[3].trim() == "?-4"
}
