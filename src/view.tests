// A Session runs the view with no terminal.
import random
import ./day { Event }
import ./story
import ./testing/player { Player }
import ./testing/samples { order_of }
import ./testing/screens { selected_row }
import ./testing/typing { backspace, delete, down, escape, left, right, shift_tab, up }
import ./town { Slot, Town, Visit, slot_count }

test "it starts with the target, and the day as it would go with no runner" {
  var player = Player.in_small_town()
  screen = player.press("")
  expect screen.contains("Day 1: Monday") and screen.contains("Target 4")
  expect screen.contains("9  ×  9") and screen.contains("1  ×  1")
}

test "the keys arrange visits" {
  var player = Player.in_small_town()
  expect player.press("1{right}{right}").contains("Visit 1: Amina at 09:30")
  expect player.press("2{right}{right}{left}").contains("Visit 2: Baraka at 11:30")
  expect player.press("<").contains("Visit 1: Baraka at 09:30")
  expect player.press(">\t").contains("Visit 1: Amina at 09:30")
  expect player.press(down).contains("Visit 1: Baraka at 09:30")
  expect player.press("x").contains("Runner 1 of 3")
  expect player.press("1c").contains("Runner 0 of 3")
}

// With two kiosks or two visits, as above, opposite keys would do the same thing.
test "each key makes its own edit" {
  cases: List<(Text, List<(Size, Slot)>, Size)> = [
    ("1", [(0, 1), (1, 3), (0, 5), (3, 8)], 2),
    ("2", [(0, 1), (1, 3), (1, 4), (3, 6)], 2),
    ("3", [(0, 1), (1, 3), (2, 5), (3, 6)], 2),
    ("4", [(0, 1), (1, 3), (3, 5), (3, 6)], 2),
    (right, [(0, 1), (1, 4), (3, 6)], 1),
    (right + left, [(0, 1), (1, 3), (3, 6)], 1),
    (up, [(0, 1), (0, 3), (3, 6)], 1),
    (down, [(0, 1), (2, 4), (3, 5)], 1),
    ("\t", [(0, 1), (1, 3), (3, 5)], 2),
    (shift_tab, [(0, 1), (1, 3), (3, 5)], 0),
    ("<", [(1, 1), (0, 3), (3, 6)], 0),
    (">", [(0, 1), (3, 4), (1, 6)], 2),
    ("x", [(0, 1), (3, 5)], 0),
    (backspace, [(0, 1), (3, 5)], 0),
    (delete, [(0, 1), (3, 5)], 0),
    ("c", [], 0),
  ]
  (key, visits, selected) = each(cases)

  // Friday has kiosks at the market, the bus stop, the farm and the farm.
  var player = Player.on_day(5)
  _ = player.press("124\t\t{key}")
  expect player.app.game.plan.order == order_of(visits)
  expect player.app.game.plan.selected == selected
}

test "a refusal is explained until the next edit" {
  var player = Player.in_small_town()
  expect player.press("1{left}").contains("can't get there any sooner")
  expect not player.press(right).contains("can't get there any sooner")
}

test "the day plays out by itself, one customer at a time" {
  var player = Player.in_small_town()
  expect player.press("\r").contains("0 served  0 turned away")
  screens = player.watch(10s)
  expect screens.any(screen => screen.contains("Kiptoo deposits 4") and not screen.contains("×"))
  expect screens.any(screen => screen.contains("1 served  1 turned away"))
  expect screens[screens.size - 1].contains("2 served  2 turned away")
  expect player.session.next_timeout() is none
}

test "the day can be paused, and stepped through in both directions" {
  var player = Player.in_small_town()
  paused = player.press("1\r ")
  expect player.watch(2s).all(screen => screen == paused)
  expect paused.contains("market ─@─ bus stop")
  expect player.press("{right}{right}").contains("already even")
  expect player.press("{left}{left}") == paused
  _ = player.press(" ")
  expect player.watch(1s).any(screen => screen.contains("already even"))
}

test "Enter skips to closing, and then goes back to the plan with the results still shown" {
  var player = Player.in_small_town()
  expect player.press("1{right}{right}\r\r").contains("So far: 3 served  1 turned away")
  screen = player.press("\r")
  expect screen.contains("Last run: 3 served  1 turned away") and screen.contains("@-4")
}

test "the plan can't be changed while the day plays out" {
  var player = Player.in_small_town()
  expect player.press("1\r2x2").contains("Runner 1 of 3")
  _ = player.press(escape)
  expect player.press("2").contains("Runner 2 of 3")
}

test "the best score appears only at closing, and a worse one doesn't replace it" {
  var player = Player.in_small_town()
  expect not player.press("1{right}{right}\r").contains("Best")
  expect player.press("\r").contains("★☆☆ Best 3")
  screen = player.press("\rc\r\r")
  expect screen.contains("★☆☆ Best 3") and screen.contains("☆☆☆ You served 2")
}

test "the title bar has the stars that the best score earns" {
  cases: List<(List<(Size, Slot)>, Text)> = [
    ([], "☆☆☆ Best 7"),
    ([(0, 4)], "★☆☆ Best 9"),
    ([(0, 4), (1, 15)], "★★☆ Best 11"),
    ([(0, 4), (1, 14)], "★★★ Best 12"),
  ]
  (visits, award) = each(cases)
  var player = Player.on_day(1)
  player.type_in(order_of(visits))
  expect player.press("\r\r").lines()[0].contains(award)
}

test "b brings back the best order, which on a tie is the earlier one" {
  var player = Player.on_day(1)
  _ = player.play([(0, 4)])
  _ = player.play([(0, 4), (1, 14)])
  _ = player.play([(0, 4), (1, 13)])
  expect player.play([]).contains("b best")
  screen = player.press("xb")
  expect player.app.game.plan.order == order_of([(0, 4), (1, 14)])
  expect screen.contains("Visit 2: Baraka at 15:00") and screen.contains("Last run: 7 served")
  expect not screen.contains("no visits yet")
}

test "b is refused until there's a score, even one for no visits" {
  var player = Player.on_day(1)
  screen = player.press("1b")
  expect screen.contains("no best order yet") and screen.contains("Visit 1: Amina at 08:30")
  _ = player.play([])
  expect player.press("1b").contains("Runner 0 of 2")
}

test "a target that's reached before any hint is marked unaided, and stays so" {
  var player = Player.on_day(1)
  expect not player.play([(0, 4), (1, 15)]).contains("unaided")
  expect player.play([(0, 4), (1, 14)]).contains("★★★ Best 12 unaided")
  expect player.press("hc\r\r").contains("★★★ Best 12 unaided")
  expect not player.press("n").contains("unaided")
}

test "a target that's first reached after a hint isn't marked" {
  var player = Player.on_day(1)
  _ = player.play([(0, 4), (1, 15)])
  _ = player.press("h")
  screen = player.play([(0, 4), (1, 14)])
  expect screen.contains("★★★ Best 12") and not screen.contains("unaided")
}

test "the title bar and the week have room for the mark beside any day's number" {
  var player = Player.on_day(each(1, 10_004, 1_003_498_753_088, Int.max_value()))
  player.type_in(copy player.app.game.puzzle.solution)
  title = player.press("\r\r").lines()[0]
  expect title.contains("unaided") and not title.contains("…")
  expect selected_row(player.press("w")).ends_with("unaided")
}

test "each day keeps its plan and its best score" {
  var player = Player.in_small_town()
  first = player.press("1{right}{right}\r\r\r")
  second = player.press("n")
  expect second.contains("Day 2: Tuesday") and not second.contains("Best")
  expect player.press("p") == first
  expect player.press("p") == first
  expect player.press("n") == second
}

test "a day that's left while it plays is scored, and only that day" {
  var player = Player.in_small_town()
  expect not player.press("1{right}{right}\r").contains("Best")
  _ = player.press(each("", escape))
  expect not player.press("n").contains("Best")
  screen = player.press("p")
  expect screen.contains("★☆☆ Best 3") and screen.contains("Last run: 3 served")
}

test "a plan that was never played, or a hint, earns nothing" {
  var player = Player.in_small_town()
  _ = player.press("hh")
  player.type_in(order_of([(0, 4), (1, 11)]))
  screen = player.press("np")
  expect screen.contains("Hint 2 of 2") and screen.contains("Last run: 2 served")
  expect not screen.contains("Best") and not screen.contains("★")
  expect player.press("\r\r").contains("★★★ Best 4")
}

test "there's no day after the last that can be numbered" {
  var player = Player.on_day(Int.max_value())
  _ = player.press("n")
  expect player.app.number == Int.max_value()
}

test "the help fits the screen, and holds the day still" {
  var player = Player.in_small_town()
  before = player.press("1\r")
  page = player.press("?")
  expect page.contains("A kiosk holds cash") and page.contains("as often as you like.")
  expect page.contains("Press b") and page.contains("w to see your week.")
  expect page.contains("Press r to start the day afresh.") and page.lines()[23].contains("q quit")
  expect not page.contains("…")
  _ = player.watch(2s)
  expect player.press(each("\r", "?", " ")) == before
}

test "hints give away the target's order, a visit at a time" {
  var player = Player.in_small_town()
  expect player.press("h").contains("Hint 1 of 2: the target's order visits Amina at 10:00.")
  screen = player.press("hh")
  expect screen.contains("Hint 2 of 2: the target's order visits Baraka at 13:30.")
  expect screen.lines()[3].trim() == "?" and screen.lines()[6].trim() == "?"
}

test "a hint doesn't hide what the runner exchanged there in the last run" {
  var player = Player.in_small_town()
  player.type_in(order_of([(0, 4)]))
  expect player.press("\r\r\rx").lines()[3].trim() == "-4"
  expect player.press("h").lines()[3].trim() == "?-4"
}

fn follow_hints(number: calendar.DayNumber) {
  var player = Player.on_day(number)
  _ = player.press("hhhhhh")
  player.type_in(copy player.app.game.hints())
  screen = player.press("\r\r")
  expect screen.contains("★★★ Best {player.app.game.puzzle.target}") and not screen.contains("…")
  expect screen.contains("Day {number}: {calendar.weekday_of(number).title}")
}

test "typing in the hints earns three stars on every day of the first four weeks" {
  set_time_limit(120s)
  follow_hints(each(1..=28))
}

test "the title bar has room for a day with a long number" {
  follow_hints(each(1_003_498_753_088, Int.max_value()))
}

test "typing in the hints earns three stars on any day" (number: calendar.DayNumber) {
  set_time_limit(120s)
  follow_hints(number)
}

test "no keys make an order that can't be walked, or a screen that doesn't fit" (
  choices: List<u8>,
) {
  set_time_limit(120s)
  var player = Player.in_small_town()
  _ = player.press("")
  for choice in choices {
    // Inventing the later days would take most of this test's time.
    if player.app.number > 2 { _ = player.press("p") }
    expect not player.press_one_of_the_keys(choice).contains("…")
    expect player.app.game.puzzle.town.allows(player.app.game.plan.order)
  }
}

// The board starts below the title bar and the status row.
fn board_cell(screen: Str, row: Size, slot: Slot) -> Text {
  chars = screen.lines()[2 + row].pad_end(80).char_list()
  var text = ""
  for char in chars[19 + 3 * slot..22 + 3 * slot] { text.push_char(char) }
  text.trim()
}

// Reads each kiosk's customers and cash off the board, on which these events have been shown.
fn check_board(screen: Str, setting: Town, events: [Event]) {
  for number, kiosk in setting.kiosks {
    expect screen.lines()[4 + 3 * number].starts_with(" {number + 1} {kiosk.name}")
    for slot, customer in kiosk.customers {
      expect board_cell(screen, 2 + 3 * number, slot) == match customer {
        some(:deposit(amount)) => "+{amount}"
        some(:withdraw(amount)) => "-{amount}"
        none => ""
      }
    }
  }

  for event in events {
    below = board_cell(screen, 3 + 3 * event.kiosk, event.slot)
    match event.outcome {
      :served(_) => expect below == "{event.till.cash}"
      :turned_away(_) => expect below == "×"
      :visited(_) =>
        expect board_cell(screen, 3 + 3 * setting.kiosks.size, event.slot) == "{event.bag.cash}"
    }
  }

  served = events.count(event => event.outcome is :served(_))
  lost = events.count(event => event.outcome is :turned_away(_))
  expect screen.lines()[1].ends_with(": {served} served  {lost} turned away")
  expect screen.lines()[2..6 + 3 * setting.kiosks.size].sum(line => line.count("×")) == lost
}

// Reads the runner's rows off the board: the route, and above each kiosk's customers, a mark for
// each visit or hint and the amount of each exchange among the events.
fn check_visits(screen: Str, setting: Town, events: [Event], order: [Visit], hints: [Visit]) {
  for Visit { kiosk, slot } in order {
    expect board_cell(screen, 2 + 3 * setting.kiosks.size, slot) == "@{kiosk + 1}"
  }

  var expected = Map<Visit, Text>()
  for visit in hints { expected[visit] = "?" }
  for visit in order { expected[visit] = "@" }
  for Event { kiosk, slot, outcome, .. } in events {
    if outcome is :visited(cash_in) {
      sign = if cash_in > 0 { "+" } else { "" }
      expected.get_or_insert(Visit { kiosk, slot }, "").add("{sign}{cash_in}")
    }
  }

  for kiosk in 0..setting.kiosks.size {
    for slot in 0..slot_count {
      expect board_cell(screen, 1 + 3 * kiosk, slot)
        == (expected.get(Visit { kiosk, slot }) else "")
    }
  }
}

test "on each day of the week, the clock brings every event to the screen once, in order" {
  var player = Player.on_day(each(1..=7))
  made = copy player.app.game.puzzle
  order = made.solution[..each(0, made.solution.size / 2, made.solution.size)]
  player.type_in(order)
  events = day.play(made.town, order)
  expected = events.map(event => " {story.line(made.town, event)}")

  var screen = player.press("\r"), told = List<Text>()
  while player.session.next_timeout() is some(wait) {
    player.session.advance(wait)
    screen = player.press("")
    if screen.lines().last_where(line => expected.has(line)) is some(latest)
        and told.last() != latest {
      told.push(latest)
    }

    check_board(screen, made.town, events[..told.size])
    check_visits(screen, made.town, events[..told.size], order, [])
  }

  expect told == expected and screen.contains("You served")
}

test "whatever is planned or hinted, the timeline has all of the last run" {
  var player = Player.on_day(each(1..=7))
  made = copy player.app.game.puzzle
  events = day.play(made.town, made.solution)
  player.type_in(made.solution)
  _ = player.press("\r\r\r")
  for key in ["h", "x"].flat_map(key => List.filled(made.solution.size, Text(key))) {
    screen = player.press(key)
    check_board(screen, made.town, events)
    check_visits(screen, made.town, events, player.app.game.plan.order, player.app.game.hints())
  }
}

test "after any keys, resuming shows what leaving the playback would" {
  set_time_limit(120s)
  var player = Player.on_day(1), rng = random.new(each(1..=4))
  _ = player.press("")
  for _ in 0..10 {
    for _ in 0..25 { _ = player.press_one_of_the_keys(rng.below(1 << 20)) }
    var resumed = Player.on_day(1, saved: player.app.progress().days)
    player.app.is_reading_help = false
    player.app.leave_week(1)
    player.app.game.leave_playback()
    expect resumed.app.progress() == player.app.progress()

    // The selection isn't kept, so this stops at the end of the board.
    expect resumed.press("").lines()[..12] == player.press("").lines()[..12]
  }
}

// One long walk from each day, since inventing a puzzle for many short ones would be slow.
test "on no day of the week do random keys spoil the screen" {
  set_time_limit(120s)
  number = each(1..=7)
  var player = Player.on_day(number), rng = random.new(number), reached_closing = false
  _ = player.press("")
  for _ in 0..1000 {
    screen = player.press_one_of_the_keys(rng.below(1 << 20))
    expect not screen.contains("…") and screen.lines()[23].contains("q quit")

    game = player.app.game
    if not player.app.is_reading_help and player.app.selected_day is none {
      events = game.last_run[..game.playback?.shown else game.last_run.size]
      hints = if game.playback is none { game.hints() } else { [] }
      check_board(screen, game.puzzle.town, events)
      check_visits(screen, game.puzzle.town, events, game.plan.order, hints)
      if game.playback is some(playback) and playback.is_over(game.last_run) {
        reached_closing = true
      }
    }

    // Stay on this day, so that its plan grows.
    if player.app.number != number {
      player.app.leave_week(number)
      _ = player.press("")
    }
  }

  expect reached_closing
}

test "every screen says so when progress isn't saved, and has room for the rest" {
  number = each(1, 1_003_498_753_088, Int.max_value())
  var player = Player.on_day(number)
  player.type_in(copy player.app.game.puzzle.solution)
  player.app.is_saved = false
  for key in ["", "\r", "\r", "?", "\r", "w", "\r"] {
    screen = player.press(key)
    expect screen.starts_with(" Not saved") and screen.contains("Day {number}")
    expect not screen.contains("…")
  }

  expect player.press("").contains("unaided")
  player.session.resize((40, 10))
  expect player.press("").starts_with(" Not saved")
}

test "a small window is told what's needed, and q still quits" {
  var player = Player.in_small_town(each((79, 24), (80, 23)))
  expect player.press("").contains("needs 80 columns and 24 rows")
  _ = player.press("q")
  expect player.session.has_quit()
}

test "a screen of any size can be drawn" (columns: u8, rows: u8) {
  var player = Player.in_small_town((Int(columns), Int(rows)))
  _ = player.press("")
}
