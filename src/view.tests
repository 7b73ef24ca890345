// What holds on every screen: that the timeline is true, that it all fits, and "Not saved".
import random
import server/scenarios
import ./day { Event }
import ./story
import ./testing/machine { on_machine, saved_text }
import ./testing/player { Player }
import ./testing/running { start }
import ./testing/screens { selected_row }
import ./town { Slot, Town, Visit, slot_count }

// The board starts below the title bar and the status row.
fn board_cell(screen: Str, row: Size, slot: Slot) -> Text {
  chars = screen.lines()[2 + row].pad_end(80).char_list()
  var text = ""
  for char in chars[19 + 3 * slot..22 + 3 * slot] { text.push_char(char) }
  text.trim()
}

// Reads each kiosk's customers and cash off the board, on which these events have been shown.
fn check_board(screen: Str, setting: Town, events: [Event]) {
  for number, kiosk in setting.kiosks {
    expect screen.lines()[4 + 3 * number].starts_with(" {number + 1} {kiosk.name}")
    for slot, customer in kiosk.customers {
      expect board_cell(screen, 2 + 3 * number, slot) == match customer {
        some(:deposit(amount)) => "+{amount}"
        some(:withdraw(amount)) => "-{amount}"
        none => ""
      }
    }
  }

  for event in events {
    below = board_cell(screen, 3 + 3 * event.kiosk, event.slot)
    match event.outcome {
      :served(_) => expect below == "{event.till.cash}"
      :turned_away(_) => expect below == "×"
      :visited(_) =>
        expect board_cell(screen, 3 + 3 * setting.kiosks.size, event.slot) == "{event.bag.cash}"
    }
  }

  served = events.count(event => event.outcome is :served(_))
  lost = events.count(event => event.outcome is :turned_away(_))
  expect screen.lines()[1].ends_with(": {served} served  {lost} turned away")
  expect screen.lines()[2..6 + 3 * setting.kiosks.size].sum(line => line.count("×")) == lost
}

// Reads the runner's rows off the board: the route, and above each kiosk's customers, a mark for
// each visit or hint and the amount of each exchange among the events.
fn check_visits(screen: Str, setting: Town, events: [Event], order: [Visit], hints: [Visit]) {
  for Visit { kiosk, slot } in order {
    expect board_cell(screen, 2 + 3 * setting.kiosks.size, slot) == "@{kiosk + 1}"
  }

  var expected = Map<Visit, Text>()
  for visit in hints { expected[visit] = "?" }
  for visit in order { expected[visit] = "@" }
  for Event { kiosk, slot, outcome, .. } in events {
    if outcome is :visited(cash_in) {
      sign = if cash_in > 0 { "+" } else { "" }
      expected.get_or_insert(Visit { kiosk, slot }, "").add("{sign}{cash_in}")
    }
  }

  for kiosk in 0..setting.kiosks.size {
    for slot in 0..slot_count {
      expect board_cell(screen, 1 + 3 * kiosk, slot)
        == (expected.get(Visit { kiosk, slot }) else "")
    }
  }
}

test "on each day of the week, the clock brings every event to the screen once, in order" {
  var player = Player.on_day(each(1..=7))
  made = copy player.app.game.puzzle
  order = made.solution[..each(0, made.solution.size / 2, made.solution.size)]
  player.type_in(order)
  events = day.play(made.town, order)
  expected = events.map(event => " {story.line(made.town, event)}")

  var screen = player.press("\r"), told = List<Text>()
  while player.session.next_timeout() is some(wait) {
    player.session.advance(wait)
    screen = player.press("")
    if screen.lines().last_where(line => expected.has(line)) is some(latest)
        and told.last() != latest {
      told.push(latest)
    }

    check_board(screen, made.town, events[..told.size])
    check_visits(screen, made.town, events[..told.size], order, [])
  }

  expect told == expected and screen.contains("You served")
}

test "whatever is planned or hinted, the timeline has all of the last run" {
  var player = Player.on_day(each(1..=7))
  made = copy player.app.game.puzzle
  events = day.play(made.town, made.solution)
  player.type_in(made.solution)
  _ = player.press("\r\r\r")
  for key in ["h", "x"].flat_map(key => List.filled(made.solution.size, Text(key))) {
    screen = player.press(key)
    check_board(screen, made.town, events)
    check_visits(screen, made.town, events, player.app.game.plan.order, player.app.game.hints())
  }
}

test "the title bar and the week have room for the mark beside any day's number" {
  var player = Player.on_day(each(1, 10_004, 1_003_498_753_088, Int.max_value()))
  player.type_in(copy player.app.game.puzzle.solution)
  title = player.press("\r\r").lines()[0]
  expect title.contains("unaided") and not title.contains("…")
  expect selected_row(player.press("w")).ends_with("unaided")
}

test "no keys make an order that can't be walked, or a screen that doesn't fit" (
  choices: List<u8>,
) {
  set_time_limit(120s)
  var player = Player.in_small_town()
  _ = player.press("")
  for choice in choices {
    // Inventing the later days would take most of this test's time.
    if player.app.number > 2 { _ = player.press("p") }
    expect not player.press_one_of_the_keys(choice).contains("…")
    expect player.app.game.puzzle.town.allows(player.app.game.plan.order)
  }
}

// One long walk from each day, since inventing a puzzle for many short ones would be slow.
test "on no day of the week do random keys spoil the screen" {
  set_time_limit(120s)
  number = each(1..=7)
  var player = Player.on_day(number), rng = random.new(number), reached_closing = false
  _ = player.press("")
  for _ in 0..1000 {
    screen = player.press_one_of_the_keys(rng.below(1 << 20))
    expect not screen.contains("…") and screen.lines()[23].contains("q quit")

    game = player.app.game
    if player.app.screen is :day {
      events = game.last_run[..game.playback?.shown else game.last_run.size]
      hints = if game.playback is none { game.hints() } else { [] }
      check_board(screen, game.puzzle.town, events)
      check_visits(screen, game.puzzle.town, events, game.plan.order, hints)
      if game.playback is some(playback) and playback.is_over(game.last_run) {
        reached_closing = true
      }
    }

    // Stay on this day, so that its plan grows.
    if player.app.number != number {
      player.app.leave_week(number)
      _ = player.press("")
    }
  }

  expect reached_closing
}

test "every screen says so when progress isn't saved, and has room for the rest" {
  number = each(1, 1_003_498_753_088, Int.max_value())
  var player = Player.on_day(number)
  player.type_in(copy player.app.game.puzzle.solution)
  player.app.is_saved = false
  for key in ["", "\r", "\r", "?", "\r", "w", "\r"] {
    screen = player.press(key)
    expect screen.starts_with(" Not saved") and screen.contains("Day {number}")
    expect not screen.contains("…")
  }

  expect player.press("").contains("unaided")
  player.session.resize((40, 10))
  expect player.press("").starts_with(" Not saved")
}

test "a small window is told what's needed, and q still quits" {
  var player = Player.in_small_town(each((79, 24), (80, 23)))
  expect player.press("").contains("needs 80 columns and 24 rows")
  _ = player.press("q")
  expect player.session.has_quit()
}

test "a screen of any size can be drawn" (columns: u8, rows: u8) {
  var player = Player.in_small_town((Int(columns), Int(rows)))
  _ = player.press("")
}

test "keys do nothing in a small window, and a large one has the screen in its middle"
    with scenarios {
  on_machine(() => {
    var game = start()
    plan = game.press("\r1")
    saved = saved_text()
    expect game.resize(79, 24).contains("needs 80 columns")
    for key in ["x", "h", "n"] {
      game.type_keys(key)
      expect saved_text() == saved
    }

    moved = plan.lines().map(line => if line.is_empty() { "" } else { " ".repeat(10) + line })
    expect game.resize(100, 30).trim_end() == "\n\n\n" + moved.join("\n")
    game.quit()
  })
}
