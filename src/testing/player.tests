// A player who has the view alone, with no terminal and no file.
import extra/term_ui as ui
import ../app { App }
import ../calendar { DayNumber }
import ../game { Game }
import ../progress { Record }
import ../town { Slot, Visit }
import ../view
import ./samples { order_of, small_puzzle }
import ./typing { play, right }

pub data Player { app: App, session: ui.Session }

pub fn Player.on_day(
  number: DayNumber,
  size: (Int, Int) = (80, 24),
  saved: Map<DayNumber, Record> = Map(),
) -> Player {
  Player { app: App.new(number, saved), session: ui.Session.new(size) }
}

// The small town takes the place of day 1, under that day's title. The other days are the real
// ones.
pub fn Player.in_small_town(size: (Int, Int) = (80, 24)) -> Player {
  var player = Player.on_day(1, size)
  player.app.game = Game.new(small_puzzle())
  player
}

// Returns the text on the screen after these keys.
pub fn Player.press(edit self, keys: Str) -> Text {
  @session.send_keys(keys)
  @session.render((edit provider) => with ui.View = edit provider { view.show(edit @app) }).text()
}

// Lets time pass, and returns every screen that was drawn.
pub fn Player.watch(edit self, time: Duration) -> List<Text> {
  var screens = List<Text>()
  for _ in 0..time.ms() / 50 {
    @session.advance(50ms)
    screens.push(@press(""))
  }

  screens
}

// Adds each visit, and moves it later until it's in its slot.
pub fn Player.type_in(edit self, order: [Visit]) {
  for visit in order {
    _ = @press("{visit.kiosk + 1}")
    soonest = @app.game.plan.selected_visit() else panic("it wasn't added")
    expect not @press(right.repeat(visit.slot - soonest.slot)).contains("…")
  }

  expect @app.game.plan.order == order
}

// Replaces the plan with these visits, plays it to closing, and goes back to planning.
pub fn Player.play(edit self, visits: [(Size, Slot)]) -> Text {
  _ = @press("c")
  @type_in(order_of(visits))
  @press(play)
}

// Presses one of the keys that work now, lets a little time pass, and returns the screen.
pub fn Player.press_one_of_the_keys(edit self, choice: Size) -> Text {
  events = @session.active_events()
  @session.send_event(events[choice % events.size])
  @session.advance(300ms)
  screen = @press("")
  if not @session.has_quit() { return screen }

  // A session that has quit ignores every key, which would leave the rest of a test doing nothing.
  @session = ui.Session.new((80, 24))
  @press("")
}
