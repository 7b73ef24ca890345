// Pieces that several screens use.
import extra/term_ui as ui
import extra/tui { Frame, Run }
import ./day { Event, served_count, turned_away_count }
import ./game { Game }
import ./puzzle { max_stars }
import ./route { Activity }
import ./styles
import ./town { Place, Slot, Town, Visit, clock_time, starting_place }

// A terminal sends Alt with a key just as it sends Esc and that key together. So every screen takes
// either for Esc alone, by asking this in place of `ui.is_pressed(:escape)`.
pub fn is_escape_pressed() -> Bool {
  var has_alt = false
  ui.on_event(event => {
    has_alt = event is :key(_, mods) and mods.has_alt
    has_alt
  })

  ui.is_pressed(:escape) or has_alt
}

// A row that lists keys, each with what it does.
pub fn key_row(keys: [(Str, Str)]) {
  ui.styled_text(
    keys.flat_map(((key, action)) => [
      Run { text: " {key}", style: styles.strong },
      Run { text: " {action} ", style: styles.muted },
    ]),
    wraps: false,
  )
}

pub fn stars_text(stars: Size) -> Text { "★".repeat(stars) + "☆".repeat(max_stars - stars) }

// Such as "★★☆ Best 11", or none if the day has no score yet.
pub fn best_text(game: Game) -> Text? {
  "{stars_text(try game.stars())} Best {try game.best?.score}"
}

// A row with the time, the runner on the road, and the customers so far. With no `now`, the runner
// has yet to set out.
pub fn status_row(town: Town, order: [Visit], events: [Event], now: Slot?) {
  ui.canvas(height: :fixed(1), (edit frame) => {
    if now is some(slot) {
      frame.put(1, 0, "{clock_time(slot)}  ", styles.strong)
      append_road(edit frame, town, route.activity(town, order, slot))
    } else {
      frame.put(1, 0, "Plan   ", styles.strong)
      append_road(edit frame, town, :waiting(starting_place))
    }

    frame.append(if now is none { "   Last run: " } else { "     So far: " }, styles.muted)
    frame.append("{served_count(events)} served", styles.served)
    lost = turned_away_count(events)
    frame.append("  {lost} turned away", if lost > 0 { styles.turned_away } else { styles.muted })
  })
}

fn append_road(edit frame: Frame, town: Town, activity: Activity) {
  for stretch, place in Place.all {
    is_here = match activity {
      :waiting(at) => at == place
      :visiting(kiosk) => town.kiosks[kiosk].place == place
      :walking(_) => false
    }

    append_spot(edit frame, is_here, "@{place.title}", " {place.title}")
    if stretch + 1 < Place.all.size {
      append_spot(edit frame, activity == :walking(stretch), " ─@─", " ───")
    }
  }
}

fn append_spot(edit frame: Frame, has_runner: Bool, occupied: Str, empty: Str) {
  if has_runner { frame.append(occupied, styles.runner) } else { frame.append(empty, styles.muted) }
}
