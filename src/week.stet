// The screen that lists a week's days, and how each has gone.
import extra/term_ui as ui
import extra/tui { Key, Run }
import ./app { App }
import ./calendar { DayNumber, Weekday, days_per_week, monday_of, weekday_of }
import ./game { Game }
import ./puzzle { max_stars }
import ./styles
import ./widgets

const title_width = Weekday.all.map(weekday => weekday.title.size).max() else 0
const arrows: List<Key> = [:up, :down, :left, :right]

pub fn heading(app: App, selected: DayNumber) -> Text {
  stars = days_around(selected).sum(number => shown_game(app, number).stars() else 0)
  "Week {selected.ceil_div(days_per_week)}: {stars} of {days_per_week * max_stars} stars"
}

pub fn show(edit app: App, selected: DayNumber) {
  claim if (old app).has_own_puzzles() { app.has_own_puzzles() }
  claim app.keeps_progress_of(old app)

  days = days_around(selected)
  name_width = "Day {days[days_per_week - 1]}: ".size + title_width
  ui.column(gap: 1, padding: (0, 1), () => {
    for number in days {
      name = "Day {number}: {weekday_of(number).title}".pad_end(name_width)
      day_row(name, shown_game(app, number), number == selected)
    }
  })

  ui.spacer()
  widgets.key_row([
    ("↑↓", "day"),
    ("←→", "week"),
    ("Enter", "open the day"),
    ("Esc", "back to plan"),
    ("q", "quit"),
  ])

  for arrow in arrows {
    if ui.is_pressed(arrow) and neighbor(selected, arrow) is some(next) { app.select_day(next) }
  }

  if ui.is_pressed(:enter) { app.leave_week(selected) }
  if widgets.is_escape_pressed() { app.leave_week(app.number) }
}

// Returns none at the ends of the week, and beyond the first or the last week.
fn neighbor(selected: DayNumber, arrow: Key) -> DayNumber? {
  step = match arrow {
    :up if weekday_of(selected) is not :monday => -1
    :down if weekday_of(selected) is not :sunday => 1
    :left => -days_per_week
    :right => days_per_week
    else => return none
  }

  DayNumber.of(try selected.checked_add(step))
}

fn days_around(selected: DayNumber) -> List<DayNumber> {
  List.filled_by(days_per_week, weekday => monday_of(selected) + weekday)
}

fn shown_game(app: App, number: DayNumber) -> read Game {
  app.game_on(number) else panic("selecting a day sets up all of its week")
}

fn day_row(name: Str, game: Game, is_selected: Bool) {
  score = if widgets.best_text(game) is some(best) {
    Run { text: best.pad_end("★★★ Best 99".char_count()), style: styles.award }
  } else {
    Run { text: "not played ", style: styles.muted }
  }

  aid = if game.is_unaided {
    Run { text: "  unaided", style: styles.award }
  } else if game.hints().is_empty() {
    Run { text: "" }
  } else {
    Run { text: "  {game.hints().size.with_noun("hint", "hints")}", style: styles.hint }
  }

  ui.styled_text(
    [
      Run { text: if is_selected { "> " } else { "  " }, style: styles.runner },
      Run { text: name, style: if is_selected { styles.selected } else { styles.strong } },
      Run { text: "  Target {game.puzzle.target}".pad_end("  Target 99  ".size) },
      score,
      aid,
    ],
    wraps: false,
  )
}
