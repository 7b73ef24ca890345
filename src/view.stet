// Chooses the screen, and has the title bar and the keys that several screens share.
import extra/term_ui as ui
import extra/tui { Run }
import ./app { App }
import ./board
import ./calendar
import ./help
import ./planning
import ./styles
import ./watching
import ./week
import ./widgets

const screen_rows = 24
const game_name = " The Cash Runner  "
const not_saved = Run { text: " Not saved  ", style: styles.turned_away }
const scores_width = " ★★★ Best 99  Target 99 ".char_count()

// This runs again after every key or timer, so the state changes only inside a handler.
pub fn show(edit app: App) {
  claim if (old app).has_own_puzzles() { app.has_own_puzzles() }
  claim app.keeps_scores_of(old app)

  ui.with_size((columns, rows) => {
    if columns < board.width or rows < screen_rows {
      if not app.is_saved { ui.styled_text([not_saved]) }
      return ui.text(
        "The Cash Runner needs {board.width} columns and {screen_rows} rows. Enlarge the window, or press q to quit."
      )
    }

    margins = ((columns - board.width) / 2, (rows - screen_rows) / 2)
    ui.column(height: :fill, padding: margins, () => game_screen(edit app))
  })

  if ui.is_pressed(:char('q')) { ui.quit() }
}

fn game_screen(edit app: App) {
  claim if (old app).has_own_puzzles() { app.has_own_puzzles() }
  claim app.keeps_scores_of(old app)

  match app.screen {
    :day => {
      title_bar(app)
      match app.game.playback {
        some(playback) => watching.show(edit app.game, playback)
        none => planning.show(edit app.game)
      }

      navigate(edit app)
    }
    :help => {
      title_bar(app)
      help.show(edit app)
    }
    :week(selected) => {
      ui.styled_text([banner(app), Run { text: week.heading(app, selected) }])
      week.show(edit app, selected)
    }
  }
}

// These keys work both while planning and during a playback.
fn navigate(edit app: App) {
  claim if (old app).has_own_puzzles() { app.has_own_puzzles() }
  claim app.keeps_progress_of(old app)

  if ui.is_pressed(:char('n')) {
    app.next_day()
  } else if ui.is_pressed(:char('p')) {
    app.previous_day()
  } else if ui.is_pressed(:char('w')) {
    app.select_day(app.number)
  } else if ui.is_pressed(:char('?')) {
    app.open_help()
  }
}

// Every screen begins with the game's name, or with a warning in its place.
fn banner(app: App) -> Run {
  if app.is_saved { Run { text: game_name, style: styles.runner } } else { not_saved }
}

fn title_bar(app: App) {
  mark = if app.game.is_unaided { "unaided " } else { "" }
  room = board.width - scores_width - mark.size
  var lead = banner(app), day_title = "Day {app.number}: {calendar.weekday_of(app.number).title}"

  // The game's name gives way to a day with a very long number, but the warning doesn't.
  if lead.text.size + day_title.size > room {
    if app.is_saved { lead.text = " " } else { day_title = "Day {app.number}" }
  }

  ui.row(() => {
    ui.styled_text(runs: [lead, Run { text: day_title }], wraps: false, width: :fill)
    if widgets.best_text(app.game) is some(best) { ui.label(" {best} {mark}", style: styles.award) }

    ui.label(" Target {app.game.puzzle.target} ", style: styles.strong)
  })
}
