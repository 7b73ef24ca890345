// What the screen shows, and what each key does.
import extra/term_ui as ui
import extra/tui { Key, Run }
import ./app { App }
import ./board
import ./calendar
import ./help
import ./planning
import ./styles
import ./watching
import ./week
import ./widgets

const screen_rows = 24
const game_name = " The Cash Runner  "
const scores_width = " ★★★ Best 99  Target 99 ".char_count()
const closing_keys: List<Key> = [:enter, :escape, :char(' '), :char('?')]

// This runs again after every key or timer, so the state changes only inside a handler.
pub fn show(edit app: App) {
  claim if (old app).has_own_puzzles() { app.has_own_puzzles() }
  claim app.keeps_scores_of(old app)

  ui.with_size((columns, rows) => {
    if columns < board.width or rows < screen_rows {
      return ui.text(
        "The Cash Runner needs {board.width} columns and {screen_rows} rows. Enlarge the window, or press q to quit."
      )
    }

    margins = ((columns - board.width) / 2, (rows - screen_rows) / 2)
    ui.column(height: :fill, padding: margins, () => game_screen(edit app))
  })

  if ui.is_pressed(:char('q')) { ui.quit() }
}

fn game_screen(edit app: App) {
  claim if (old app).has_own_puzzles() { app.has_own_puzzles() }
  claim app.keeps_scores_of(old app)

  if app.selected_day is some(selected) {
    ui.styled_text([
      Run { text: game_name, style: styles.runner },
      Run { text: week.heading(app, selected) },
    ])
    return week.show(edit app, selected)
  }

  title_bar(app)
  if app.is_reading_help {
    help.show()
    for key in closing_keys {
      if ui.is_pressed(key) { app.is_reading_help = false }
    }

    return
  }

  match app.game.playback {
    some(playback) => watching.show(edit app.game, playback)
    none => planning.show(edit app.game)
  }

  if ui.is_pressed(:char('n')) { app.next_day() }
  if ui.is_pressed(:char('p')) { app.previous_day() }
  if ui.is_pressed(:char('w')) { app.select_day(app.number) }
  if ui.is_pressed(:char('?')) { app.is_reading_help = true }
}

fn title_bar(app: App) {
  day_title = "Day {app.number}: {calendar.weekday_of(app.number).title}"
  mark = if app.game.is_unaided { "unaided " } else { "" }

  // The game's name gives way to a day with a very long number.
  is_crowded = game_name.size + day_title.size > board.width - scores_width - mark.size
  ui.row(() => {
    ui.styled_text(
      runs: [
        Run { text: if is_crowded { " " } else { game_name }, style: styles.runner },
        Run { text: day_title },
      ],
      wraps: false,
      width: :fill,
    )
    if widgets.best_text(app.game) is some(best) { ui.label(" {best} {mark}", style: styles.award) }

    ui.label(" Target {app.game.puzzle.target} ", style: styles.strong)
  })
}
