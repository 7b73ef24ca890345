// The screen on which the day plays out.
import extra/term_ui as ui
import ./board
import ./day { Event, is_in_order }
import ./game { Game }
import ./playback { Playback }
import ./story
import ./styles
import ./widgets

pub fn show(edit game: Game, playback: Playback) {
  proved require game.playback == playback
  claim game.puzzle == old game.puzzle and game.keeps_progress_of(old game)

  setting = game.puzzle.town
  events = game.last_run[..playback.shown]
  is_over = playback.is_over(game.last_run)
  widgets.status_row(setting, game.plan.order, events, playback.now)
  ui.canvas(height: :fixed(board.height(setting)), (edit frame) => {
    board.draw(edit frame, setting, events, playback.now)
    board.draw_order(edit frame, setting, game.plan.order, events, none)
  })

  ui.separator()
  ui.with_size((_, rows) => {
    for event in events.last_items(rows) { story_line(game, event) }
  })

  if is_over {
    verdict(game)
    widgets.key_row([
      ("Enter", "change the plan"),
      ("←→", "review"),
      ("n", "next day"),
      ("w", "week"),
      ("q", "quit"),
    ])
  } else {
    widgets.key_row([
      ("Space", if playback.is_paused { "resume" } else { "pause" }),
      ("←→", "step"),
      ("Enter", "skip to closing"),
      ("Esc", "back to plan"),
      ("w", "week"),
      ("q", "quit"),
    ])
  }

  match after_input(playback, game.last_run) {
    some(next) => if next != playback { game.move_playback(next) }
    none => game.leave_playback()
  }
}

// Returns none if the player goes back to planning.
fn after_input(playback: Playback, events: [Event]) -> Playback? {
  proved require is_in_order(events), playback.fits(events)
  claim if result is some(moved) { moved.fits(events) }

  var next = playback
  is_over = playback.is_over(events)
  if widgets.is_escape_pressed() { return none }
  if ui.is_pressed(:enter) {
    return if is_over { none } else { Playback.at_end(events) }
  }

  if ui.is_pressed(:char(' ')) { next.is_paused = not next.is_paused }
  if ui.is_pressed(:left) {
    next.is_paused = true
    next.back(events)
  }

  if ui.is_pressed(:right) {
    next.is_paused = true
    next.forward(events)
  }

  // Each step has a timer of its own, since they don't all take as long.
  step = "step {next.shown} {next.now}"
  if not is_over and not next.is_paused and ui.after(step, next.delay(events)) {
    next.forward(events)
  }

  next
}

fn story_line(game: Game, event: Event) {
  ui.label(" {story.line(game.puzzle.town, event)}", style: styles.of_outcome(event.outcome))
}

fn verdict(game: Game) {
  stars = widgets.stars_text(game.puzzle.stars(game.score()))
  remark = story.verdict(game.puzzle, game.last_run)
  ui.label(" {stars} {remark}", style: styles.award)
}
