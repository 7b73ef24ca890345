// The screen on which the player arranges visits.
import extra/term_ui as ui
import extra/tui { Key }
import ./board
import ./game { Game }
import ./plan { Edit }
import ./styles
import ./town { Visit, clock_time }
import ./widgets

const edit_keys: List<(Key, Edit)> = [
  (:char('1'), :add(0)),
  (:char('2'), :add(1)),
  (:char('3'), :add(2)),
  (:char('4'), :add(3)),
  (:left, :earlier),
  (:right, :later),
  (:up, :previous_kiosk),
  (:down, :next_kiosk),
  (:tab, :select_next),
  (:char('<'), :swap_back),
  (:char('>'), :swap_forward),
  (:char('x'), :remove),
  (:backspace, :remove),
  (:delete, :remove),
  (:char('c'), :clear),
]

pub fn show(edit game: Game) {
  proved require game.playback is none
  claim game.puzzle == old game.puzzle and game.keeps_scores_of(old game)

  setting = game.puzzle.town
  widgets.status_row(setting, game.plan.order, game.last_run, none)
  ui.canvas(height: :fixed(board.height(setting)), (edit frame) => {
    board.draw(edit frame, setting, game.last_run)
    board.draw_hints(edit frame, game.hints(), game.last_run)
    board.draw_order(
      edit frame,
      setting,
      game.plan.order,
      game.last_run,
      game.plan.selected_visit(),
    )
  })

  ui.separator()
  advice(game)
  ui.spacer()
  widgets.key_row([
    ("1-{setting.kiosks.size}", "add visit"),
    ("←→", "time"),
    ("↑↓", "kiosk"),
    ("Tab", "select"),
    ("<>", "reorder"),
    ("x", "remove"),
    ("c", "clear"),
  ])
  widgets.key_row([
    ("Enter", "play"),
    ("h", "hint"),
    ("b", "best"),
    ("r", "afresh"),
    ("n/p", "change day"),
    ("w", "week"),
    ("?", "help"),
    ("q", "quit"),
  ])

  // Each pass of the view has one key at most, and the proof of the claim above needs to see that.
  if ui.is_pressed(:char('r')) {
    game.start_afresh()
  } else if pressed_edit() is some(change) {
    game.edit_plan(change)
  } else if ui.is_pressed(:char('b')) {
    game.recall_best()
  } else if ui.is_pressed(:enter) {
    game.start_playback()
  } else if ui.is_pressed(:char('h')) {
    game.ask_for_hint()
  }
}

fn pressed_edit() -> Edit? {
  for (key, change) in edit_keys {
    if ui.is_pressed(key) { return change }
  }

  if ui.is_pressed(:tab, mods: :shift) { :select_previous } else { none }
}

fn advice(game: Game) {
  if game.plan.selected_visit() is some(visit) {
    ui.label(" Visit {game.plan.selected + 1}: {visit_text(game, visit)}", style: styles.runner)
  } else {
    ui.label(" Press a kiosk's number to send the runner there.", style: styles.runner)
  }

  ui.label(
    " + deposits cash, and needs credit.   - withdraws cash.   × was turned away.",
    style: styles.muted,
  )
  if game.refusal is some(reason) {
    ui.label(" {reason.message()}", style: styles.turned_away)
  } else if game.hints().last() is some(hint) {
    count = "{game.hints().size} of {game.puzzle.solution.size}"
    ui.label(
      " Hint {count}: the target's order visits {visit_text(game, hint)}.",
      style: styles.hint,
    )
  }
}

fn visit_text(game: Game, visit: Visit) -> Text {
  "{game.puzzle.town.kiosks[visit.kiosk].name} at {clock_time(visit.slot)}"
}
