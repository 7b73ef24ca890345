// Rules about saving a day and taking it up again. The game doesn't call these. They're here for
// their claims.
part of game

// A day that's resumed from its record is as the player left it.
pub fn left_and_resumed(game: Game) -> (Game, Game) {
  claim result.1.plan.order == game.plan.order and result.1.hints() == game.hints()
  claim result.1.last_order == game.last_order and result.1.last_run == game.last_run
  claim result.1.best == result.0.best and result.1.is_unaided == result.0.is_unaided
  claim result.1.was_hinted() == game.was_hinted()

  var left = copy game
  left.leave_playback()
  (left, Game.new(game.puzzle, game.record()))
}

// A day that's started afresh is still clean when it's resumed, and has all that was earned on it.
pub fn cleared_and_resumed(game: Game) -> Game {
  require game.playback is none
  claim result.is_clean()
  claim result.best == game.best and result.is_unaided == game.is_unaided
  claim if not game.hints().is_empty() { result.was_hinted() }

  var cleared = copy game
  cleared.start_afresh()
  left_and_resumed(cleared).1
}
