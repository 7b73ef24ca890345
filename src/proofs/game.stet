// A rule about saving a day and taking it up again. The game doesn't call this. It's here for its
// claims.
part of game

// A day that's resumed from its record is as the player left it.
pub fn left_and_resumed(game: Game) -> (Game, Game) {
  claim result.1.plan.order == game.plan.order and result.1.hints() == game.hints()
  claim result.1.last_order == game.last_order and result.1.last_run == game.last_run
  claim result.1.best == result.0.best and result.1.is_unaided == result.0.is_unaided
  claim result.1.was_hinted() == game.was_hinted()

  var left = copy game
  left.leave_playback()
  (left, Game.new(game.puzzle, game.record()))
}
