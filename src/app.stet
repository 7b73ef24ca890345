// Which day is being played, and the progress on the others.
import ./calendar { DayNumber }
import ./game { Game }

pub type App {
  pub readonly number: DayNumber,
  pub game: Game,
  pub is_reading_help: Bool = true,
  other_days: Map<DayNumber, Game> = Map(),
}

pub fn App.new(number: DayNumber) -> App { App { number, game: new_game(number) } }

fn new_game(number: DayNumber) -> Game { Game.new(calendar.puzzle_for(number)) }

pub fn App.next_day(edit self) {
  if @number.checked_add(1) is some(next) { @go_to(next) }
}

pub fn App.previous_day(edit self) {
  if @number > 1 { @go_to(@number - 1) }
}

fn App.go_to(edit self, number: DayNumber) {
  if @game.playback is not none { @game.set_playback(none) }
  opened = @other_days.swap_remove(number) else new_game(number)
  @other_days[@number] = replace(edit @game, opened)
  @number = number
}
