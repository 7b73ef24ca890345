// Which day is being played.
import ./calendar { DayNumber }
import ./game { Game }

pub type App { pub readonly number: DayNumber, pub game: Game }

pub fn App.new(number: DayNumber) -> App {
  App { number, game: Game.new(calendar.puzzle_for(number)) }
}
