// Which day is being played, and the progress on the others.
import ./calendar { DayNumber }
import ./game { Game }

pub type App {
  pub readonly number: DayNumber,
  pub game: Game,
  pub is_reading_help: Bool = true,
  other_days: Map<DayNumber, Game> = Map(),
}

// Every day that had been opened still has the hints and the scores that it had.
pub spec fn App.keeps_scores_of(self, earlier: App) -> Bool {
  every number: DayNumber {
    if earlier.game_on(number) is some(was) {
      @game_on(number) is some(now) and now.keeps_scores_of(was)
    }
  }
}

// Every day that had been opened still has its plan, its hints and its scores.
pub spec fn App.keeps_progress_of(self, earlier: App) -> Bool {
  every number: DayNumber {
    if earlier.game_on(number) is some(was) {
      @game_on(number) is some(now)
        and now.plan == was.plan
        and now.hints() == was.hints()
        and was.scored.is_prefix_of(now.scored)
    }
  }
}

spec fn App.game_on(self, number: DayNumber) -> Game? {
  if number == @number { @game } else { @other_days.get(number) }
}

// Each day's progress is on that day's puzzle, so a score can't turn up under another day's title.
pub spec fn App.has_own_puzzles(self) -> Bool {
  @game.puzzle == calendar.puzzle_for(@number)
    and every number, game in @other_days { game.puzzle == calendar.puzzle_for(number) }
}

pub fn App.new(number: DayNumber) -> App {
  claim result.number == number and result.has_own_puzzles()

  App { number, game: new_game(number) }
}

fn new_game(number: DayNumber) -> Game { Game.new(calendar.puzzle_for(number)) }

pub fn App.next_day(edit self) {
  claim @number == min(old @number + 1, Int.max_value())
  claim @keeps_progress_of(old self)

  if @number.checked_add(1) is some(next) { @go_to(next) }
}

pub fn App.previous_day(edit self) {
  claim @number == max(old @number - 1, 1)
  claim @keeps_progress_of(old self)

  if @number > 1 { @go_to(@number - 1) }
}

fn App.go_to(edit self, number: DayNumber) {
  proved require number != @number
  claim @number == number and @keeps_progress_of(old self)
  claim if (old self).has_own_puzzles() { @has_own_puzzles() }

  // The day that's opened is as it was left, and a new one has no score. The rest aren't touched.
  claim if (old @other_days).get(number) is some(kept) { @game == kept } else { @game.best is none }
  claim every other: DayNumber {
    other == number
      or other == old @number
      or @other_days.get(other) == (old @other_days).get(other)
  }

  if @game.playback is not none { @game.set_playback(none) }
  opened = @other_days.swap_remove(number) else new_game(number)
  @other_days[@number] = replace(edit @game, opened)
  @number = number
}
