// Which screen is showing, which day is being played, and the progress on the others.
import ./calendar { DayNumber, days_per_week, monday_of }
import ./game { Game }
import ./progress { Progress, Record }

// `day` is the open day, being planned or played back. Its playback is part of its game and not of
// the screen, since it's what gets scored, and it waits there while the help is showing.
pub type Screen = day | help | week(selected: DayNumber)

pub type App {
  pub readonly screen: Screen = :day,
  pub readonly number: DayNumber,
  pub game: Game,
  // This is false from a failed save until one works.
  pub is_saved: Bool = true,
  other_days: Map<DayNumber, Game> = Map(),
  // The days as they were at the start. Each is read only when its game is first needed.
  resumed_from: Map<DayNumber, Record>,
}

// Every day still has the scores that it had, whether or not it had been read. Only the day that
// was open may have another plan, last run or hints.
pub spec fn App.keeps_scores_of(self, earlier: App) -> Bool {
  identical(@resumed_from, earlier.resumed_from) and every number: DayNumber {
    if earlier.game_on(number) is some(was) {
      @game_on(number) is some(now)
        and now.keeps_scores_of(was)
        and (number == earlier.number or now.keeps_progress_of(was))
    }
  }
}

// Every day still has its plan, its hints and its scores.
pub spec fn App.keeps_progress_of(self, earlier: App) -> Bool {
  identical(@resumed_from, earlier.resumed_from) and every number: DayNumber {
    if earlier.game_on(number) is some(was) {
      @game_on(number) is some(now) and now.keeps_progress_of(was)
    }
  }
}

// Every day that has been read since is as it was saved.
spec fn App.adds_only_saved_days_to(self, earlier: App) -> Bool {
  every number: DayNumber {
    if earlier.game_on(number) is none and @game_on(number) is some(added) {
      added == new_game(number, @resumed_from)
    }
  }
}

// Returns none unless the day has been opened, or its week has been shown.
pub fn App.game_on(self, number: DayNumber) -> read Game? {
  if number == @number { @game } else { @other_days.get(number) }
}

// Each day's progress is on that day's puzzle, so a score can't turn up under another day's title.
pub spec fn App.has_own_puzzles(self) -> Bool {
  @game.puzzle == calendar.puzzle_for(@number)
    and every number, game in @other_days { game.puzzle == calendar.puzzle_for(number) }
}

pub fn App.new(number: DayNumber, take saved: Map<DayNumber, Record> = Map()) -> App {
  claim result.number == number and result.has_own_puzzles()
  claim result.game == new_game(number, saved) and result.resumed_from == saved

  App { number, game: new_game(number, saved), resumed_from: saved }
}

fn new_game(number: DayNumber, saved: Map<DayNumber, Record>) -> Game {
  Game.new(calendar.puzzle_for(number), saved.get(number) else Record {})
}

pub fn App.progress(self) -> Progress {
  // No day is left out, and one that hasn't been read is passed on just as it was.
  claim result.open_day == @number
  claim every number: DayNumber {
    result.days.get(number)
      == if @game_on(number) is some(game) { game.record() } else { @resumed_from.get(number) }
  }

  var days = copy @resumed_from
  for number, game in @other_days {
    invariant every other: DayNumber {
      days.get(other)
        == if @other_days.get(other) is some(done) and not _rest.has(other) {
          done.record()
        } else {
          @resumed_from.get(other)
        }
    }

    days[number] = game.record()
  }

  days[@number] = @game.record()
  Progress { open_day: @number, days }
}

pub fn App.next_day(edit self) {
  claim @number == min(old @number + 1, Int.max_value())
  claim @keeps_progress_of(old self)

  if @number.checked_add(1) is some(next) { @go_to(next) }
}

pub fn App.previous_day(edit self) {
  claim @number == max(old @number - 1, 1)
  claim @keeps_progress_of(old self)

  if @number > 1 { @go_to(@number - 1) }
}

pub fn App.open_help(edit self) { @screen = :help }

pub fn App.close_help(edit self) { @screen = :day }

// Shows the week that has this day in it.
pub fn App.select_day(edit self, selected: DayNumber) {
  claim @screen == :week(selected) and @number == old @number and @game.playback is none
  claim @keeps_progress_of(old self)
  claim if (old self).has_own_puzzles() { @has_own_puzzles() }
  claim @adds_only_saved_days_to(old self)
  claim every weekday in 0..days_per_week { @game_on(monday_of(selected) + weekday) is not none }

  @game.leave_playback()
  for weekday in 0..days_per_week {
    invariant @keeps_progress_of(old self)

    // A day that's set up here is as it was saved.
    invariant @adds_only_saved_days_to(old self)

    // The week is set up as far as this day.
    invariant every done in 0..weekday { @game_on(monday_of(selected) + done) is not none }

    number = monday_of(selected) + weekday
    if @game_on(number) is none { @other_days[number] = new_game(number, @resumed_from) }
  }

  @screen = :week(selected)
}

pub fn App.leave_week(edit self, opened: DayNumber) {
  claim @screen is :day and @number == opened and @keeps_progress_of(old self)

  @screen = :day
  if opened != @number { @go_to(opened) }
}

fn App.go_to(edit self, number: DayNumber) {
  proved require number != @number
  claim @number == number and @keeps_progress_of(old self)
  claim if (old self).has_own_puzzles() { @has_own_puzzles() }

  // The day that's opened is as it was left, or as it was saved. The rest aren't touched.
  claim @game == ((old @other_days).get(number) else new_game(number, @resumed_from))
  claim every other: DayNumber {
    other == number
      or other == old @number
      or @other_days.get(other) == (old @other_days).get(other)
  }

  @game.leave_playback()
  opened = @other_days.swap_remove(number) else new_game(number, @resumed_from)
  @other_days[@number] = replace(edit @game, opened)
  @number = number
}
