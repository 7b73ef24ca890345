// Which of the file's lines the game didn't keep, so that the player can be told. A line is dropped
// if no day could have its order. Once its day has been looked at, it's also dropped if `Game.new`
// leaves it out, which that does with:
// - an order that the runner couldn't walk on that day
// - a best order that the last order beats
// - a mark, unless the best order reaches the target
import ./app { App }
import ./game { Game }
import ./progress { Entry, Line, Reading, Record }

// They're in order of day. What the player has done on a day since it was read makes no difference.
pub fn lines(reading: Reading, app: App) -> List<Line> {
  var kept = copy reading.progress.days
  for number, saved in reading.progress.days {
    if app.game_on(number) is some(game) { kept[number] = Game.new(game.puzzle, saved).record() }
  }

  reading.lines.filter(line => is_dropped(line.entry, kept[line.day])).sorted_by(line => line.day)
}

fn is_dropped(entry: Entry, kept: Record) -> Bool {
  if entry is :impossible_order { return true }

  // More hints than the day has just means all of them.
  if entry is :hints(_) { return false }

  // Any other line is missing if putting it back would change something.
  var restored = copy kept
  restored.apply(entry)
  restored != kept
}
