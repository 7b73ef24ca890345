// A town and its target. The only way to get a target is to play an order.
import ./day { play, served_count }
import ./town { Town, Visit }

// Scores count the customers who were served. `idle_score` is the score if the runner stays put.
pub type Puzzle {
  pub readonly town: Town,
  pub readonly solution: List<Visit>,
  pub readonly target: Size,
  pub readonly idle_score: Size,
}
  // The target can be reached, by an order that the player could enter.
  claim @town.is_possible(@solution) and @target == served_count(play(@town, @solution))
  // Doing nothing doesn't reach it.
  claim @idle_score == served_count(play(@town, [])) and @idle_score < @target

// Returns none if the runner couldn't follow `solution`, or if it does no good.
pub fn Puzzle.played_from(town: Town, solution: [Visit]) -> Puzzle? {
  claim if result is some(made) { made.town == town and made.solution == solution }

  if not town.allows(solution) { return none }
  target = served_count(play(town, solution))
  idle_score = served_count(play(town, []))
  if target <= idle_score { return none }
  Puzzle { town, solution, target, idle_score }
}

pub const max_stars = 3

// One star is for doing any good, and two for getting two thirds of the way to the target.
pub fn Puzzle.stars(self, score: Size) -> Size {
  claim result <= max_stars
  claim (result == max_stars) == (score >= @target)
  claim (result == 0) == (score <= @idle_score)
  claim (result >= 2) == (3 * score >= 2 * @target + @idle_score)

  gain = score - @idle_score
  if score >= @target { return max_stars }
  if 3 * gain >= 2 * (@target - @idle_score) { return 2 }
  if gain > 0 { 1 } else { 0 }
}
