// The player's progress on one puzzle. This module knows nothing about the screen.
import ./day { Event, play }
import ./plan { Edit, Plan, Refusal }
import ./puzzle { Puzzle }

pub type Game {
  pub readonly puzzle: Puzzle,
  pub readonly plan: Plan = Plan {},
  // Why the last edit was refused, if it was.
  pub readonly refusal: Refusal? = none,
  // The day as it was last played, which at first is with no visits.
  pub readonly last_run: List<Event>,
}

pub fn Game.new(puzzle: Puzzle) -> Game { Game { puzzle, last_run: play(puzzle.town, []) } }

pub fn Game.edit_plan(edit self, change: Edit) {
  @refusal = none
  @plan = @plan.edited(@puzzle.town, change) catch reason {
    @refusal = reason
    return
  }
}
