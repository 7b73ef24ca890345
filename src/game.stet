// The player's progress on one puzzle. This module knows nothing about the screen.
import ./day { Event, play }
import ./puzzle { Puzzle }

// `last_run` is the day as it was last played, which at first is with no visits.
pub type Game { pub readonly puzzle: Puzzle, pub readonly last_run: List<Event> }

pub fn Game.new(puzzle: Puzzle) -> Game { Game { puzzle, last_run: play(puzzle.town, []) } }
