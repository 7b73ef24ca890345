// The player's progress on one puzzle. This module knows nothing about the screen.
part proofs/game

import ./day { Event, is_in_order, play, served_count }
import ./plan { Edit, EditRefusal, Plan }
import ./playback { Playback }
import ./progress { Record }
import ./puzzle { Puzzle, max_stars }
import ./town { Town, Visit }

pub data Best { order: List<Visit>, score: Size }

// Why a key did nothing while the player was planning.
pub type Refusal = bad_edit(EditRefusal) | nothing_scored

pub fn Refusal.message(self) -> Text {
  match self {
    :bad_edit(reason) => reason.message
    :nothing_scored => "There's no best order yet. Press Enter to play the day."
  }
}

pub type Game {
  pub readonly puzzle: Puzzle,
  pub readonly plan: Plan = Plan.empty(),
  // Why the last edit, or the last request for the best order, was refused, if it was.
  pub readonly refusal: Refusal? = none,
  // The order that was last played, and how that day went. At first it's a day with no visits.
  pub readonly last_order: List<Visit>? = none,
  pub readonly last_run: List<Event>,
  // This is none while the player is planning.
  pub readonly playback: Playback? = none,
  // The best of the playbacks that reached closing, or that the player left.
  pub readonly best: Best? = none,
  // The plans of those playbacks, in order. It begins with the best and the last that were saved.
  pub readonly scored: ProofOnly<List<Plan>> = proof_only([]),
  hints_asked: Size = 0,
  // The player has seen hints that `hints_asked` no longer counts.
  has_cleared_hints: Bool = false,
  // The player reached the target before asking for any hint.
  pub readonly is_unaided: Bool = false,
}
  // Whatever keys are pressed, the runner could walk the player's order.
  claim @puzzle.town.is_possible(@plan.order)
  // What plays out is the order that's drawn beside it, and no key makes it lose its place.
  claim if @playback is some(playback) {
    @last_order == @plan.order
      and @last_run == play(@puzzle.town, @plan.order)
      and is_in_order(@last_run)
      and playback.fits(@last_run)
  }
  // The best score is that of one of the player's orders, and none of them scored more.
  claim every tried in @scored { @puzzle.town.is_possible(tried.order) }
  claim match @best {
    none => @scored.is_empty()
    some(best) => @puzzle.town.is_possible(best.order)
      and best.score == served_count(play(@puzzle.town, best.order))
      and (every tried in @scored { served_count(play(@puzzle.town, tried.order)) <= best.score })
      and any tried in @scored { tried.order == best.order }
  }
  // Only a higher score replaces the best order, so on a tie the earlier one stays.
  claim every method {
    if old @best is some(was) { @best is some(now) and (now == was or now.score > was.score) }
  }
  // No playback ends unscored, so the score that's then on the screen has been counted.
  claim match @playback {
    some(playback) => if playback.is_over(@last_run) { @scored.last() == @plan }
    none => match @last_order {
      some(order) => @scored.last()?.order == order and @last_run == play(@puzzle.town, order)
      none => @last_run == play(@puzzle.town, [])
    }
  }
  // The last run and the hints go only when the day is started afresh, and never during a playback.
  claim every method {
    if (old @last_order is not none and @last_order is none) or @hints_asked < old @hints_asked {
      old @playback is none and @is_clean()
    }
  }
  // An order is only scored while it's being played, and none is ever forgotten.
  claim every method {
    @puzzle == old @puzzle
      and (@scored == old @scored
        or (old @playback is not none and @scored == old @scored + [old @plan]))
  }
  claim @hints_asked <= @puzzle.solution.size
  // The mark is only for reaching the target, and only before any hint.
  claim if @is_unaided { @best is some(best) and best.score >= @puzzle.target }
  claim every method {
    if @is_unaided and not old @is_unaided { not @was_hinted() }
  }
  claim every method {
    if (old self).was_hinted() { @was_hinted() }
  }

// It shows the puzzle, and nothing of an answer.
pub spec fn Game.is_clean(self) -> Bool {
  @plan.order.is_empty()
    and @hints().is_empty()
    and @last_order is none
    and @last_run == play(@puzzle.town, [])
}

// It has every score and mark that it had, and every hint unless it was started afresh. But once a
// hint has been asked for, it's too late to gain the mark.
pub spec fn Game.keeps_scores_of(self, earlier: Game) -> Bool {
  earlier.scored.is_prefix_of(@scored)
    and (earlier.hints().size <= @hints().size or @is_clean())
    and (if earlier.is_unaided { @is_unaided })
    and (if earlier.was_hinted() { @was_hinted() and @is_unaided == earlier.is_unaided })
}

// It also has the same plan, last run and hints.
pub spec fn Game.keeps_progress_of(self, earlier: Game) -> Bool {
  @keeps_scores_of(earlier)
    and @plan == earlier.plan
    and @last_order == earlier.last_order
    and @hints() == earlier.hints()
}

// The plan has been scored once more, and gained the mark just if it reached the target unhinted.
spec fn Game.has_scored_plan_since(self, earlier: Game) -> Bool {
  @scored == earlier.scored + [@plan]
    and @is_unaided == (earlier.is_unaided or (@score() >= @puzzle.target and not @was_hinted()))
}

// Takes up a day where it was saved, without the orders that the runner couldn't walk.
pub fn Game.new(puzzle: Puzzle, saved: Record = Record {}) -> Game {
  claim result.puzzle == puzzle and result.playback is none
  claim result.plan.order == (walkable(puzzle.town, saved.plan) else [])
  claim result.plan.selected_visit() == result.plan.order.last()
  claim result.last_order == walkable(puzzle.town, saved.last)
  claim result.hints() == puzzle.solution.first_items(saved.hints)
  claim result.was_hinted() == (saved.hints > 0 or saved.has_cleared_hints)
  claim result.is_unaided == (saved.is_unaided and result.stars() == max_stars)

  // The best order is the saved one, unless that's dropped or the last one beats it.
  claim match walkable(puzzle.town, saved.best) {
    some(order) => result.best is some(best)
      and (best.order == order
        or (result.last_order == best.order
          and best.score > served_count(play(puzzle.town, order))))
    none => result.best?.order == result.last_order
  }

  last_order = walkable(puzzle.town, saved.last)
  last_run = play(puzzle.town, last_order else [])
  var best: Best? = none, scored: ProofOnly<List<Plan>> = proof_only([])
  if walkable(puzzle.town, saved.best) is some(order) {
    scored = proof_only([Plan.of(order)])
    best = Best { score: served_count(play(puzzle.town, order)), order }
  }

  if last_order is some(order) {
    scored = proof_only(scored + [Plan.of(order)])
    best = best_after(best, order, served_count(last_run))
  }

  Game {
    puzzle,
    plan: Plan.of(walkable(puzzle.town, saved.plan) else []),
    last_order,
    last_run,
    best,
    scored,
    hints_asked: min(saved.hints, puzzle.solution.size),
    has_cleared_hints: saved.has_cleared_hints,
    is_unaided: saved.is_unaided and best is some(kept) and kept.score >= puzzle.target,
  }
}

fn walkable(town: Town, saved: List<Visit>?) -> List<Visit>? {
  claim result == if saved is some(order) and town.is_possible(order) { saved } else { none }

  if town.allows(try saved) { saved } else { none }
}

fn best_after(best: Best?, order: [Visit], score: Size) -> Best {
  if best is some(earlier) and earlier.score >= score { earlier } else { Best { order, score } }
}

// What there is to save. A playback is recorded as if the player had left it, so that its score is
// kept however the program ends.
pub fn Game.record(self) -> Record {
  var left = copy self
  left.leave_playback()
  Record {
    plan: left.plan.order,
    last: left.last_order,
    best: left.best?.order,
    hints: left.hints_asked,
    has_cleared_hints: left.has_cleared_hints,
    is_unaided: left.is_unaided,
  }
}

pub fn Game.edit_plan(edit self, change: Edit) {
  proved require @playback is none
  claim @playback is none

  // The edit is made, or else the plan is left as it was and the player is told why.
  claim if (old @plan).edited(@puzzle.town, change) returns edited {
    @plan == edited and @refusal is none
  } else {
    @plan == old @plan and @refusal is not none
  }

  @refusal = none
  @plan = @plan.edited(@puzzle.town, change) catch reason {
    @refusal = :bad_edit(reason)
    return
  }
}

pub fn Game.recall_best(edit self) {
  proved require @playback is none
  claim @playback is none and @scored == old @scored and @hints() == (old self).hints()
  claim if @best is some(best) {
    @plan.order == best.order and @plan.selected_visit() == best.order.last() and @refusal is none
  } else {
    @plan == old @plan and @refusal == :nothing_scored
  }

  if @best is some(best) {
    @plan = Plan.of(best.order)
    @refusal = none
  } else {
    @refusal = :nothing_scored
  }
}

pub fn Game.start_afresh(edit self) {
  proved require @playback is none
  claim @is_clean() and @refusal is none and @playback is none
  claim if (old self).is_clean() and old @refusal is none { identical(self, old self) }

  // It costs the player nothing, and neither gives nor takes away the chance to earn the mark.
  claim @best == old @best and @stars() == (old self).stars() and @scored == old @scored
  claim @is_unaided == old @is_unaided and @was_hinted() == (old self).was_hinted()

  @has_cleared_hints = @was_hinted()
  @hints_asked = 0
  @plan = Plan.empty()
  @refusal = none
  @last_order = none
  @last_run = play(@puzzle.town, [])
}

pub fn Game.start_playback(edit self) {
  // The player's order is played just as the target's was.
  claim @last_run == play(@puzzle.town, @plan.order) and @plan == old @plan

  // The playback runs from opening time, with nothing passed over.
  claim @playback == Playback { shown: 0, now: 0, is_paused: false }

  @refusal = none
  @last_order = @plan.order
  @last_run = play(@puzzle.town, @plan.order)
  @playback = Playback {}
}

// The score isn't recorded until it's on the screen, which is at closing or back at the plan.
pub fn Game.move_playback(edit self, next: Playback) {
  proved require @playback is not none, next.fits(@last_run)
  claim @playback == next and @plan == old @plan and @hints() == (old self).hints()
  claim if next.is_over(@last_run) {
    @has_scored_plan_since(old self)
  } else {
    @scored == old @scored and @is_unaided == old @is_unaided
  }

  if next.is_over(@last_run) { @score_and_award_mark() }
  @playback = next
}

// A playback is scored even if it's left before closing.
pub fn Game.leave_playback(edit self) {
  claim @playback is none and @plan == old @plan and @hints() == (old self).hints()
  claim if old @playback is none {
    @scored == old @scored
  } else {
    @has_scored_plan_since(old self)
  }

  if @playback is none { return }
  @score_and_award_mark()
  @playback = none
}

fn Game.score_and_award_mark(edit self) {
  proved require @playback is not none

  can_earn_mark = not @was_hinted()
  score = @score()
  @best = best_after(@best, @plan.order, score)
  if score >= @puzzle.target and can_earn_mark { @is_unaided = true }
  @scored = proof_only(@scored + [@plan])
}

// The stars for the best score, or none if there isn't one yet.
pub fn Game.stars(self) -> Size? {
  claim (result is none) == @scored.is_empty()
  claim (result == max_stars) == any tried in @scored {
    served_count(play(@puzzle.town, tried.order)) >= @puzzle.target
  }

  claim if @best is some(best) { result == @puzzle.stars(best.score) }

  @puzzle.stars(try @best?.score)
}

pub fn Game.score(self) -> Size { served_count(@last_run) }

// Each hint gives away one more visit of the order that set the target.
pub fn Game.hints(self) -> [Visit] { @puzzle.solution[..@hints_asked] }

// Whether the player has ever asked for one of this day's hints.
pub fn Game.was_hinted(self) -> Bool {
  claim if not @hints().is_empty() { result }

  @hints_asked > 0 or @has_cleared_hints
}

pub fn Game.ask_for_hint(edit self) {
  // It gives away the next visit, if there's one left, and costs the player nothing.
  claim @hints() == @puzzle.solution.first_items((old self).hints().size + 1)
  claim @plan == old @plan and @scored == old @scored and @is_unaided == old @is_unaided

  @refusal = none
  if @hints_asked < @puzzle.solution.size { @hints_asked += 1 }
}
