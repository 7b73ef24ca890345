// Looks for a good order. It scores each one that it tries by playing the whole day.
import ./day { play, served_count }
import ./town { Town, Visit, slot_count }

// How many orders to build on, for each slot in which an order can end. Keeping some for every slot
// stops late visits that gain a lot from crowding out early ones that leave time for more.
const kept_per_slot = 6

data Attempt { order: List<Visit>, score: Size }

fn attempt(town: Town, take order: List<Visit>) -> Attempt {
  require town.allows(order)

  Attempt { score: served_count(play(town, order)), order }
}

// Returns the best orders that have one more visit than one of `attempts`.
fn extend(town: Town, attempts: [Attempt]) -> List<Attempt> {
  var kept = List<Attempt>()
  for slot in 0..slot_count {
    var longer = List<Attempt>()
    for Attempt { order, .. } in attempts {
      for kiosk in 0..town.kiosks.size {
        if town.earliest_slot(order.last(), kiosk) <= slot {
          longer.push(attempt(town, order + [Visit { kiosk, slot }]))
        }
      }
    }

    longer.sort_by(tried => -tried.score)
    kept.extend(longer.first_items(kept_per_slot))
  }

  kept
}

// Returns the best order that was found, and the shorter of two that tie. A better one may exist.
pub fn good_order(town: Town) -> List<Visit> {
  var best = attempt(town, []), attempts: List<Attempt> = [best]
  for _ in 0..town.max_visits {
    attempts = extend(town, attempts)
    for tried in attempts {
      if tried.score > best.score { best = tried }
    }
  }

  best.order
}
