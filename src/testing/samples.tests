// A small town for the other tests, which can be worked through by hand.
import ../money { Request, Till }
import ../puzzle { Puzzle }
import ../town { Kiosk, Place, Slot, Town, Visit, slot_count }

// The kiosk opens with 5 in cash and 5 in credit.
pub fn kiosk(name: Str, place: Place, requests: [(Slot, Request)]) -> Kiosk {
  var customers: [Request?; slot_count] = [none; slot_count]
  for (slot, request) in requests { customers[slot] = request }
  Kiosk { name, place, till: Till.new(5, 10), customers }
}

// Amina runs out of credit at slot 6, and Baraka runs out of cash at slot 12.
pub fn small_town() -> Town {
  Town {
    kiosks: [
      kiosk("Amina", :market, [(2, :deposit(4)), (6, :deposit(4))]),
      kiosk("Baraka", :farm, [(10, :withdraw(4)), (12, :withdraw(4))]),
    ],
    bag_limit: 6,
    max_visits: 3,
  }
}

// The target is 4, and the idle score is 2.
pub fn small_puzzle() -> Puzzle {
  Puzzle.played_from(small_town(), order_of([(0, 4), (1, 11)])) else panic("no puzzle")
}

// Builds an order from the kiosk and the slot of each visit.
pub fn order_of(visits: [(Size, Slot)]) -> List<Visit> {
  visits.map(((kiosk, slot)) => Visit { kiosk, slot })
}
