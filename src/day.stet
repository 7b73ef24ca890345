// Plays an order through a day. The player's orders and the puzzles' targets are both scored here.
import ./money { Bag, Request, Till }
import ./town { Slot, Town, Visit, slot_count }

// A visit has the cash that the kiosk gained, which is negative if the runner collected some.
pub type Outcome = served(Request) | turned_away(Request) | visited(Int)

// `till` and `bag` are as the event left them.
pub data Event { slot: Slot, kiosk: Size, outcome: Outcome, till: Till, bag: Bag }

// Returns all that happens, from opening to closing.
pub fn play(town: Town, order: [Visit]) -> List<Event> {
  proved require town.is_possible(order)
  claim every event in result { is_sound(town, event) }

  var tills = town.kiosks.map(kiosk => kiosk.till), bag = Bag.empty(town.bag_limit)
  var events = List<Event>()
  for slot in 0..slot_count {
    for kiosk in 0..town.kiosks.size {
      if order.has(Visit { kiosk, slot }) {
        cash_in = bag.even_out(edit tills[kiosk])
        events.push(Event { slot, kiosk, outcome: :visited(cash_in), till: tills[kiosk], bag })
      }

      if town.kiosks[kiosk].customers[slot] is some(request) {
        is_served = tills[kiosk].serve(request)
        outcome: Outcome = if is_served { :served(request) } else { :turned_away(request) }
        events.push(Event { slot, kiosk, outcome, till: tills[kiosk], bag })
      }
    }
  }

  events
}

// The kiosk has the total that it opened with and owes nothing, and the runner is within the limit.
spec fn is_sound(town: Town, event: Event) -> Bool {
  event.kiosk < town.kiosks.size
    and event.till.cash + event.till.credit == town.kiosks[event.kiosk].till.total()
    and event.till.cash >= 0
    and event.till.credit >= 0
    and 0 <= event.bag.cash <= town.bag_limit
}

pub fn served_count(events: [Event]) -> Size { events.count(event => event.outcome is :served(_)) }

pub fn turned_away_count(events: [Event]) -> Size {
  events.count(event => event.outcome is :turned_away(_))
}
