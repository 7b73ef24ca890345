// Plays an order through a day. The player's orders and the puzzles' targets are both scored here.
part proofs/day

import ./forecast
import ./ledger
import ./money { Bag, Request, Till }
import ./town { Kiosk, Slot, Town, Visit, slot_count }

// A visit has the cash that the kiosk gained, which is negative if the runner collected some.
pub type Outcome = served(Request) | turned_away(Request) | visited(Int)

// `till` and `bag` are as the event left them.
pub data Event { slot: Slot, kiosk: Size, outcome: Outcome, till: Till, bag: Bag }

// Returns all that happens, from opening to closing.
pub fn play(town: Town, order: [Visit]) -> List<Event> {
  proved require town.is_possible(order)
  claim every event in result { is_sound(town, event) and is_fair(event) }

  // Each customer is served or turned away exactly once, and no others are made up.
  claim every event in result { is_expected(town, order, event) }
  claim every kiosk in 0..town.kiosks.size {
    every slot in 0..slot_count {
      answers(result, kiosk, slot) == customers_at(town, kiosk, slot)
    }
  }

  claim served_count(result) + turned_away_count(result) == customer_count(town)

  // Every planned visit takes place, and all happens in order of time.
  claim every visit in order { has_visit(result, visit) }
  claim is_in_order(result)

  // No cash is made or lost, at any point in the day.
  claim ledger.adds_up(town, result)
  claim every shown in 0..=result.size { ledger.is_conserved(town, result[..shown]) } by {
    ledger.cash_is_conserved(town, result, shown)
  }

  // Those who are turned away are the ones that the forecast names.
  claim turned_away_count(result) == forecast.turned_away_in_day(town, order)
  claim every event in result { is_forecast(town, order, event) }

  var tills = town.kiosks.map(kiosk => kiosk.till), bag = Bag.empty(town.bag_limit)
  var events = List<Event>()
  for slot in 0..slot_count {
    invariant holds_money(town, events, tills, bag)
    invariant has_reached(town, order, events, slot, 0)
    invariant has_made_visits(order, events, slot, 0), has_counted(town, events, slot, 0)
    invariant is_as_forecast(town, order, events, tills, bag, slot, 0)

    for kiosk in 0..town.kiosks.size {
      invariant holds_money(town, events, tills, bag)
      invariant has_reached(town, order, events, slot, kiosk)
      invariant has_made_visits(order, events, slot, kiosk), has_counted(town, events, slot, kiosk)
      invariant is_as_forecast(town, order, events, tills, bag, slot, kiosk)

      if order.has(Visit { kiosk, slot }) {
        cash_in = bag.even_out(edit tills[kiosk])
        events.push(Event { slot, kiosk, outcome: :visited(cash_in), till: tills[kiosk], bag })
      }

      if town.kiosks[kiosk].customers[slot] is some(request) {
        is_served = tills[kiosk].serve(request)
        outcome: Outcome = if is_served { :served(request) } else { :turned_away(request) }
        events.push(Event { slot, kiosk, outcome, till: tills[kiosk], bag })
      }
    }
  }

  events
}

// The kiosk has the total that it opened with and owes nothing, and the runner is within the limit.
spec fn is_sound(town: Town, event: Event) -> Bool {
  event.kiosk < town.kiosks.size
    and event.till.cash + event.till.credit == town.kiosks[event.kiosk].till.total()
    and event.till.cash >= 0
    and event.till.credit >= 0
    and 0 <= event.bag.cash <= town.bag_limit
}

// Someone is turned away only if the kiosk has too little.
spec fn is_fair(event: Event) -> Bool {
  match event.outcome {
    :turned_away(:deposit(amount)) => amount > event.till.credit
    :turned_away(:withdraw(amount)) => amount > event.till.cash
    :served(_) | :visited(_) => true
  }
}

spec fn is_forecast(town: Town, order: [Visit], event: Event) -> Bool {
  if event.outcome is :turned_away(_) { forecast.turns_away(town, order, event.slot, event.kiosk) }
}

// The event is about one of the town's customers, or one of the order's visits.
spec fn is_expected(town: Town, order: [Visit], event: Event) -> Bool {
  match event.outcome {
    :served(request) | :turned_away(request) =>
      event.kiosk < town.kiosks.size and town.kiosks[event.kiosk].customers[event.slot] == request
    :visited(_) => any visit in order { visit.kiosk == event.kiosk and visit.slot == event.slot }
  }
}

spec fn customers_at(town: Town, kiosk: Int, slot: Int) -> Int {
  if 0 <= kiosk < town.kiosks.size
      and 0 <= slot < slot_count
      and town.kiosks[kiosk].customers[slot] is not none {
    1
  } else {
    0
  }
}

// How many customers were served or turned away at this kiosk in this slot.
spec fn answers(events: [Event], kiosk: Int, slot: Int) -> Int {
  events.count(
    event => event.kiosk == kiosk and event.slot == slot and event.outcome is not :visited(_)
  )
}

// Within a slot, the kiosks take their turns by number.
pub spec fn is_before(slot: Int, kiosk: Int, other_slot: Int, other_kiosk: Int) -> Bool {
  slot < other_slot or (slot == other_slot and kiosk < other_kiosk)
}

// Nothing happens twice, and a visit comes before the customer who shares its turn.
pub spec fn is_in_order(events: [Event]) -> Bool {
  every later in 0..events.size {
    every earlier in 0..later { precedes(events[earlier], events[later]) }
  }
}

spec fn precedes(first: Event, second: Event) -> Bool {
  if first.slot == second.slot and first.kiosk == second.kiosk {
    first.outcome is :visited(_) and second.outcome is not :visited(_)
  } else {
    is_before(first.slot, first.kiosk, second.slot, second.kiosk)
  }
}

spec fn has_visit(events: [Event], visit: Visit) -> Bool {
  events.count(
    event => event.kiosk == visit.kiosk
      and event.slot == visit.slot
      and event.outcome is :visited(_)
  ) > 0
}

// How many customers come in the whole day.
pub spec fn customer_count(town: Town) -> Int { customers_before(town, slot_count) }

spec fn customers_before(town: Town, slot: Int) -> Int {
  if slot <= 0 {
    0
  } else {
    customers_before(town, slot - 1) + customers_in(town.kiosks, slot - 1)
  }
}

spec fn customers_in(kiosks: [Kiosk], slot: Int) -> Int {
  kiosks.count(kiosk => 0 <= slot < slot_count and kiosk.customers[slot] is not none)
}

pub fn served_count(events: [Event]) -> Size { events.count(event => event.outcome is :served(_)) }

pub fn turned_away_count(events: [Event]) -> Size {
  events.count(event => event.outcome is :turned_away(_))
}
