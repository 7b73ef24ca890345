// Plays an order through a day. The player's orders and the puzzles' targets are both scored here.
import ./ledger
import ./money { Bag, Request, Till }
import ./town { Slot, Town, Visit, slot_count }

// A visit has the cash that the kiosk gained, which is negative if the runner collected some.
pub type Outcome = served(Request) | turned_away(Request) | visited(Int)

// `till` and `bag` are as the event left them.
pub data Event { slot: Slot, kiosk: Size, outcome: Outcome, till: Till, bag: Bag }

// Returns all that happens, from opening to closing.
pub fn play(town: Town, order: [Visit]) -> List<Event> {
  proved require town.is_possible(order)
  claim every event in result { is_sound(town, event) and is_fair(event) }

  // Each customer is served or turned away exactly once, and no others are made up.
  claim every event in result { is_expected(town, order, event) }
  claim every kiosk in 0..town.kiosks.size {
    every slot in 0..slot_count {
      answers(result, kiosk, slot) == customers_at(town, kiosk, slot)
    }
  }

  // No cash is made or lost, at any point in the day.
  claim ledger.adds_up(town, result)
  claim every shown in 0..=result.size { ledger.is_conserved(town, result[..shown]) } by {
    ledger.cash_is_conserved(town, result, shown)
  }

  var tills = town.kiosks.map(kiosk => kiosk.till), bag = Bag.empty(town.bag_limit)
  var events = List<Event>()
  for slot in 0..slot_count {
    invariant keeps_totals(town, tills) and bag.limit == town.bag_limit
    invariant every event in events { is_sound(town, event) }
    invariant ledger.adds_up(town, events) and is_as_shown(town, events, tills, bag)

    for kiosk in 0..town.kiosks.size {
      invariant has_answered(town, events, slot, kiosk)
      invariant every event in events { is_sound(town, event) }
      invariant ledger.adds_up(town, events) and is_as_shown(town, events, tills, bag)

      if order.has(Visit { kiosk, slot }) {
        cash_in = bag.even_out(edit tills[kiosk])
        events.push(Event { slot, kiosk, outcome: :visited(cash_in), till: tills[kiosk], bag })
      }

      if town.kiosks[kiosk].customers[slot] is some(request) {
        is_served = tills[kiosk].serve(request)
        outcome: Outcome = if is_served { :served(request) } else { :turned_away(request) }
        events.push(Event { slot, kiosk, outcome, till: tills[kiosk], bag })
      }
    }
  }

  events
}

// The kiosk has the total that it opened with and owes nothing, and the runner is within the limit.
spec fn is_sound(town: Town, event: Event) -> Bool {
  event.kiosk < town.kiosks.size
    and event.till.cash + event.till.credit == town.kiosks[event.kiosk].till.total()
    and event.till.cash >= 0
    and event.till.credit >= 0
    and 0 <= event.bag.cash <= town.bag_limit
}

spec fn keeps_totals(town: Town, tills: [Till]) -> Bool {
  tills.size == town.kiosks.size
    and every at, till in tills { till.cash + till.credit == town.kiosks[at].till.total() }
}

// The tills and the bag hold the cash that the events last showed in them.
spec fn is_as_shown(town: Town, events: [Event], tills: [Till], bag: Bag) -> Bool {
  bag.cash == ledger.carried_after(events)
    and every kiosk, till in tills { till.cash == ledger.cash_after(town, events, kiosk) }
}

// Someone is turned away only if the kiosk has too little.
spec fn is_fair(event: Event) -> Bool {
  match event.outcome {
    :turned_away(:deposit(amount)) => amount > event.till.credit
    :turned_away(:withdraw(amount)) => amount > event.till.cash
    :served(_) | :visited(_) => true
  }
}

// The event is about one of the town's customers, or one of the order's visits.
spec fn is_expected(town: Town, order: [Visit], event: Event) -> Bool {
  match event.outcome {
    :served(request) | :turned_away(request) =>
      event.kiosk < town.kiosks.size and town.kiosks[event.kiosk].customers[event.slot] == request
    :visited(_) => any visit in order { visit.kiosk == event.kiosk and visit.slot == event.slot }
  }
}

spec fn customers_at(town: Town, kiosk: Int, slot: Int) -> Int {
  if 0 <= kiosk < town.kiosks.size
      and 0 <= slot < slot_count
      and town.kiosks[kiosk].customers[slot] is not none {
    1
  } else {
    0
  }
}

// How many customers were served or turned away at this kiosk in this slot.
spec fn answers(events: [Event], kiosk: Int, slot: Int) -> Int {
  events.count(
    event => event.kiosk == kiosk and event.slot == slot and event.outcome is not :visited(_)
  )
}

// The customers who come before `next_kiosk` in `next_slot` have had an answer, and no others have.
spec fn has_answered(town: Town, events: [Event], next_slot: Int, next_kiosk: Int) -> Bool {
  every kiosk in 0..town.kiosks.size {
    every slot in 0..slot_count {
      has_come = slot < next_slot or (slot == next_slot and kiosk < next_kiosk)
      answers(events, kiosk, slot) == if has_come { customers_at(town, kiosk, slot) } else { 0 }
    }
  }
}

pub fn served_count(events: [Event]) -> Size { events.count(event => event.outcome is :served(_)) }

pub fn turned_away_count(events: [Event]) -> Size {
  events.count(event => event.outcome is :turned_away(_))
}
