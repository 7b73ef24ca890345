// What's true partway through `play`.
part of day

// The tills and the bag hold the cash that the events last showed in them.
spec fn holds_money(town: Town, events: [Event], tills: [Till], bag: Bag) -> Bool {
  tills.size == town.kiosks.size
    and (every at, till in tills { till.cash + till.credit == town.kiosks[at].till.total() })
    and (every at, till in tills { till.cash == ledger.cash_after(town, events, at) })
    and bag.limit == town.bag_limit
    and bag.cash == ledger.carried_after(events)
    and ledger.adds_up(town, events)
}

// All that comes before this kiosk's turn in this slot has happened, and nothing else has.
spec fn has_reached(town: Town, order: [Visit], events: [Event], slot: Int, kiosk: Int) -> Bool {
  (every event in events { is_sound(town, event) and is_fair(event) })
    and (every event in events { is_expected(town, order, event) })
    and (every event in events { is_before(event.slot, event.kiosk, slot, kiosk) })
    and is_in_order(events)
    and has_answered(town, events, slot, kiosk)
}

spec fn has_made_visits(order: [Visit], events: [Event], slot: Int, kiosk: Int) -> Bool {
  every visit in order {
    if is_before(visit.slot, visit.kiosk, slot, kiosk) { has_visit(events, visit) }
  }
}

spec fn has_counted(town: Town, events: [Event], slot: Int, kiosk: Int) -> Bool {
  0 <= kiosk <= town.kiosks.size
    and events.count(event => event.outcome is :served(_))
        + events.count(event => event.outcome is :turned_away(_))
      == customers_before(town, slot) + customers_in(town.kiosks[..kiosk], slot)
}

// The customers who come before `next_kiosk` in `next_slot` have had an answer, and no others have.
spec fn has_answered(town: Town, events: [Event], next_slot: Int, next_kiosk: Int) -> Bool {
  every kiosk in 0..town.kiosks.size {
    every slot in 0..slot_count {
      has_come = is_before(slot, kiosk, next_slot, next_kiosk)
      answers(events, kiosk, slot) == if has_come { customers_at(town, kiosk, slot) } else { 0 }
    }
  }
}

spec fn is_as_forecast(
  town: Town,
  order: [Visit],
  events: [Event],
  tills: [Till],
  bag: Bag,
  slot: Int,
  kiosk: Int,
) -> Bool {
  state = forecast.state_at(town, order, slot, kiosk)
  tills.size == state.tills.size
    and (every at, till in tills { till.cash == state.tills[at] })
    and bag.cash == state.bag
    and events.count(event => event.outcome is :turned_away(_)) == state.turned_away
    and (every event in events { is_forecast(town, order, event) })
}
