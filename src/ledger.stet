// What it means for a day's events to account for all the cash. Only claims use this module.
import ./day { Event }
import ./town { Town }

// Each event starts from the till and the bag that the earlier ones left, and changes them by just
// the amount that it shows.
pub spec fn adds_up(town: Town, events: [Event]) -> Bool {
  every at, event in events { follows(town, events[..at], event) }
}

pub spec fn follows(town: Town, earlier: [Event], event: Event) -> Bool {
  event.kiosk < town.kiosks.size
    and event.till.cash
      == cash_after(town, earlier, event.kiosk) + from_customer(event) + from_runner(event)
    and event.bag.cash == carried_after(earlier) - from_runner(event)
}

// A kiosk's cash as its latest event shows it, or else as it opened.
pub spec fn cash_after(town: Town, events: [Event], kiosk: Int) -> Int {
  latest = events.last() else return town.kiosks.get(kiosk)?.till.cash else 0
  if latest.kiosk == kiosk { return latest.till.cash }
  cash_after(town, events[..events.size - 1], kiosk)
}

// The bag starts empty.
pub spec fn carried_after(events: [Event]) -> Int { events.last()?.bag.cash else 0 }

spec fn from_customer(event: Event) -> Int {
  match event.outcome {
    :served(:deposit(amount)) => amount
    :served(:withdraw(amount)) => -amount
    :turned_away(_) | :visited(_) => 0
  }
}

spec fn from_runner(event: Event) -> Int {
  if event.outcome is :visited(cash_in) { cash_in } else { 0 }
}

// The cash in all the tills and the bag is what the kiosks opened with, plus what was deposited,
// less what was withdrawn. So whatever the runner did, it made none and lost none.
pub spec fn is_conserved(town: Town, events: [Event]) -> Bool {
  cash_in_tills(town, events, town.kiosks.size) + carried_after(events)
    == town.kiosks.sum(kiosk => kiosk.till.cash) + events.sum(event => from_customer(event))
}

spec fn cash_in_tills(town: Town, events: [Event], kiosks: Int) -> Int {
  if kiosks <= 0 { return 0 }
  cash_in_tills(town, events, kiosks - 1) + cash_after(town, events, kiosks - 1)
}

pub proof fn cash_is_conserved(town: Town, events: [Event], shown: Int) {
  require adds_up(town, events), 0 <= shown <= events.size
  claim is_conserved(town, events[..shown])

  if shown == 0 {
    opens_with_its_cash(town, town.kiosks.size)
  } else {
    cash_is_conserved(town, events, shown - 1)
    one_till_changes(town, events[..shown - 1], events[shown - 1], town.kiosks.size)
  }
}

proof fn opens_with_its_cash(town: Town, kiosks: Int) {
  require 0 <= kiosks <= town.kiosks.size
  claim cash_in_tills(town, [], kiosks) == town.kiosks[..kiosks].sum(kiosk => kiosk.till.cash)
}

proof fn one_till_changes(town: Town, earlier: [Event], event: Event, kiosks: Int) {
  claim cash_in_tills(town, earlier + [event], kiosks) - cash_in_tills(town, earlier, kiosks)
    == if event.kiosk < kiosks {
      event.till.cash - cash_after(town, earlier, event.kiosk)
    } else {
      0
    }
}
