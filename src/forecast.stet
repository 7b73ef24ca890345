// Works out whom an order turns away, without any events, so that a proof can compare the days of
// two towns. Only claims use this module.
import ./day { is_before }
import ./money { Request }
import ./town { Town, Visit, slot_count }

// The cash in each till and in the bag, and how many customers have been turned away.
pub spec data State { tills: List<Int>, bag: Int, turned_away: Int }

// The state just before a kiosk's turn in a slot.
pub spec fn state_at(town: Town, order: [Visit], slot: Int, kiosk: Int) -> State {
  decreases (max(slot, 0), max(kiosk, 0))
  claim result.tills.size == town.kiosks.size

  if kiosk > 0 {
    after_turn(town, order, state_at(town, order, slot, kiosk - 1), slot, kiosk - 1)
  } else if slot > 0 {
    state_at(town, order, slot - 1, town.kiosks.size)
  } else {
    State { tills: town.kiosks.map(opening => opening.till.cash), bag: 0, turned_away: 0 }
  }
}

pub spec fn turned_away_in_day(town: Town, order: [Visit]) -> Int {
  state_at(town, order, slot_count, 0).turned_away
}

// The customer who comes to this kiosk in this slot is turned away.
pub spec fn turns_away(town: Town, order: [Visit], slot: Int, kiosk: Int) -> Bool {
  state_at(town, order, slot, kiosk + 1).turned_away
    > state_at(town, order, slot, kiosk).turned_away
}

// The runner evens out the till as far as the bag allows, and then the customer comes.
spec fn after_turn(town: Town, order: [Visit], state: State, slot: Int, kiosk: Int) -> State {
  if not (0 <= slot < slot_count and 0 <= kiosk < town.kiosks.size == state.tills.size) {
    return state
  }

  total = town.kiosks[kiosk].till.cash + town.kiosks[kiosk].till.credit
  delivered = if order.has(Visit { kiosk, slot }) {
    max(min(total / 2 - state.tills[kiosk], state.bag), state.bag - town.bag_limit)
  } else {
    0
  }

  cash = state.tills[kiosk] + delivered
  asked = cash + cash_in(town.kiosks[kiosk].customers[slot])
  is_refused = town.kiosks[kiosk].customers[slot] is not none and not 0 <= asked <= total
  State {
    tills: state.tills.with_item_at(kiosk, if is_refused { cash } else { asked }),
    bag: state.bag - delivered,
    turned_away: state.turned_away + if is_refused { 1 } else { 0 },
  }
}

spec fn cash_in(customer: Request?) -> Int {
  match customer {
    some(:deposit(amount)) => amount
    some(:withdraw(amount)) => -amount
    none => 0
  }
}

// `fewer` is `town` without the customer who comes to this kiosk in this slot.
pub spec fn lacks_only(fewer: Town, town: Town, slot: Int, kiosk: Int) -> Bool {
  fewer.bag_limit == town.bag_limit
    and fewer.kiosks.size == town.kiosks.size
    and every at in 0..town.kiosks.size {
      fewer.kiosks[at].till == town.kiosks[at].till and every time in 0..slot_count {
        fewer.kiosks[at].customers[time]
          == if at == kiosk and time == slot { none } else { town.kiosks[at].customers[time] }
      }
    }
}

// Someone who is turned away moves no money, so without them everyone else fares just the same.
pub proof fn removal_changes_no_one_else(
  fewer: Town,
  town: Town,
  order: [Visit],
  slot: Int,
  kiosk: Int,
) {
  require 0 <= slot < slot_count, 0 <= kiosk < town.kiosks.size
  require lacks_only(fewer, town, slot, kiosk), turns_away(town, order, slot, kiosk)
  claim turned_away_in_day(fewer, order) == turned_away_in_day(town, order) - 1
  claim every time in 0..slot_count {
    every at in 0..town.kiosks.size {
      if time != slot or at != kiosk {
        turns_away(fewer, order, time, at) == turns_away(town, order, time, at)
      }
    }
  } by {
    states_agree(fewer, town, order, slot, kiosk, time, at)
  }

  states_agree(fewer, town, order, slot, kiosk, slot_count, 0)
}

proof fn states_agree(
  fewer: Town,
  town: Town,
  order: [Visit],
  slot: Int,
  kiosk: Int,
  time: Int,
  at: Int,
) {
  require 0 <= slot < slot_count, 0 <= kiosk < town.kiosks.size
  require lacks_only(fewer, town, slot, kiosk), turns_away(town, order, slot, kiosk)
  require time >= 0, 0 <= at <= town.kiosks.size
  decreases (time, at)

  spec with_them = state_at(town, order, time, at)
  spec without = state_at(fewer, order, time, at)
  claim without.tills == with_them.tills and without.bag == with_them.bag
  claim without.turned_away
    == with_them.turned_away - if is_before(slot, kiosk, time, at) { 1 } else { 0 }

  if at > 0 {
    states_agree(fewer, town, order, slot, kiosk, time, at - 1)
  } else if time > 0 {
    states_agree(fewer, town, order, slot, kiosk, time - 1, town.kiosks.size)
  }
}
