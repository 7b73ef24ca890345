// How wishes compare with orders, for the proof of `Plan.edited`.
part of plan

spec fn names_kiosks(town: Town, wishes: [Wish]) -> Bool {
  every wish in wishes { wish.kiosk < town.kiosks.size }
}

// The first slot in which the runner could grant this wish, if the one before it was granted.
spec fn soonest(town: Town, wishes: [Wish], at: Int) -> Int {
  require 0 <= at < wishes.size, names_kiosks(town, wishes)

  to = town.kiosks[wishes[at].kiosk].place
  if at == 0 { return slots_between(starting_place, to) }
  wishes[at - 1].slot + 1 + slots_between(town.kiosks[wishes[at - 1].kiosk].place, to)
}

spec fn leaves_time(town: Town, wishes: [Wish]) -> Bool {
  names_kiosks(town, wishes) and every at, wish in wishes { wish.slot >= soonest(town, wishes, at) }
}

spec fn is_pulled_from(pulled: [Wish], wishes: [Wish]) -> Bool {
  pulled.size == wishes.size and every at, wish in wishes {
    pulled[at].kiosk == wish.kiosk and pulled[at].slot <= wish.slot
  }
}

spec fn is_no_sooner(order: [Visit], wishes: [Wish]) -> Bool {
  order.size == wishes.size and every at, wish in wishes {
    order[at].kiosk == wish.kiosk and order[at].slot >= wish.slot
  }
}

// The order may go on after these wishes.
spec fn is_no_later(order: [Visit], wishes: [Wish]) -> Bool {
  order.size >= wishes.size and every at, wish in wishes {
    order[at].kiosk == wish.kiosk and order[at].slot <= wish.slot
  }
}

// Every order that the runner could walk can be entered, by adding each visit and moving it later.
// The game doesn't call this. It's here for its claims.
pub fn entered(town: Town, order: [Visit]) -> Plan {
  proved require town.is_possible(order)
  claim never panics
  claim terminates
  claim succeeds and result.order == order

  var plan = Plan.empty()
  for done, visit in order {
    invariant plan.order == order[..done] and plan.selected == max(done - 1, 0)

    prove grants(town, plan, :add(visit.kiosk), order[..=done])
    plan = plan.edited(town, :add(visit.kiosk))
    while plan.order[done].slot < visit.slot {
      invariant plan.order.size == done + 1 and plan.selected == done
      invariant plan.order[..done] == order[..done] and town.is_possible(plan.order)
      invariant plan.order[done].kiosk == visit.kiosk and plan.order[done].slot <= visit.slot
      decreases visit.slot - plan.order[done].slot

      prove grants(town, plan, :later, order[..=done])
      plan = plan.edited(town, :later)
    }
  }

  plan
}
