// Where the runner is in each slot of the day, for drawing.
import ./town { Place, Slot, Town, Visit, slots_between, starting_place }

// A walk is on the stretch of road from `Place.all[stretch]` to the next place.
pub type Activity = waiting(Place) | walking(stretch: Size) | visiting(kiosk: Size)

// The runner sets off for each visit at the last moment.
pub fn activity(town: Town, order: [Visit], slot: Slot) -> Activity {
  previous = order.last_where(visit => visit.slot < slot)
  from = if previous is some(visit) { town.place_of(visit) } else { starting_place }
  next = order.first_where(visit => visit.slot >= slot) else return :waiting(from)
  to = town.place_of(next)
  slots_left = next.slot - slot
  if slots_left == 0 { return :visiting(next.kiosk) }
  if slots_left > slots_between(from, to) { return :waiting(from) }
  :walking(if Int(from) < Int(to) { Int(to) - slots_left } else { Int(to) + slots_left - 1 })
}

// How far along the road the runner is drawn, in half stretches from the market.
spec fn position(town: Town, doing: Activity) -> Int {
  match doing {
    :waiting(place) => 2 * Int(place)
    :walking(stretch) => 2 * stretch + 1
    :visiting(kiosk) => 2 * Int(town.kiosks.get(kiosk)?.place else starting_place)
  }
}

// The runner is drawn at a kiosk for just the order's visits, and never skips a stretch of the
// road.
pub proof fn keeps_to_the_road(town: Town, order: [Visit], slot: Slot, kiosk: Size) {
  require town.is_possible(order)

  spec now = activity(town, order, slot)
  spec before = if slot == 0 {
    Activity.waiting(starting_place)
  } else {
    activity(town, order, slot - 1)
  }

  claim (now == :visiting(kiosk)) == order.has(Visit { kiosk, slot })
  claim (position(town, now) - position(town, before)).abs()
    <= (if now is :walking(_) { 1 } else { 0 }) + (if before is :walking(_) { 1 } else { 0 })

  visits_are_in_order(town, order)
}

proof fn visits_are_in_order(town: Town, order: [Visit]) {
  require town.is_possible(order)
  claim every later in 0..order.size {
    every earlier in 0..later { order[earlier].slot < order[later].slot }
  }
}
