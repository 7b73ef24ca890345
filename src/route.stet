// Where the runner is in each slot of the day, for drawing.
import ./town { Place, Slot, Town, Visit, slots_between, starting_place }

// A walk is on the stretch of road from `Place.all[stretch]` to the next place.
pub type Activity = waiting(Place) | walking(stretch: Size) | visiting(kiosk: Size)

// The runner sets off for each visit at the last moment.
pub fn activity(town: Town, order: [Visit], slot: Slot) -> Activity {
  previous = order.last_where(visit => visit.slot < slot)
  from = if previous is some(visit) { town.place_of(visit) } else { starting_place }
  next = order.first_where(visit => visit.slot >= slot) else return :waiting(from)
  to = town.place_of(next)
  slots_left = next.slot - slot
  if slots_left == 0 { return :visiting(next.kiosk) }
  if slots_left > slots_between(from, to) { return :waiting(from) }
  :walking(if Int(from) < Int(to) { Int(to) - slots_left } else { Int(to) + slots_left - 1 })
}
