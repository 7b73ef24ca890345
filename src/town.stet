// The setting of one puzzle: its kiosks, their customers, and the visits that there's time for.
import ./money { Amount, Request, Till }

// The day runs from 08:00 to 18:00, in half hours.
pub const slot_count = 20

pub type Slot = Int where 0 <= it < slot_count

// The places are in their order along the road, half an hour apart.
pub table Place | title: Str {
  market        | "market"
  bus_stop      | "bus stop"
  farm          | "farm"
}

pub const starting_place = Place.bus_stop

pub fn slots_between(from: Place, to: Place) -> Size { (Int(from) - Int(to)).abs() }

// `customers` has the request of the customer, if any, who comes in each slot.
pub data Kiosk { name: Text, place: Place, till: Till, customers: [Request?; slot_count] }

pub data Town { kiosks: List<Kiosk>, bag_limit: Amount, max_visits: Size }

// A visit fills its slot, and comes just before that slot's customer. An *order* is a list of them.
pub data Visit { kiosk: Size, slot: Slot }

pub fn Town.place_of(self, visit: Visit) -> Place { @kiosks[visit.kiosk].place }

// Returns the first slot in which the runner could be at a kiosk, after the visit `previous` or
// from the start of the day. It may be after closing time.
pub fn Town.earliest_slot(self, previous: Visit?, kiosk: Size) -> Size {
  place = @kiosks[kiosk].place
  match previous {
    some(visit) => visit.slot + 1 + slots_between(@place_of(visit), place)
    none => slots_between(starting_place, place)
  }
}

pub fn Town.allows(self, order: [Visit]) -> Bool {
  claim result == @is_possible(order)

  if order.size > @max_visits or order.any(visit => visit.kiosk >= @kiosks.size) { return false }
  for at, visit in order {
    if visit.slot < @earliest_slot(order.get(at - 1), visit.kiosk) { return false }
  }

  true
}

// The order names only the town's kiosks, has no more visits than the day permits, and leaves the
// runner time to walk to each one.
pub spec fn Town.is_possible(self, order: [Visit]) -> Bool {
  order.size <= @max_visits
    and (every visit in order { visit.kiosk < @kiosks.size })
    and (every at in 0..order.size {
      to = Int(@kiosks[order[at].kiosk].place)
      from = if at == 0 { Int(starting_place) } else { Int(@kiosks[order[at - 1].kiosk].place) }
      free_from = if at == 0 { 0 } else { order[at - 1].slot + 1 }
      order[at].slot - free_from >= max(to - from, from - to)
    })
}

// Returns the time at which a slot starts, such as 09:30.
pub fn clock_time(slot: Slot) -> Text {
  "{(8 + slot / 2).zero_pad(2)}:{(slot % 2 * 30).zero_pad(2)}"
}
