// The order that the player is arranging, and the edits that they can make to it.
import ./town { Slot, Town, Visit, slots_between }

pub type Edit =
  | add(kiosk: Size)
  | remove
  | clear
  | earlier
  | later
  | previous_kiosk
  | next_kiosk
  | swap_back
  | swap_forward
  | select_previous
  | select_next

pub table Refusal  | message: Str {
  no_visits_left   | "There are no visits left today. Move one, or remove it with x."
  no_such_kiosk    | "There's no such kiosk."
  nothing_selected | "There are no visits yet. Press a kiosk's number to add one."
  nothing_to_swap  | "There's no visit on that side to swap with."
  before_opening   | "The runner can't get there any sooner."
  after_closing    | "The runner couldn't finish before closing time."
}

// Edits act on the `selected` visit. It's 0 if there are none.
pub data Plan { order: List<Visit> = [], selected: Size = 0 }

pub fn Plan.selected_visit(self) -> Visit? { @order.get(@selected) }

// A visit that an edit asks for, whose slot may be too soon or outside the day.
data Wish { kiosk: Size, slot: Int }

// Returns the plan after an edit. Other visits move only as far as they must to make room for it.
pub fn Plan.edited(self, town: Town, change: Edit) -> Plan {
  require town.allows(@order)
  claim if succeeds { town.is_possible(result.order) }

  var wishes = @order.map(visit => Wish { kiosk: visit.kiosk, slot: visit.slot }), at = @selected
  if wishes.is_empty() and change is not :add(_) { fail Refusal.nothing_selected }
  match change {
    :add(kiosk) => {
      if kiosk >= town.kiosks.size { fail Refusal.no_such_kiosk }
      if wishes.size >= town.max_visits { fail Refusal.no_visits_left }
      if not wishes.is_empty() { at += 1 }
      wishes.insert(at, Wish { kiosk, slot: 0 })
    }
    :remove => {
      _ = wishes.remove(at)
      at = max(at - 1, 0)
    }
    :clear => return Plan {}
    :earlier => {
      wishes[at].slot -= 1
      pull_earlier(town, edit wishes[..=at])
    }
    :later => wishes[at].slot += 1
    :previous_kiosk => wishes[at].kiosk = (wishes[at].kiosk - 1).floor_mod(town.kiosks.size)
    :next_kiosk => wishes[at].kiosk = (wishes[at].kiosk + 1) % town.kiosks.size
    :swap_back | :swap_forward => {
      other = if change is :swap_back { at - 1 } else { at + 1 }
      if not 0 <= other < wishes.size { fail Refusal.nothing_to_swap }
      (wishes[at].kiosk, wishes[other].kiosk) = (wishes[other].kiosk, wishes[at].kiosk)
      at = other
    }
    :select_previous => at = (at - 1).floor_mod(wishes.size)
    :select_next => at = (at + 1) % wishes.size
  }

  Plan { order: schedule(town, wishes), selected: at }
}

// Moves the visits before the last one, so that the runner has time to get to it.
fn pull_earlier(town: Town, edit wishes: [Wish]) {
  for at in reverse 1..wishes.size {
    walk =
      slots_between(town.kiosks[wishes[at - 1].kiosk].place, town.kiosks[wishes[at].kiosk].place)
    wishes[at - 1].slot = min(wishes[at - 1].slot, wishes[at].slot - walk - 1)
  }

  if wishes[0].slot < town.earliest_slot(none, wishes[0].kiosk) { fail Refusal.before_opening }
}

// Gives each visit the slot that it asks for, or the first one after it that the runner can make.
fn schedule(town: Town, wishes: [Wish]) -> List<Visit> {
  var order = List<Visit>()
  for Wish { kiosk, slot } in wishes {
    reached = max(slot, town.earliest_slot(order.last(), kiosk))
    order.push(Visit { kiosk, slot: Slot.of(reached) else fail Refusal.after_closing })
  }

  order
}
