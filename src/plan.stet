// The order that the player is arranging, and the edits that they can make to it.
part proofs/plan

import ./editing { applies, grants, selection_after, shift }
import ./town { Slot, Town, Visit, slot_count, slots_between, starting_place }

pub type Edit =
  | add(kiosk: Size)
  | remove
  | clear
  | earlier
  | later
  | previous_kiosk
  | next_kiosk
  | swap_back
  | swap_forward
  | select_previous
  | select_next

pub table EditRefusal | message: Str {
  no_visits_left      | "There are no visits left today. Move one, or remove it with x."
  no_such_kiosk       | "There's no such kiosk."
  nothing_selected    | "There are no visits yet. Press a kiosk's number to add one."
  nothing_to_swap     | "There's no visit on that side to swap with."
  before_opening      | "The runner can't get there any sooner."
  after_closing       | "The runner couldn't finish before closing time."
}

// Edits act on the `selected` visit. It's 0 if there are none.
pub type Plan { pub readonly order: List<Visit> = [], pub readonly selected: Size = 0 }
  claim @selected < max(@order.size, 1)

pub fn Plan.empty() -> Plan { Plan {} }

pub fn Plan.of(order: [Visit]) -> Plan {
  claim result.order == order and result.selected_visit() == order.last()

  Plan { order, selected: max(order.size - 1, 0) }
}

pub fn Plan.selected_visit(self) -> Visit? { @order.get(@selected) }

// A visit that an edit asks for, whose slot may be too soon or outside the day.
data Wish { kiosk: Size, slot: Int }

// Returns the plan after an edit. Other visits move only as far as they must to make room for it.
pub fn Plan.edited(self, town: Town, change: Edit) -> Plan {
  require town.allows(@order)
  claim never panics
  claim if succeeds { town.is_possible(result.order) }

  // An edit does what it says.
  claim if succeeds { grants(town, self, change, result.order) }
  claim if succeeds { result.selected == selection_after(self, change) }

  // It's refused only if no order would grant it, and no such order moves any visit less.
  claim every other: List<Visit> {
    if grants(town, self, change, other) {
      succeeds and every at, visit in result.order {
        shift(town, self, change, at, visit) <= shift(town, self, change, at, other[at])
      }
    }
  }

  // A refusal blames the time of day only if that's what stands in the way.
  claim (fails :before_opening) == (fails and applies(town, self, change) and change is :earlier)
  claim (fails :after_closing) == (fails and applies(town, self, change) and change is not :earlier)

  // Selecting and removing never disturb the visits that the player has placed.
  claim if change is :select_previous | :select_next and not @order.is_empty() {
    succeeds and result.order == @order
  }

  claim if change is :remove and not @order.is_empty() {
    succeeds and result.order == @order.without(@selected)
  }

  var wishes = @order.map(visit => Wish { kiosk: visit.kiosk, slot: visit.slot }), at = @selected
  if wishes.is_empty() and change is not :add(_) { fail EditRefusal.nothing_selected }
  match change {
    :add(kiosk) => {
      if kiosk >= town.kiosks.size { fail EditRefusal.no_such_kiosk }
      if wishes.size >= town.max_visits { fail EditRefusal.no_visits_left }
      if not wishes.is_empty() { at += 1 }
      wishes.insert(at, Wish { kiosk, slot: 0 })
    }
    :remove => {
      _ = wishes.remove(at)
      at = max(at - 1, 0)
    }
    :clear => return Plan {}
    :earlier => {
      wishes[at].slot -= 1
      pull_earlier(town, edit wishes[..=at])
    }
    :later => wishes[at].slot += 1
    :previous_kiosk => wishes[at].kiosk = (wishes[at].kiosk - 1).floor_mod(town.kiosks.size)
    :next_kiosk => wishes[at].kiosk = (wishes[at].kiosk + 1) % town.kiosks.size
    :swap_back | :swap_forward => {
      other = if change is :swap_back { at - 1 } else { at + 1 }
      if not 0 <= other < wishes.size { fail EditRefusal.nothing_to_swap }
      (wishes[at].kiosk, wishes[other].kiosk) = (wishes[other].kiosk, wishes[at].kiosk)
      at = other
    }
    :select_previous => at = (at - 1).floor_mod(wishes.size)
    :select_next => at = (at + 1) % wishes.size
  }

  Plan { order: schedule(town, wishes), selected: at }
}

// Moves the visits before the last one, so that the runner has time to get to it.
fn pull_earlier(town: Town, edit wishes: [Wish]) {
  proved require wishes.size > 0,
    names_kiosks(town, wishes),
    every wish in wishes { wish.slot >= -1 }
  claim never panics
  claim is_pulled_from(wishes, old wishes), wishes.last() == (old wishes).last()
  claim if succeeds { leaves_time(town, wishes) }
  claim every other: List<Visit> {
    if town.is_possible(other) and is_no_later(other, old wishes) {
      succeeds and is_no_later(other, wishes)
    }
  }

  for at in reverse 1..wishes.size {
    invariant is_pulled_from(wishes, old wishes), wishes.last() == (old wishes).last()
    invariant every i, wish in wishes { wish.slot >= -3 * (wishes.size - i) }
    invariant every i in at..wishes.size { wishes[i].slot >= soonest(town, wishes, i) }
    invariant every other: List<Visit> {
      if town.is_possible(other) and is_no_later(other, old wishes) { is_no_later(other, wishes) }
    }

    walk =
      slots_between(town.kiosks[wishes[at - 1].kiosk].place, town.kiosks[wishes[at].kiosk].place)
    wishes[at - 1].slot = min(wishes[at - 1].slot, wishes[at].slot - walk - 1)
  }

  if wishes[0].slot < town.earliest_slot(none, wishes[0].kiosk) { fail EditRefusal.before_opening }
}

// Gives each visit the slot that it asks for, or the first one after it that the runner can make.
fn schedule(town: Town, wishes: [Wish]) -> List<Visit> {
  proved require wishes.size <= town.max_visits, names_kiosks(town, wishes)
  claim never panics
  claim if succeeds { town.is_possible(result) and is_no_sooner(result, wishes) }
  claim if leaves_time(town, wishes) and (every wish in wishes { wish.slot < slot_count }) {
    succeeds and is_no_later(result, wishes)
  }

  claim every other: List<Visit> {
    if town.is_possible(other) and is_no_sooner(other, wishes) {
      succeeds and every at, visit in result { visit.slot <= other[at].slot }
    }
  }

  var order = List<Visit>()
  for done, Wish { kiosk, slot } in wishes {
    invariant town.is_possible(order), is_no_sooner(order, wishes[..done])
    invariant if leaves_time(town, wishes) { is_no_later(order, wishes[..done]) }
    invariant every other: List<Visit> {
      if town.is_possible(other) and is_no_sooner(other, wishes) {
        every at, visit in order { visit.slot <= other[at].slot }
      }
    }

    reached = max(slot, town.earliest_slot(order.last(), kiosk))
    order.push(Visit { kiosk, slot: Slot.of(reached) else fail EditRefusal.after_closing })
  }

  order
}
