// What each edit asks for, and which orders would grant it. Only claims use this module.
import ./plan { Edit, Plan }
import ./town { Town, Visit }

pub spec data Asked { kiosk: Int, slot: Int }

// The edit has something to act on. It may still be refused for lack of time.
pub spec fn applies(town: Town, plan: Plan, change: Edit) -> Bool {
  match change {
    :add(kiosk) => kiosk < town.kiosks.size and plan.order.size < town.max_visits
    :swap_back => plan.selected > 0
    :swap_forward => plan.selected + 1 < plan.order.size
    else => plan.order.size > 0
  }
}

pub spec fn size_after(plan: Plan, change: Edit) -> Int {
  match change {
    :add(_) => plan.order.size + 1
    :remove => plan.order.size - 1
    :clear => 0
    else => plan.order.size
  }
}

pub spec fn selection_after(plan: Plan, change: Edit) -> Int {
  last = plan.order.size - 1
  match change {
    :add(_) => if plan.order.is_empty() { 0 } else { plan.selected + 1 }
    :remove => max(plan.selected - 1, 0)
    :clear => 0
    :earlier | :later | :previous_kiosk | :next_kiosk => plan.selected
    :swap_back => plan.selected - 1
    :swap_forward => plan.selected + 1
    :select_previous => if plan.selected == 0 { last } else { plan.selected - 1 }
    :select_next => if plan.selected == last { 0 } else { plan.selected + 1 }
  }
}

// The visit that would be at this position after the edit, if walking took no time. A new one asks
// for the start of the day.
pub spec fn asked(town: Town, plan: Plan, change: Edit, at: Int) -> Asked {
  was = visit_at(plan, at)
  is_selected = at == plan.selected
  focus = selection_after(plan, change)
  last_kiosk = town.kiosks.size - 1
  match change {
    :add(kiosk) if at == focus => Asked { kiosk, slot: 0 }
    :add(_) if at > focus => visit_at(plan, at - 1)
    :remove if at >= plan.selected => visit_at(plan, at + 1)
    :earlier if is_selected => Asked { ..was, slot: was.slot - 1 }
    :later if is_selected => Asked { ..was, slot: was.slot + 1 }
    :previous_kiosk if is_selected => Asked {
      ..was,
      kiosk: if was.kiosk == 0 { last_kiosk } else { was.kiosk - 1 },
    }
    :next_kiosk if is_selected => Asked {
      ..was,
      kiosk: if was.kiosk == last_kiosk { 0 } else { was.kiosk + 1 },
    }
    :swap_back | :swap_forward if is_selected => Asked { ..was, kiosk: visit_at(plan, focus).kiosk }
    :swap_back | :swap_forward if at == focus => Asked {
      ..was,
      kiosk: visit_at(plan, plan.selected).kiosk,
    }
    else => was
  }
}

spec fn visit_at(plan: Plan, at: Int) -> Asked {
  Asked { kiosk: plan.order.get(at)?.kiosk else 0, slot: plan.order.get(at)?.slot else 0 }
}

// How far a visit is from the slot that was asked for, in the direction in which this edit makes
// room. Only `:earlier` moves visits back.
pub spec fn shift(town: Town, plan: Plan, change: Edit, at: Int, visit: Visit) -> Int {
  wanted = asked(town, plan, change, at).slot
  if change is :earlier { wanted - visit.slot } else { visit.slot - wanted }
}

// The runner could walk this order, and it has the visits that the edit asks for, in their slots or
// moved to make room.
pub spec fn grants(town: Town, plan: Plan, change: Edit, order: [Visit]) -> Bool {
  applies(town, plan, change)
    and town.is_possible(order)
    and order.size == size_after(plan, change)
    and every at, visit in order {
      visit.kiosk == asked(town, plan, change, at).kiosk
        and shift(town, plan, change, at, visit) >= 0
    }
}
