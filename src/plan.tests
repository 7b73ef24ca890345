import ./testing/samples { order_of, small_town }

fn plan_of(visits: [(Size, Slot)], selected: Size) -> Plan {
  Plan { order: order_of(visits), selected }
}

fn Plan.after(self, change: Edit) -> Plan { @edited(small_town(), change) }

test "a new visit comes as soon as it can after the selected one" {
  expect Plan {}.after(:add(0)) == plan_of([(0, 1)], 0)
  expect plan_of([(0, 5)], 0).after(:add(1)) == plan_of([(0, 5), (1, 8)], 1)
  expect plan_of([(0, 5), (0, 7)], 0).after(:add(1)) == plan_of([(0, 5), (1, 8), (0, 11)], 1)
}

test "a visit that can't be added says why" {
  expect Plan {}.after(:add(2)) fails :no_such_kiosk
  expect plan_of([(0, 1), (0, 2), (0, 3)], 0).after(:add(0)) fails :no_visits_left
  expect plan_of([(0, 17)], 0).after(:add(1)) fails :after_closing
}

test "moving a visit moves its neighbors only if it must" {
  expect plan_of([(0, 5), (1, 9)], 0).after(:later) == plan_of([(0, 6), (1, 9)], 0)
  expect plan_of([(0, 6), (1, 9)], 0).after(:later) == plan_of([(0, 7), (1, 10)], 0)
  expect plan_of([(0, 5), (1, 9)], 1).after(:earlier) == plan_of([(0, 5), (1, 8)], 1)
  expect plan_of([(0, 5), (1, 8)], 1).after(:earlier) == plan_of([(0, 4), (1, 7)], 1)
}

test "no visit is pushed off either end of the day" {
  expect plan_of([(0, 1), (1, 4)], each(0, 1)).after(:earlier) fails :before_opening
  expect plan_of([(0, 16), (1, 19)], each(0, 1)).after(:later) fails :after_closing
}

test "two visits swap their kiosks, and the selection follows" {
  expect plan_of([(0, 5), (1, 9)], 0).after(:swap_forward) == plan_of([(1, 5), (0, 9)], 1)
  expect plan_of([(0, 5), (1, 9)], 1).after(:swap_back) == plan_of([(1, 5), (0, 9)], 0)
  expect plan_of([(0, 5)], 0).after(each(:swap_back, :swap_forward)) fails :nothing_to_swap
}

test "a visit that moves to another kiosk makes time for the walk" {
  moved = plan_of([(0, 5), (0, 6)], 1).after(each(:previous_kiosk, :next_kiosk))
  expect moved == plan_of([(0, 5), (1, 8)], 1)
}

test "removing a visit leaves the others where they were" {
  expect plan_of([(0, 5), (1, 9), (0, 12)], 1).after(:remove) == plan_of([(0, 5), (0, 12)], 0)
  expect plan_of([(0, 5)], 0).after(:remove) == Plan {}
  expect plan_of([(0, 5), (1, 9)], 1).after(:clear) == Plan {}
  expect Plan {}.after(:remove) fails :nothing_selected
}

test "the selection goes around" {
  three = plan_of([(0, 1), (0, 2), (0, 3)], 0)
  expect three.after(:select_previous).selected == 2
  expect three.after(:select_previous).after(:select_next) == three
  expect three.after(:select_next).selected == 1
}

test "no edits make an order that the runner can't walk" (changes: List<Edit>) {
  var plan = plan_of([(0, 2), (1, 17)], 0)
  for change in changes {
    plan = plan.after(change) catch _ { continue }
    expect small_town().allows(plan.order) and plan.selected < max(plan.order.size, 1)
  }
}
