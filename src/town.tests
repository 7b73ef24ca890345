import ./testing/samples { order_of, small_town }

fn is_allowed(visits: [(Size, Slot)]) -> Bool { small_town().allows(order_of(visits)) }

test "the runner may do nothing" { expect is_allowed([]) }

test "the first visit waits for the walk from the bus stop" {
  expect not is_allowed([(0, 0)])
  expect is_allowed([(0, 1)])
}

test "the farm is an hour's walk from the market, in either direction" {
  expect not is_allowed([(0, 1), (1, 3)]) and is_allowed([(0, 1), (1, 4)])
  expect not is_allowed([(1, 1), (0, 3)]) and is_allowed([(1, 1), (0, 4)])
}

test "visits take a slot each, and can't go back in time" {
  expect is_allowed([(0, 5), (0, 6)])
  expect not is_allowed([(0, 5), (0, 5)])
  expect not is_allowed([(0, 15), (1, 5)])
}

test "a visit too many, or to a kiosk that isn't there, is refused" {
  expect is_allowed([(0, 1), (0, 2), (0, 19)])
  expect not is_allowed([(0, 1), (0, 2), (0, 3), (0, 19)])
  expect not is_allowed([(2, 9)])
}

expect clock_time(0) == "08:00" and clock_time(19) == "17:30"
