import ./testing/samples { kiosk, small_town }

test "it finds the order that serves everyone, with no visit to spare" {
  order = good_order(small_town())
  expect order.map(visit => visit.kiosk) == [0, 1]
  expect served_count(play(small_town(), order)) == 4
}

test "it keeps to the number of visits" {
  expect good_order(Town { ..small_town(), max_visits: 1 }).size == 1
  expect good_order(Town { ..small_town(), max_visits: 0 }).is_empty()
}

test "it makes a visit that only pays off later" {
  kiosks = [
    kiosk("Rich", :market, [(2, :deposit(4))]),
    kiosk("Poor", :farm, [(9, :withdraw(4)), (12, :withdraw(4))]),
  ]
  order = good_order(Town { kiosks, bag_limit: 6, max_visits: 2 })
  expect order.map(visit => visit.kiosk) == [0, 1]
}

test "the runner stays put if nothing helps" {
  expect good_order(Town { ..small_town(), bag_limit: 0 }).is_empty()
  expect good_order(Town { ..small_town(), kiosks: [] }).is_empty()
}
