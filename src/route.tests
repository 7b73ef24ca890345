import ./testing/samples { order_of, small_town }

test "the runner walks each stretch of the road in turn, out and back" {
  order = order_of([(0, 2), (1, 6), (0, 9)])
  expect List.filled_by(11, slot => activity(small_town(), order, slot)) == [
    :waiting(:bus_stop),
    :walking(0),
    :visiting(0),
    :waiting(:market),
    :walking(0),
    :walking(1),
    :visiting(1),
    :walking(1),
    :walking(0),
    :visiting(0),
    :waiting(:market),
  ]
}
