import ./testing/samples { order_of, small_town }

test "it shows every event once, at its time, and each step can be taken back" {
  events = day.play(small_town(), order_of([(0, 2), (1, 12), (1, 19)]))
  var playback = Playback {}, seen = List<Event>()
  while not playback.is_over(events) {
    before = playback
    playback.forward(events)
    if playback.current(events) is some(event) { seen.push(event) }

    var undone = copy playback
    undone.back(events)
    expect undone == before
  }

  expect seen == events and playback == Playback.at_end(events)
}

test "it stops at each end of the day" {
  events = day.play(small_town(), [])
  var first = Playback {}, last = Playback.at_end(events)
  first.back(events)
  last.forward(events)
  expect first == Playback {} and last == Playback.at_end(events)
}
