// Rules about several steps of a playback. The game doesn't call these. They're here for their
// claims.
part of playback

// Going forward from the start shows every event once, in order, and comes to an end.
pub fn watched(events: [Event]) -> List<Event> {
  proved require is_in_order(events)
  claim never panics
  claim terminates
  claim result == events

  var playback = Playback {}, seen = List<Event>()
  while not playback.is_over(events) {
    // What has been seen is just what the playback counts as shown.
    invariant playback.fits(events) and seen == events[..playback.shown]
    decreases events.size - playback.shown + last_slot - playback.now

    playback.forward(events)
    if playback.current(events) is some(event) { seen.push(event) }
  }

  seen
}

// Each step can be taken back.
pub fn stepped_there_and_back(playback: Playback, events: [Event]) -> Playback {
  proved require is_in_order(events), playback.fits(events), not playback.is_over(events)
  claim result == playback

  var moved = copy playback
  moved.forward(events)
  moved.back(events)
  moved
}
