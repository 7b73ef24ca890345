// How far a day has played out on the screen.
part proofs/playback

import ./day { Event, is_in_order }
import ./town { Slot, slot_count }

const last_slot = slot_count - 1

// The first `shown` events have happened, and the clock is at `now`.
pub data Playback { shown: Size = 0, now: Slot = 0, is_paused: Bool = false }

// Nothing from a later slot has been shown, and nothing from an earlier one has been passed over.
pub spec fn Playback.fits(self, events: [Event]) -> Bool {
  @shown <= events.size and every at, event in events {
    if at < @shown { event.slot <= @now } else { event.slot >= @now }
  }
}

pub fn Playback.at_end(events: [Event]) -> Playback {
  claim result.fits(events) and result.is_over(events)

  Playback { shown: events.size, now: last_slot }
}

pub fn Playback.is_over(self, events: [Event]) -> Bool {
  @shown == events.size and @now == last_slot
}

// Shows the next event, or moves the clock on if this slot has no more.
pub fn Playback.forward(edit self, events: [Event]) {
  proved require is_in_order(events), @fits(events)
  claim @fits(events)

  if events.get(@shown) is some(next) and next.slot == @now {
    @shown += 1
  } else if @now < last_slot {
    @now += 1
  }
}

// Undoes `forward`.
pub fn Playback.back(edit self, events: [Event]) {
  proved require is_in_order(events), @fits(events)
  claim @fits(events)

  if @current(events) is not none { @shown -= 1 } else if @now > 0 { @now -= 1 }
}

// Returns the event that has just happened, unless the clock has moved on since.
pub fn Playback.current(self, events: [Event]) -> Event? {
  latest = try events.get(@shown - 1)
  if latest.slot == @now { latest } else { none }
}

// How long to wait before going forward. A visit or a lost customer is given time to sink in.
pub fn Playback.delay(self, events: [Event]) -> Duration {
  match @current(events)?.outcome {
    some(:visited(_)) => 900ms
    some(:turned_away(_)) => 600ms
    some(:served(_)) => 250ms
    none => 150ms
  }
}
