// Sums up puzzles, for the tests that a day's number always gives the same one.
import codec
import sha256
import /src/calendar { DayNumber, puzzle_for }
import /src/puzzle { Puzzle }

// All that makes a puzzle what it is. It's spelled out here, so that renaming a field changes
// nothing.
pub fn description(made: Puzzle) -> Text {
  setting = made.town
  var text = "bag {setting.bag_limit}, visits {setting.max_visits}\n"
  for kiosk in setting.kiosks {
    customers = kiosk.customers.map(customer => match customer {
      some(:deposit(amount)) => "+{amount}"
      some(:withdraw(amount)) => "-{amount}"
      none => "."
    })

    text.add("{kiosk.name}, {kiosk.place.title}, {kiosk.till.cash}/{kiosk.till.credit}: ")
    text.add("{customers.join(" ")}\n")
  }

  visits = made.solution.map(visit => "{visit.kiosk}@{visit.slot}")
  text + "{made.idle_score} to {made.target} by {visits.join(" ")}"
}

pub fn fingerprint(first: DayNumber, last: DayNumber) -> Text {
  var hash = sha256.Sha256.new()
  for number in first..=last { hash.add("{description(puzzle_for(number))}\n") }
  codec.hex(hash.digest()[..6])
}
