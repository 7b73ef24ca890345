// Checks that the first 52 weeks have the puzzles that they've always had. A small change to the
// search may alter just one day in thirty, which the few weeks in src/calendar.tests can miss.
import ./fingerprints { fingerprint }

const days_per_quarter = 91
const quarters: List<Text> = ["3ea0c072d8e9", "b0bce95dca51", "cfa9e6371145", "f6013038793d"]

fn main() {
  for quarter, expected in quarters {
    (first, last) = (quarter * days_per_quarter + 1, (quarter + 1) * days_per_quarter)
    if fingerprint(first, last) != expected {
      panic("a day from {first} to {last} has a new puzzle")
    }
  }
}
