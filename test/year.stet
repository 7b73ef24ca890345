// Checks that the first 52 weeks have the puzzles that they've always had. A small change to the
// search may alter just one day in thirty, which the few weeks in src/calendar.tests can miss.
import cores
import ./fingerprints { fingerprint }

const days_per_quarter = 91
const quarters: List<Text> = ["3ea0c072d8e9", "b0bce95dca51", "cfa9e6371145", "f6013038793d"]

fn main() -> u8 {
  found = cores.map(
    List.filled_by(quarters.size, quarter => quarter * days_per_quarter),
    before => { fingerprint(before + 1, before + days_per_quarter) },
  )

  if found == quarters { return 0 }
  Console.print("Some days have new puzzles. The quarters were {quarters}, and are now {found}.")
  1
}
