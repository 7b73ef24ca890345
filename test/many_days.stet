// Checks that with 2,000 days kept, starting and each key take under a second.
import io
import ./played

const kept_days = 2000

// The runner could walk this on any day.
const order = "1@10:00 2@15:00"

fn check_time(what: Str, since: MonotonicTime) {
  took = Clock.monotonic() - since
  Console.print("{what} took {took}")
  if took >= 1s { panic("that's too slow") }
}

fn main() {
  var text = "The Cash Runner progress, version 1\nopen 1001\n"
  for number in 1..=kept_days {
    text.add("\nday {number}\nplan {order}\nlast {order}\nbest {order}\nhints 1\n")
  }

  io.save("progress", text)

  started = Clock.monotonic()
  var game = played.start()
  game.wait_for("Day 1001:")
  check_time("starting", started)

  steps: List<(Text, Text)> = [
    ("x", "Runner 1 of 6"),
    ("r", "Runner 0 of 6"),
    ("b", "Runner 2 of 6"),
    ("\r", "So far"),
    ("w", "Week 143:"),
    ("\x1b[C", "Week 144:"),
    ("\r", "Visit 2:"),
    ("n", "Day 1009:"),
  ]
  for (key, shown) in steps {
    pressed = Clock.monotonic()
    game.type_in(key)
    game.wait_for(shown)
    check_time(shown, pressed)
  }

  game.quit()
  expected =
    text.replace("open 1001", "open 1009").replace("hints 1\n\nday 1002\n", "hinted\n\nday 1002\n")
  if io.read_text("progress") != expected { panic("some days weren't kept as they were") }
}
