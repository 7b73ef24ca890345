import ./testing/samples { order_of }

const example = """
    The Cash Runner progress, version 1
    open 2

    day 1
    plan 1@10:00
    last
    best 1@10:00 2@15:00
    hints 1
    unaided

    day 10
    hints 2

    """

fn progress_in(text: Str) -> Progress { Reading.of(text).progress }

fn example_progress() -> Progress {
  var days = Map<DayNumber, Record>()
  days[10] = Record { hints: 2 }
  days[1] = Record {
    plan: order_of([(0, 4)]),
    last: order_of([]),
    best: order_of([(0, 4), (1, 14)]),
    hints: 1,
    is_unaided: true,
  }

  Progress { open_day: 2, days }
}

// Players have files like this one, so later versions have to go on reading it.
test "the text has each day that has any progress, in order" {
  var progress = example_progress()
  expect progress_in(example) == progress
  progress.days[2] = Record {}
  expect progress.to_text() == example
}

test "a day that has only cleared hints is kept" {
  var progress = example_progress()
  progress.days[11] = Record { has_cleared_hints: true }
  text = example + "\nday 11\nhinted\n"
  expect progress.to_text() == text and progress_in(text) == progress
}

test "any progress reads back as it was written" (progress: Progress) {
  var expected = copy progress
  expected.days.retain((_, record) => record != Record {})
  expect progress_in(progress.to_text()) == expected
}

test "an editor's spaces and line endings change nothing" {
  (plain, edited) = each(("\n", "\r\n"), ("\n\n", "\n \n\n"), ("plan ", "  plan\t "))
  expect progress_in(example.replace(plain, edited)) == example_progress()
}

test "an order with a visit that no day could have is dropped, and the rest stays" {
  visit = each("2@18:00", "2@07:30", "2@15:10", "0@15:00", "9223372036854775807@15:00")
  var expected = example_progress()
  expected.days[1].best = none
  expect progress_in(example.replace("2@15:00", visit)) == expected
}

test "anything else is refused, with the line that's at fault" {
  cases: List<(Text, Text, Int)> = [
    (example, "", 1),
    (example, "buy milk", 1),
    (example, heading, 2),
    ("version 1", "version 2", 1),
    ("open 2", "open 0", 2),
    ("open 2", "day 2", 2),
    ("day 1\n", "", 4),
    ("day 10", "day 1", 11),
    ("day 10", "day ten", 11),
    ("last", "plan", 6),
    ("last", "score 12", 6),
    ("2@15:00", "2@15", 7),
    ("hints 1", "hints -1", 8),
    ("hints 1", "hinted 1", 8),
    ("unaided", "unaided no", 9),
  ]
  (good, bad, line) = each(cases)
  expect progress_in(example.replace(good, bad)) fails Malformed { line_number: line }
}

test "a damaged file is refused, or else can be saved and read again" (at: u8, junk: Text) {
  cut = Int(at) % example.size
  progress = progress_in(example[..cut] + junk + example[cut + 1..]) catch _ { return }
  expect progress_in(progress.to_text()).to_text() == progress.to_text()
}
