// What's kept from one start to the next, and its text, which README.md describes. It has orders
// and no scores, so a score can only come from playing an order.
import ./calendar { DayNumber }
import ./town { Visit, clock_time, slot_count }

const heading = "The Cash Runner progress, version 1"
const slot_times = List.filled_by(slot_count, slot => clock_time(slot))

// One day's progress. Nothing says that the runner could walk these orders, since checking that
// takes the day's puzzle, and inventing one for every kept day would be too slow.
pub data Record {
  plan: List<Visit> = [],
  last: List<Visit>? = none,
  best: List<Visit>? = none,
  hints: Size = 0,
  has_cleared_hints: Bool = false,
  is_unaided: Bool = false,
}

pub data Progress { open_day: DayNumber, days: Map<DayNumber, Record> = Map() }

// The text isn't a progress file, as this line shows.
pub data Malformed { line_number: Int }

// Days that have no progress are left out.
pub fn Progress.to_text(self) -> Text {
  var text = "{heading}\nopen {@open_day}\n"
  for number in @days.keys().sorted() {
    record = @days[number]
    if record == Record {} { continue }
    text.add("\nday {number}\n")
    if not record.plan.is_empty() { text.add(order_line("plan", record.plan)) }
    if record.last is some(order) { text.add(order_line("last", order)) }
    if record.best is some(order) { text.add(order_line("best", order)) }
    if record.hints > 0 { text.add("hints {record.hints}\n") }
    if record.has_cleared_hints { text.add("hinted\n") }
    if record.is_unaided { text.add("unaided\n") }
  }

  text
}

fn order_line(label: Str, order: [Visit]) -> Text {
  var line = Text(label)
  for visit in order { line.add(" {visit.kiosk + 1}@{clock_time(visit.slot)}") }
  line + "\n"
}

// A line that's unknown or repeated is refused, since the next save would erase it.
pub fn Progress.from_text(text: Str) -> Progress {
  lines = text.lines()
  if lines.first() != heading { fail Malformed { line_number: 1 } }
  open_day = day_after("open", lines.get(1) else "") else fail Malformed { line_number: 2 }

  var days = Map<DayNumber, Record>(), current: DayNumber? = none, labels = Set<Text>()
  for at in 2..lines.size {
    malformed = Malformed { line_number: at + 1 }
    words = lines[at].words().list()
    label = words.first() else continue
    if day_after("day", lines[at]) is some(number) and not days.has(number) {
      days[number] = Record {}
      current = number
      labels.clear()
    } else {
      number = current else fail malformed
      if not labels.add(label) { fail malformed }
      days[number] = days[number].with_line(label, words[1..]) else fail malformed
    }
  }

  Progress { open_day, days }
}

// One of a day's lines, with single spaces between its words.
pub data Line { day: DayNumber, words: Text }

// The text's lines whose order or mark wasn't kept, in order of day. `kept` has each of its days.
pub fn dropped_lines(text: Str, kept: Map<DayNumber, Record>) -> List<Line> {
  var dropped = List<Line>(), current: DayNumber? = none
  for line in text.lines() {
    words = line.words().list()
    label = words.first() else continue
    if day_after("day", line) is some(number) {
      current = number
    } else if current is some(day) and kept[day].lacks(label, words[1..]) {
      dropped.push(Line { day, words: words.join(" ") })
    }
  }

  dropped.sorted_by(line => line.day)
}

// Whether the line has an order or a mark that this record doesn't.
fn Record.lacks(self, label: Str, values: [Str]) -> Bool {
  kept: List<Visit>? = match label {
    "plan" => @plan
    "last" => @last
    "best" => @best
    "unaided" => return not @is_unaided
    else => return false
  }

  kept is none or kept != read_order(values)
}

fn day_after(label: Str, line: Str) -> DayNumber? {
  [first, number] = line.words().list() else return none
  if first == label { DayNumber.of(try number.to_int()) } else { none }
}

// Returns none if the line isn't one of a day's.
fn Record.with_line(self, label: Str, values: [Str]) -> Record? {
  is_order = values.all(is_visit)
  match (label, values) {
    ("plan", _) if is_order => Record { ..self, plan: read_order(values) else [] }
    ("last", _) if is_order => Record { ..self, last: read_order(values) }
    ("best", _) if is_order => Record { ..self, best: read_order(values) }
    ("hints", [count]) => Record { ..self, hints: try Size.of(try count.to_int()) }
    ("hinted", []) => Record { ..self, has_cleared_hints: true }
    ("unaided", []) => Record { ..self, is_unaided: true }
    else => none
  }
}

// It has the form of 2@15:00, whether or not there's such a kiosk or time.
fn is_visit(word: Str) -> Bool {
  (kiosk, some(time)) = word.cut('@') else return false
  (hour, some(minute)) = time.cut(':') else return false
  [kiosk, hour, minute].all(digits => digits.parse_digits(10) is not none)
}

// Returns none for an order that no day could have, such as one with a visit after closing.
fn read_order(visits: [Str]) -> List<Visit>? {
  var order = List<Visit>()
  for visit in visits {
    (number, time) = visit.cut('@')
    kiosk = try Size.of((try number.to_int()) - 1)
    slot = try slot_times.find((try time).pad_start("08:00".size, '0'))
    order.push(Visit { kiosk, slot })
  }

  order
}
