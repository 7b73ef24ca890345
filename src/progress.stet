// What's kept from one start to the next, and its text, which README.md describes. It has orders
// and no scores, so a score can only come from playing an order.
import ./calendar { DayNumber }
import ./town { Visit, clock_time, slot_count }

const heading = "The Cash Runner progress, version 1"
const slot_times = List.filled_by(slot_count, slot => clock_time(slot))

// One day's progress. Nothing says that the runner could walk these orders, since checking that
// takes the day's puzzle, and inventing one for every kept day would be too slow.
pub data Record {
  plan: List<Visit> = [],
  last: List<Visit>? = none,
  best: List<Visit>? = none,
  hints: Size = 0,
  has_cleared_hints: Bool = false,
  is_unaided: Bool = false,
}

pub data Progress { open_day: DayNumber, days: Map<DayNumber, Record> = Map() }

// What one of a day's lines says.
pub type Entry =
  | plan(List<Visit>)
  | last(List<Visit>)
  | best(List<Visit>)
  | impossible_order  // one that no day could have, such as one with a visit after closing
  | hints(Size)
  | hinted
  | unaided

// One of a day's lines, with single spaces between its words.
pub data Line { day: DayNumber, words: Text, entry: Entry }

// The progress that a text has, and the lines that it came from.
pub data Reading { progress: Progress, lines: List<Line> }

// The text isn't a progress file, as this line shows.
pub data Malformed { line_number: Int }

// Days that have no progress are left out.
pub fn Progress.to_text(self) -> Text {
  var text = "{heading}\nopen {@open_day}\n"
  for number in @days.keys().sorted() {
    record = @days[number]
    if record == Record {} { continue }
    text.add("\nday {number}\n")
    if not record.plan.is_empty() { text.add(order_line("plan", record.plan)) }
    if record.last is some(order) { text.add(order_line("last", order)) }
    if record.best is some(order) { text.add(order_line("best", order)) }
    if record.hints > 0 { text.add("hints {record.hints}\n") }
    if record.has_cleared_hints { text.add("hinted\n") }
    if record.is_unaided { text.add("unaided\n") }
  }

  text
}

fn order_line(label: Str, order: [Visit]) -> Text {
  var line = Text(label)
  for visit in order { line.add(" {visit.kiosk + 1}@{clock_time(visit.slot)}") }
  line + "\n"
}

// A line that's unknown or repeated is refused, since the next save would erase it.
pub fn Reading.of(text: Str) -> Reading {
  rows = text.lines()
  if rows.first() != heading { fail Malformed { line_number: 1 } }
  open_day = day_after("open", (rows.get(1) else "").words().list())
    else fail Malformed { line_number: 2 }

  var days = Map<DayNumber, Record>(), lines = List<Line>()
  var current: DayNumber? = none, labels = Set<Text>()
  for at in 2..rows.size {
    malformed = Malformed { line_number: at + 1 }
    words = rows[at].words().list()
    label = words.first() else continue
    if day_after("day", words) is some(number) and not days.has(number) {
      days[number] = Record {}
      current = number
      labels.clear()
    } else {
      day = current else fail malformed
      if not labels.add(label) { fail malformed }
      entry = read_entry(label, words[1..]) catch Unreadable {} { fail malformed }
      days[day].apply(entry)
      lines.push(Line { day, words: words.join(" "), entry })
    }
  }

  Reading { progress: Progress { open_day, days }, lines }
}

pub fn Record.apply(edit self, entry: Entry) {
  match entry {
    :plan(order) => @plan = order
    :last(order) => @last = order
    :best(order) => @best = order
    :impossible_order => {}
    :hints(count) => @hints = count
    :hinted => @has_cleared_hints = true
    :unaided => @is_unaided = true
  }
}

fn day_after(label: Str, words: [Str]) -> DayNumber? {
  [first, number] = words else return none
  if first == label { DayNumber.of(try number.to_int()) } else { none }
}

// The words don't have the form of a day's line.
type Unreadable {}

fn read_entry(label: Str, values: [Str]) -> Entry {
  match (label, values) {
    ("plan", _) => :plan(read_order(values) else return :impossible_order)
    ("last", _) => :last(read_order(values) else return :impossible_order)
    ("best", _) => :best(read_order(values) else return :impossible_order)
    ("hints", [count]) => :hints(read_count(count) else fail Unreadable {})
    ("hinted", []) => :hinted
    ("unaided", []) => :unaided
    else => fail Unreadable {}
  }
}

fn read_count(word: Str) -> Size? { Size.of(try word.to_int()) }

// Returns none if no day could have one of the visits.
fn read_order(words: [Str]) -> List<Visit>? {
  order = words.filter_map(read_visit)
  if order.size == words.size { order } else { none }
}

// Fails unless it has the form of 2@15:00, and returns none if no day has that kiosk or time.
fn read_visit(word: Str) -> Visit? {
  (kiosk, some(time)) = word.cut('@') else fail Unreadable {}
  (hour, some(minute)) = time.cut(':') else fail Unreadable {}
  number = kiosk.parse_digits(10) else fail Unreadable {}
  if [hour, minute].any(digits => digits.parse_digits(10) is none) { fail Unreadable {} }

  Visit {
    kiosk: try Size.of(number - 1),
    slot: try slot_times.find(time.pad_start("08:00".size, '0')),
  }
}
