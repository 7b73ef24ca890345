// Draws a day as a timeline. Each kiosk has three rows, which read downward like a sum: what the
// runner exchanged, what the customer wanted, and the cash that was left, or a × if the
// customer was turned away.
import extra/tui { Frame, Style }
import ./day { Event }
import ./money { Request, Till }
import ./route
import ./styles
import ./town { Slot, Town, Visit, clock_time, slot_count }

const label_width = 19
const slot_width = 3
const rows_per_kiosk = 3
const gauge_width = 8

pub const width = label_width + slot_width * slot_count + 1

pub fn height(town: Town) -> Size { route_row(town) + 2 }

fn column_of(slot: Slot) -> Int { label_width + slot_width * slot }
fn visit_row(kiosk: Size) -> Size { 1 + rows_per_kiosk * kiosk }
fn route_row(town: Town) -> Size { visit_row(town.kiosks.size) + 1 }

// With a `now`, this draws the day so far, and the gauges follow it. Otherwise it draws the whole
// day, and the gauges show how the kiosks open.
pub fn draw(edit frame: Frame, town: Town, events: [Event], now: Slot? = none) {
  frame.put(3, 0, "cash", styles.cash)
  frame.put(11, 0, "credit", styles.credit)
  for slot in 0..slot_count by 2 {
    is_this_hour = now is some(current) and current / 2 == slot / 2
    frame.put(
      column_of(slot) + 1,
      0,
      clock_time(slot),
      if is_this_hour { styles.strong } else { styles.muted },
    )
  }

  for kiosk in 0..town.kiosks.size {
    draw_kiosk(edit frame, town, kiosk, events.filter(event => event.kiosk == kiosk), now)
  }

  draw_bag(edit frame, town, events, now)
}

// Marks each visit on its kiosk's row, and draws the route below.
pub fn draw_order(
  edit frame: Frame,
  town: Town,
  order: [Visit],
  events: [Event],
  selected: Visit?,
) {
  frame.put(1, route_row(town), "@ Runner", styles.runner)
  frame.append(" {order.size} of {town.max_visits}", styles.muted)
  for slot in 0..slot_count {
    (mark, style) = match route.activity(town, order, slot) {
      :waiting(_) => (cell("·"), styles.muted)
      :walking(_) => (cell("»"), styles.runner)
      :visiting(kiosk) => {
        visit_style = if selected == Visit { kiosk, slot } {
          styles.selected
        } else {
          styles.runner
        }

        mark_visit(edit frame, Visit { kiosk, slot }, "@", events, visit_style)
        (cell("@{kiosk + 1}"), visit_style)
      }
    }

    frame.put(column_of(slot), route_row(town), mark, style)
  }
}

pub fn draw_hints(edit frame: Frame, hints: [Visit], events: [Event]) {
  for hint in hints { mark_visit(edit frame, hint, "?", events, styles.hint) }
}

// Puts a mark on the kiosk's row, with what was exchanged if this visit is among the events.
fn mark_visit(edit frame: Frame, visit: Visit, mark: Str, events: [Event], style: Style) {
  // A visit comes before the customer who shares its slot.
  first = events.first_where(event => event.kiosk == visit.kiosk and event.slot == visit.slot)
  exchanged = if first?.outcome is some(:visited(cash_in)) { signed(cash_in) } else { "" }
  frame.put(column_of(visit.slot), visit_row(visit.kiosk), cell(mark + exchanged), style)
}

fn slots_reached(now: Slot?) -> Size {
  if now is some(slot) { slot + 1 } else { slot_count }
}

fn draw_bag(edit frame: Frame, town: Town, events: [Event], now: Slot?) {
  row = route_row(town) + 1
  frame.put(3, row, "bag holds {town.bag_limit}", styles.muted)
  for slot in 0..slots_reached(now) {
    carried = events.last_where(event => event.slot <= slot)?.bag.cash else 0
    frame.put(
      column_of(slot),
      row,
      cell("{carried}"),
      if carried > 0 { styles.cash } else { styles.muted },
    )
  }
}

// `events` are this kiosk's own.
fn draw_kiosk(edit frame: Frame, town: Town, number: Size, events: [Event], now: Slot?) {
  kiosk = town.kiosks[number]
  row = visit_row(number)
  frame.put(1, row + 1, "{number + 1} {kiosk.name}", styles.strong)
  frame.append(" {kiosk.place.title}", styles.muted)
  draw_gauge(
    edit frame,
    row + 2,
    if now is none { kiosk.till } else { events.last()?.till else kiosk.till },
  )

  for slot in 0..slots_reached(now) {
    till = events.last_where(event => event.slot <= slot)?.till else kiosk.till
    frame.put(column_of(slot), row + 2, cell("{till.cash}"), level_style(till))
  }

  // Those who have already come are drawn over, below.
  for slot, customer in kiosk.customers {
    if customer is some(request) {
      frame.put(column_of(slot), row + 1, cell(request_text(request)), styles.muted)
    }
  }

  for event in events {
    column = column_of(event.slot)
    style = styles.of_outcome(event.outcome)
    match event.outcome {
      :visited(cash_in) => frame.put(column, row, cell(signed(cash_in)), style)
      :served(request) => frame.put(column, row + 1, cell(request_text(request)), style)
      :turned_away(request) => {
        frame.put(column, row + 1, cell(request_text(request)), style)
        frame.put(column, row + 2, cell("×"), style)
      }
    }
  }
}

fn draw_gauge(edit frame: Frame, row: Int, till: Till) {
  filled = if till.cash == 0 { 0 } else { (till.cash * gauge_width).ceil_div(till.total()) }
  frame.put(3, row, "{till.cash} ".pad_start(3), styles.cash)
  frame.append("█".repeat(filled), styles.cash)
  frame.append("░".repeat(gauge_width - filled), styles.credit)
  frame.append(" {till.credit}", styles.credit)
}

// A till that's three quarters cash or three quarters credit takes that color.
fn level_style(till: Till) -> Style {
  if till.cash >= 3 * till.credit { return styles.cash }
  if till.credit >= 3 * till.cash { styles.credit } else { styles.muted }
}

fn cell(text: Str) -> Text { text.pad_start(slot_width) }

fn signed(amount: Int) -> Text {
  if amount > 0 { "+{amount}" } else { "{amount}" }
}

// The sign says what the request does to the kiosk's cash.
fn request_text(request: Request) -> Text {
  match request {
    :deposit(amount) => "+{amount}"
    :withdraw(amount) => "-{amount}"
  }
}
