// What's kept from one start to the next. It has orders and no scores, so a score can only come
// from playing an order.
import ./calendar { DayNumber }
import ./town { Visit }

// One day's progress. Nothing says that the runner could walk these orders, since checking that
// takes the day's puzzle, and inventing one for every kept day would be too slow.
pub data Record {
  plan: List<Visit> = [],
  last: List<Visit>? = none,
  best: List<Visit>? = none,
  hints: Size = 0,
  is_unaided: Bool = false,
}

pub data Progress { open_day: DayNumber, days: Map<DayNumber, Record> = Map() }
