// Invents the puzzle for each day. A day's number decides everything about it.
import random { Rng }
import ./day { customer_count, play }
import ./forecast
import ./money { Amount, Request, Till }
import ./puzzle { Puzzle }
import ./search
import ./town { Kiosk, Place, Town, Visit, slot_count }

pub type DayNumber = Int where it >= 1

// A rhythm has a mark for each slot: + for a rush of deposits, - for a rush of withdrawals, and a
// dot for a quiet spell.
table Keeper | title: Str | place: Place | rhythm: Str {
  amina      | "Amina"    | :market      | ".++++++++++.......--"
  juma       | "Juma"     | :market      | "....---------....+++"
  zuri       | "Zuri"     | :bus_stop    | "-----........-------"
  otieno     | "Otieno"   | :bus_stop    | "++++....+++++...++++"
  baraka     | "Baraka"   | :farm        | "...........---------"
  neema      | "Neema"    | :farm        | "..----...+++++++++.."
}

// `unlucky` is how many customers the target order may turn away.
pub table Weekday | title: Str             | max_visits: Size | bag_limit: Amount | unlucky: Size {
  monday          | "Monday, first errand" | 2                | 8                 | 0
  tuesday         | "Tuesday, early bus"   | 3                | 8                 | 0
  wednesday       | "Wednesday, new faces" | 4                | 8                 | 0
  thursday        | "Thursday, small bag"  | 4                | 5                 | 0
  friday          | "Friday, payday"       | 5                | 9                 | 0
  saturday        | "Saturday, market day" | 6                | 8                 | 0
  sunday          | "Sunday, hard choices" | 6                | 7                 | 3
}

// They're listed in their order along the road.
table keepers(weekday: Weekday) -> List<Keeper> {
  :monday    => [:amina, :baraka]
  :tuesday   => [:amina, :zuri, :baraka]
  :wednesday => [:juma, :otieno, :baraka]
  :thursday  => [:amina, :zuri, :neema]
  :friday    => [:amina, :zuri, :baraka, :neema]
  :saturday  => [:amina, :juma, :otieno, :baraka]
  :sunday    => [:juma, :zuri, :otieno, :neema]
}

pub const days_per_week = Weekday.all.size

const till_total = 16
const rush_chance = 0.8
const quiet_chance = 0.25
const drafts_compared = 4

pub fn weekday_of(number: DayNumber) -> Weekday { Weekday.all[(number - 1) % Weekday.all.size] }

pub fn monday_of(number: DayNumber) -> DayNumber { number - (number - 1) % days_per_week }

// Of several drafts, this returns the one in which the runner matters most.
// It may use no port, so no clock, file or real randomness can change the puzzle.
pub fn puzzle_for(number: DayNumber) -> Puzzle uses nothing {
  // From Monday to Saturday the target is to serve everyone, and on Sunday all but three at most.
  claim customer_count(result.town) - result.target <= if number % 7 == 0 { 3 } else { 0 }

  // One shop's surplus is what another needs.
  claim carries_cash_between_kiosks(result.town, result.solution)

  var rng = random.new(number)
  var best = next_draft(weekday_of(number), edit rng)
  for _ in 1..drafts_compared {
    draft = next_draft(weekday_of(number), edit rng)
    if draft.target - draft.idle_score > best.target - best.idle_score { best = draft }
  }

  // This is rare. Refusing such drafts any sooner would change the random numbers, and so the
  // puzzles, of days on which they weren't the best.
  while not carries_cash_between_kiosks(best.town, best.solution) {
    best = next_draft(weekday_of(number), edit rng)
  }

  best
}

// Invents towns until one has a solution that delivers some cash.
fn next_draft(weekday: Weekday, edit rng: Rng) -> Puzzle {
  claim customer_count(result.town) - result.target <= weekday.unlucky

  loop {
    var kiosks = List<Kiosk>()
    for keeper in keepers(weekday) { kiosks.push(invent_kiosk(keeper, edit rng)) }

    var setting = Town { kiosks, bag_limit: weekday.bag_limit, max_visits: weekday.max_visits }
    order = search.good_order(setting)
    if delivers_cash(setting, order) {
      remove_unserved(edit setting, order, weekday.unlucky, edit rng)
      if Puzzle.played_from(setting, order) is some(draft) { return draft }
    }
  }
}

fn delivers_cash(setting: Town, order: [Visit]) -> Bool {
  require setting.allows(order)

  play(setting, order).any(event => event.outcome is :visited(cash_in) and cash_in > 0)
}

// At some point, a kiosk has been given more cash than was collected from it. The bag starts empty,
// so the rest came from another kiosk.
fn carries_cash_between_kiosks(setting: Town, order: [Visit]) -> Bool {
  proved require setting.is_possible(order)

  var gained = List.filled(setting.kiosks.size, 0)
  for event in play(setting, order) {
    if event.outcome is :visited(cash_in) {
      gained[event.kiosk] += cash_in
      if gained[event.kiosk] > 0 { return true }
    }
  }

  false
}

// Removes all but `kept` of the customers whom this order turns away, so that on most days the goal
// is simply to serve everyone. They moved no money, so the rest of that order's day is unchanged.
fn remove_unserved(edit setting: Town, order: [Visit], kept: Size, edit rng: Rng) {
  require setting.allows(order)
  claim forecast.turned_away_in_day(setting, order) <= kept

  var unserved = play(setting, order).filter(event => event.outcome is :turned_away(_))
  prove unserved.all_distinct(event => (event.slot, event.kiosk))
  rng.shuffle(edit unserved)
  prove unserved.all_distinct(event => (event.slot, event.kiosk))
  for at, event in unserved {
    invariant forecast.turned_away_in_day(setting, order) == unserved.size - max(at - kept, 0)
    invariant every later in at..unserved.size {
      unserved[later].kiosk < setting.kiosks.size
        and forecast.turns_away(setting, order, unserved[later].slot, unserved[later].kiosk)
    }

    if at >= kept {
      spec before = setting
      setting.kiosks[event.kiosk].customers[event.slot] = none
      proof forecast.removal_changes_no_one_else(setting, before, order, event.slot, event.kiosk)
    }
  }
}

fn invent_kiosk(keeper: Keeper, edit rng: Rng) -> Kiosk {
  var customers: [Request?; slot_count] = [none; slot_count]
  for slot in 0..slot_count {
    customers[slot] = invent_customer(keeper.rhythm[slot], edit rng)
  }

  till = Till.new(till_total / 2 + rng.between(-2, 2), till_total)
  Kiosk { name: keeper.title, place: keeper.place, till, customers }
}

fn invent_customer(mark: u8, edit rng: Rng) -> Request? {
  is_quiet = mark == '.'
  if not rng.chance(if is_quiet { quiet_chance } else { rush_chance }) { return none }
  amount = if is_quiet { rng.between(1, 2) } else { rng.between(2, 4) }
  is_deposit = if is_quiet { rng.chance(0.5) } else { mark == '+' }
  if is_deposit { :deposit(amount) } else { :withdraw(amount) }
}
