// Tells each event, and how the day went, in a line of words.
import ./day { Event, served_count, turned_away_count }
import ./money { Request }
import ./puzzle { Puzzle }
import ./town { Town, clock_time }

const customer_names: List<Text> = [
  "Achieng", "Musa", "Halima", "Kamau", "Imani", "Daudi", "Rehema", "Simon", "Faraji", "Njeri",
  "Omari", "Grace", "Jabari", "Salma", "Kiptoo", "Subira", "Peter", "Zawadi", "Hassan", "Mumbi",
  "Tumaini", "Esther", "Yusuf",
]

pub fn line(town: Town, event: Event) -> Text {
  // Seven is coprime to the number of names, so a kiosk doesn't see one name twice in a day.
  who = customer_names[(7 * event.slot + 5 * event.kiosk) % customer_names.size]
  what = match event.outcome {
    :served(:deposit(amount)) => "{who} deposits {amount}."
    :served(:withdraw(amount)) => "{who} withdraws {amount}."
    :turned_away(request) => "{who} is turned away, {shortage(request, event)}."
    :visited(cash_in) => "The runner {errand(cash_in, event)}."
  }

  place = "{town.kiosks[event.kiosk].name}'s"
  "{clock_time(event.slot)}  {place.pad_end(8)}  {what}"
}

fn shortage(request: Request, event: Event) -> Text {
  match request {
    :deposit(amount) => "needing {amount} in credit with {event.till.credit} left"
    :withdraw(amount) => "needing {amount} in cash with {event.till.cash} left"
  }
}

fn errand(cash_in: Int, event: Event) -> Text {
  surplus = event.till.cash - event.till.total() / 2
  if cash_in < 0 {
    return "collects {-cash_in}" + if surplus > 0 { ", and the bag is full" } else { "" }
  }

  if cash_in > 0 {
    return "delivers {cash_in}" + if surplus < 0 { ", and the bag is empty" } else { "" }
  }

  if surplus > 0 { return "has no room for more cash" }
  if surplus < 0 { "has no cash to deliver" } else { "finds the till already even" }
}

pub fn verdict(puzzle: Puzzle, events: [Event]) -> Text {
  score = served_count(events)
  if score > puzzle.target {
    return "You served {score}, and beat the target of {puzzle.target}!"
  }

  if turned_away_count(events) == 0 {
    return "You served all {score} customers. Nobody was turned away!"
  }

  if score == puzzle.target { return "You served {score}, and met the target!" }
  "You served {score}, which is {puzzle.target - score} short. With no runner, it would be {puzzle.idle_score}."
}
