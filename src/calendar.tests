import ./day { served_count, turned_away_count }

test "every rhythm covers the day, and no two are alike" {
  expect Keeper.all.all(keeper => keeper.rhythm.size == slot_count)
  expect Set.of(Keeper.all.map(keeper => "{keeper.rhythm}")).size == Keeper.all.size
}

test "the week starts again after Sunday" {
  expect weekday_of(1) == :monday and weekday_of(7) == :sunday and weekday_of(8) == :monday
}

test "a day is the same each time, and differs from the same day next week" {
  expect puzzle_for(1) == puzzle_for(1)
  expect puzzle_for(1).town != puzzle_for(8).town
}

test "each day of the week has a target that's well above doing nothing" {
  number = each(1..=7)
  made = puzzle_for(number)
  events = play(made.town, made.solution)
  expect served_count(events) == made.target
  expect turned_away_count(events) <= weekday_of(number).unlucky
  expect made.target - made.idle_score >= made.town.max_visits
  expect made.town.kiosks.map(kiosk => Int(kiosk.place)).is_sorted()
}

test "the last day that can be numbered has a puzzle" {
  expect puzzle_for(Int.max_value()).target > 0
}
