import /test/fingerprints { description, fingerprint }
import ./day { served_count, turned_away_count }
import ./testing/samples { kiosk, order_of, small_town }
import ./town { Slot }

test "every rhythm covers the day, and no two are alike" {
  expect Keeper.all.all(keeper => keeper.rhythm.size == slot_count)
  expect Set.of(Keeper.all.map(keeper => "{keeper.rhythm}")).size == Keeper.all.size
}

test "the week starts again after Sunday" {
  expect weekday_of(1) == :monday and weekday_of(7) == :sunday and weekday_of(8) == :monday
}

test "a day is the same each time, and differs from the same day next week" {
  expect puzzle_for(1) == puzzle_for(1)
  expect puzzle_for(1).town != puzzle_for(8).town
}

test "each day of the week has a target that's well above doing nothing" {
  number = each(1..=7)
  made = puzzle_for(number)
  events = play(made.town, made.solution)
  expect served_count(events) == made.target
  expect turned_away_count(events) <= weekday_of(number).unlucky
  expect made.target - made.idle_score >= made.town.max_visits
  expect made.town.kiosks.map(kiosk => Int(kiosk.place)).is_sorted()
}

test "cash that only goes back to the kiosk it came from isn't carried between kiosks" {
  kiosks = [
    kiosk("Ebb", :market, [(1, :deposit(4)), (5, :withdraw(4)), (9, :deposit(4))]),
    kiosk("Flow", :market, [(1, :deposit(2)), (5, :withdraw(3)), (9, :deposit(2))]),
  ]
  cases: List<(List<(Size, Slot)>, Bool)> = [
    ([], false),
    ([(0, 2), (1, 3)], false),                  // It only collects.
    ([(0, 2), (0, 6)], false),                  // Ebb gets 4 back.
    ([(0, 2), (1, 3), (0, 6)], false),          // Flow's 2 stay in the bag.
    ([(0, 2), (1, 3), (1, 6)], true),           // Flow gives 2, and gets 3.
    ([(0, 2), (1, 3), (1, 6), (1, 10)], true),  // It still counts once Flow has given 2 more.
  ]
  (visits, is_carried) = each(cases)
  expect carries_cash_between_kiosks(Town { ..small_town(), kiosks }, order_of(visits))
    == is_carried
}

// No proof says that inventing a day comes to an end.
test "any day has a puzzle, whose order carries cash between kiosks" (number: DayNumber) {
  set_time_limit(120s)
  made = puzzle_for(number)
  events = play(made.town, made.solution)
  expect turned_away_count(events) <= if number % 7 == 0 { 3 } else { 0 }
  expect Set.of(made.solution.map(visit => visit.kiosk)).size >= 2
  expect events.any(event => event.outcome is :visited(cash_in) and cash_in > 0)
}

test "on these rare Mondays too, the target's order goes to both kiosks" {
  made = puzzle_for(each(2_260_364, 4_625_496, 4_949_057, 5_591_657, 5_599_987, 6_205_305))
  expect made.solution.map(visit => visit.kiosk).sorted() == [0, 1]
}

test "the last day that can be numbered has a puzzle" {
  expect puzzle_for(Int.max_value()).target > 0
}

// Players know puzzles by their numbers. If the next two tests fail, a change to the tables, the
// search or the rules has given a day a new puzzle, so mend the change and not the expected text.
test "the first Monday and the first Sunday are as they've always been" {
  expect description(puzzle_for(1)).lines() == [
    "bag 8, visits 2",
    "Amina, market, 10/6: . +4 . +2 +4 +4 . . . . . . . . . . . . . .",
    "Baraka, farm, 6/10: . . . . +1 . . . +1 -1 . -3 -4 . -4 -2 . . . -2",
    "7 to 12 by 0@4 1@14",
  ]
  expect description(puzzle_for(7)).lines() == [
    "bag 7, visits 6",
    "Juma, market, 9/7: -2 -1 . . -4 -2 . . . . -4 . . . . . . +3 +4 +4",
    "Zuri, bus stop, 8/8: -3 -2 -3 -3 -4 . . . . -1 . . . -3 -2 -2 -2 -3 . .",
    "Otieno, bus stop, 7/9: +4 +4 +4 +3 . . -1 . +3 +4 +2 +2 +2 . . . . +4 . .",
    "Neema, farm, 9/7: . . -4 -2 -4 -2 . . . . +3 +4 +3 +3 . +2 . . . .",
    "22 to 36 by 2@2 1@3 2@4 1@5 2@10 1@15",
  ]
}

const pinned_weeks: List<(DayNumber, Text)> = [
  (1, "9462c0874ca4"),
  (8, "464651a8132f"),
  (15, "1e00f060af8a"),
  (22, "fac2a711c7f7"),
  (29, "e128bb0a4783"),
  (36, "b71293d355c9"),
  (43, "6d1ce1dfe646"),
  (50, "e8e73b4bd933"),
  (365, "2938721dd621"),
  (1_000_000, "b9febd093d7b"),
  ((1 << 32) + 1, "9eafbf7d4c79"),
  (Int.max_value() - 6, "61b03af6eeec"),
]

test "the first eight weeks, and four far ones, are as they've always been" {
  set_time_limit(120s)
  (first, expected) = each(pinned_weeks)
  expect fingerprint(first, first + 6) == expected
}
