import ./calendar
import ./testing/samples { order_of, small_town }

fn target_from(visits: [(Size, town.Slot)]) -> Size? {
  Puzzle.played_from(small_town(), order_of(visits))?.target
}

test "the target is the score of the order that was played" {
  expect target_from([(0, 4)]) == 3
  expect target_from([(0, 4), (1, 11)]) == 4
}

test "an order that does no good makes no puzzle" {
  expect target_from([]) is none and target_from([(0, 1)]) is none
}

test "an order that's too quick for the road makes no puzzle" {
  expect target_from([(0, 4), (1, 5)]) is none
}

test "stars are for the gain over doing nothing" {
  monday = calendar.puzzle_for(1)
  expect monday.idle_score == 7 and monday.target == 12
  expect List.filled_by(8, more => monday.stars(6 + more)) == [0, 0, 1, 1, 1, 2, 3, 3]
}
