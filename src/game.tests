import ./testing/samples { order_of, small_puzzle }

fn small_game(saved: Record) -> Game { Game.new(small_puzzle(), saved) }

const serves_three = order_of([(0, 4)])
const serves_four = order_of([(0, 4), (1, 11)])

const solved = Record {
  plan: serves_three,
  last: serves_three,
  best: serves_four,
  hints: 1,
  is_unaided: true,
}

test "a saved day is scored by playing its orders" {
  game = small_game(solved)
  expect game.record() == solved and game.best?.score == 4 and game.score() == 3
}

test "an order that the runner couldn't walk is dropped, and the rest stays" {
  bad = each(
    order_of([(0, 4), (1, 5)]),                  // There's no time for the walk.
    order_of([(1, 11), (0, 4)]),                 // They're out of order.
    order_of([(2, 4)]),                          // There's no such kiosk.
    order_of([(0, 1), (0, 2), (0, 3), (0, 4)]),  // It has too many visits.
  )
  expect small_game(Record { ..solved, plan: bad }).record() == Record { ..solved, plan: [] }

  without_last = small_game(Record { ..solved, last: bad })
  expect without_last.record() == Record { ..solved, last: none } and without_last.score() == 2

  // The last order is then the best that's known, and it doesn't earn the mark.
  expect small_game(Record { ..solved, best: bad }).record()
    == Record { ..solved, best: serves_three, is_unaided: false }
  expect small_game(Record { ..solved, last: bad, best: bad }).record()
    == Record { plan: serves_three, hints: 1 }
}

test "a record can't give more hints than there are, or a best score below the last" {
  expect small_game(Record { hints: 99 }).hints() == serves_four
  expect small_game(Record { last: serves_four, best: serves_three }).best?.score == 4
}

test "a playback is recorded with the score and the mark that leaving it would give" {
  var game = small_game(Record { plan: serves_four })
  game.start_playback()
  expect game.best is none
  expect game.record()
    == Record { plan: serves_four, last: serves_four, best: serves_four, is_unaided: true }
}

test "hints that were cleared still rule out the mark" {
  var game = small_game(Record { plan: serves_four, has_cleared_hints: true })
  game.start_playback()
  game.leave_playback()
  expect game.hints().is_empty() and game.stars() == 3 and not game.is_unaided
  expect game.record().has_cleared_hints
}
