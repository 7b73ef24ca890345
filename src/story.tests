import ./testing/samples { order_of, small_town }
import ./town { Slot }

fn lines(visits: [(Size, Slot)], bag_limit: money.Amount = 6) -> List<Text> {
  setting = Town { ..small_town(), bag_limit }
  day.play(setting, order_of(visits)).map(event => line(setting, event))
}

test "it says who was served, and why anyone wasn't" {
  expect lines([]) == [
    "09:00  Amina's   Kiptoo deposits 4.",
    "11:00  Amina's   Mumbi is turned away, needing 4 in credit with 1 left.",
    "13:00  Baraka's  Rehema withdraws 4.",
    "14:00  Baraka's  Tumaini is turned away, needing 4 in cash with 1 left.",
  ]
}

fn errands(visits: [(Size, Slot)], bag_limit: money.Amount) -> List<Text> {
  lines(visits, bag_limit).filter_map(text => Text(try text.cut_text("The runner ").1))
}

test "it says what the runner did, and what stood in the way of more" {
  expect errands([(0, 1), (0, 4), (1, 11)], 6)
    == ["finds the till already even.", "collects 4.", "delivers 4."]
  expect errands([(0, 4), (0, 5), (1, 11)], 3) == [
    "collects 3, and the bag is full.",
    "has no room for more cash.",
    "delivers 3, and the bag is empty.",
  ]
  expect errands([(1, 11)], 6) == ["has no cash to deliver."]
}

// The target comes from `solution`.
fn verdict_on(visits: [(Size, Slot)], solution: [(Size, Slot)]) -> Text {
  made = Puzzle.played_from(small_town(), order_of(solution)) else panic("no puzzle")
  verdict(made, day.play(small_town(), order_of(visits)))
}

test "the verdict sets the score beside the target" {
  half = [(Size(0), Slot(4))]
  whole = [(Size(0), Slot(4)), (1, 11)]
  expect verdict_on(half, whole) == "You served 3, which is 1 short. With no runner, it would be 2."
  expect verdict_on(half, half) == "You served 3, and met the target!"
  expect verdict_on(whole, half) == "You served 4, and beat the target of 3!"
  expect verdict_on(whole, whole) == "You served all 4 customers. Nobody was turned away!"
}
