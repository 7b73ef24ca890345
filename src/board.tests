import ./testing/samples { order_of, small_town }

fn rows_after(visits: [(Size, Slot)]) -> List<Text> {
  var frame = Frame.new((width, height(small_town())))
  events = day.play(small_town(), order_of(visits))
  draw(edit frame, small_town(), events)
  draw_order(edit frame, small_town(), order_of(visits), events, none)
  frame.text().lines().map(line => "{line.trim_end()}")
}

test "it shows each customer, and the cash through the day" {
  expect rows_after([])[..7] == [
    "   cash    credit   08:00 09:00 10:00 11:00 12:00 13:00 14:00 15:00 16:00 17:00",
    "",
    " 1 Amina market           +4          +4",
    "    5 ████░░░░ 5     5  5  9  9  9  9  ×  9  9  9  9  9  9  9  9  9  9  9  9  9",
    "",
    " 2 Baraka farm                                    -4    -4",
    "    5 ████░░░░ 5     5  5  5  5  5  5  5  5  5  5  1  1  ×  1  1  1  1  1  1  1",
  ]
}

test "what the runner exchanged is above the customer" {
  expect rows_after([(0, 6)])[1..4] == [
    "                                     @-4",
    " 1 Amina market           +4          +4",
    "    5 ████░░░░ 5     5  5  9  9  9  9  9  9  9  9  9  9  9  9  9  9  9  9  9  9",
  ]
}

test "the runner's route and bag are at the bottom" {
  expect rows_after([(0, 4), (1, 11)])[8..] == [
    " @ Runner 2 of 3     ·  ·  ·  » @1  ·  ·  ·  ·  »  » @2  ·  ·  ·  ·  ·  ·  ·  ·",
    "   bag holds 6       0  0  0  0  4  4  4  4  4  4  4  0  0  0  0  0  0  0  0  0",
  ]
}
