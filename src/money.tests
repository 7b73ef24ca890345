test "a customer can take a till's last cash or its last credit, but no more" {
  var till = Till.new(3, 10)
  expect not till.serve(:withdraw(4)) and till == Till { cash: 3, credit: 7 }
  expect till.serve(:withdraw(3)) and till == Till { cash: 0, credit: 10 }
  expect till.serve(:deposit(10)) and till == Till { cash: 10, credit: 0 }
  expect not till.serve(:deposit(1)) and till == Till { cash: 10, credit: 0 }
}

test "one kiosk's surplus is carried to another" {
  var bag = Bag.empty(8), rich = Till.new(16, 20), poor = Till.new(6, 20)
  expect bag.even_out(edit rich) == -6 and rich.cash == 10
  expect bag.even_out(edit poor) == 4 and poor.cash == 10 and bag.cash == 2
}

test "a full bag collects no more" {
  var bag = Bag.empty(8), till = Till.new(20, 20)
  expect bag.even_out(edit till) == -8 and till == Till { cash: 12, credit: 8 }
  expect bag.even_out(edit till) == 0 and bag.cash == 8
}

test "an empty bag delivers nothing" {
  var bag = Bag.empty(8), till = Till.new(0, 20)
  expect bag.even_out(edit till) == 0 and till.cash == 0
}

test "an odd total leaves the extra one as credit" {
  var bag = Bag.empty(8), till = Till.new(5, 5)
  expect bag.even_out(edit till) == -3 and till == Till { cash: 2, credit: 3 }
}
