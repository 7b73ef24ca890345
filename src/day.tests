import ./testing/samples { kiosk, order_of, small_town }
import ./town { Kiosk, Place }

fn outcomes(visits: [(Size, Slot)]) -> List<Outcome> {
  play(small_town(), order_of(visits)).map(event => event.outcome)
}

fn turned_away(visits: [(Size, Slot)]) -> Size {
  turned_away_count(play(small_town(), order_of(visits)))
}

test "with no runner, one kiosk runs out of credit and the other out of cash" {
  expect outcomes([]) == [
    :served(:deposit(4)),
    :turned_away(:deposit(4)),
    :served(:withdraw(4)),
    :turned_away(:withdraw(4)),
  ]
}

test "the market's morning surplus pays the farm's afternoon" {
  expect outcomes([(0, 4), (1, 11)]) == [
    :served(:deposit(4)),
    :visited(-4),
    :served(:deposit(4)),
    :served(:withdraw(4)),
    :visited(4),
    :served(:withdraw(4)),
  ]
}

test "too early is as unhelpful as too late" {
  expect turned_away([(0, each(1, 2)), (1, 11)]) == 2
  expect turned_away([(0, each(3..=6)), (1, each(11, 12))]) == 0
  expect turned_away([(0, 4), (1, each(10, 13))]) == 1
}

type Price = Int where 0 <= it <= 12
type Stall = Int where 0 <= it < 3
data Opening { place: Place, cash: Price, credit: Price }
data Caller { stall: Stall, slot: Slot, is_deposit: Bool, amount: Price }

fn town_of(openings: [Opening; 3], callers: [Caller], bag_limit: Price) -> Town {
  var kiosks = openings.map(opening => Kiosk {
    ..kiosk("Any", opening.place, []),
    till: Till.new(opening.cash, opening.cash + opening.credit),
  })

  for Caller { stall, slot, is_deposit, amount } in callers {
    request: Request = if is_deposit { :deposit(amount) } else { :withdraw(amount) }
    kiosks[stall].customers[slot] = request
  }

  Town { kiosks, bag_limit, max_visits: slot_count }
}

// The model moves one coin at a time, and shares no rule with the code.
test "a day agrees with a plain model" (
  openings: [Opening; 3],
  callers: List<Caller>,
  limit: Price,
  wanted: List<(Slot, Stall)>,
) {
  setting = town_of(openings, callers, limit)
  var order = List<Visit>()
  for (slot, stall) in wanted.sorted() {
    visit = Visit { kiosk: stall, slot }
    if setting.allows(order + [visit]) { order.push(visit) }
  }

  var cash = openings.map(opening => Int(opening.cash)), carried = 0
  var credit = openings.map(opening => Int(opening.credit))
  var expected = List<(Int, Int, Outcome, Int, Int, Int)>()
  for slot in 0..20 {
    for at in 0..3 {
      if order.any(visit => visit.kiosk == at and visit.slot == slot) {
        before = cash[at]
        while cash[at] > credit[at] and carried < limit {
          (cash[at], credit[at], carried) = (cash[at] - 1, credit[at] + 1, carried + 1)
        }

        while cash[at] + 1 < credit[at] and carried > 0 {
          (cash[at], credit[at], carried) = (cash[at] + 1, credit[at] - 1, carried - 1)
        }

        expected.push((slot, at, :visited(cash[at] - before), cash[at], credit[at], carried))
      }

      request = setting.kiosks[at].customers[slot] else continue
      (new_cash, new_credit) = match request {
        :deposit(amount) => (cash[at] + amount, credit[at] - amount)
        :withdraw(amount) => (cash[at] - amount, credit[at] + amount)
      }

      can_pay = new_cash >= 0 and new_credit >= 0
      if can_pay { (cash[at], credit[at]) = (new_cash, new_credit) }
      outcome: Outcome = if can_pay { :served(request) } else { :turned_away(request) }
      expected.push((slot, at, outcome, cash[at], credit[at], carried))
    }
  }

  actual: List<(Int, Int, Outcome, Int, Int, Int)> = play(setting, order)
    .map(e => (Int(e.slot), Int(e.kiosk), e.outcome, e.till.cash, e.till.credit, e.bag.cash))
  expect actual == expected
}
