// The money in a kiosk's till and in the runner's bag. Only this module can change either.
must not panic

// The screen has two columns for an amount.
const max_amount = 99

pub type Amount = Int where 0 <= it <= max_amount

// A customer who deposits hands over cash and gets credit. One who withdraws does the opposite.
pub type Request = deposit(Amount) | withdraw(Amount)

pub type Till { pub readonly cash: Int, pub readonly credit: Int }
  // Neither goes below zero.
  claim @cash >= 0 and @credit >= 0
  claim @cash + @credit <= max_amount

pub fn Till.new(cash: Amount, total: Amount) -> Till {
  require cash <= total
  claim result.cash == cash and result.cash + result.credit == total

  Till { cash, credit: total - cash }
}

pub fn Till.total(self) -> Amount { @cash + @credit }

// Serves a customer in full, or returns false and turns them away.
pub fn Till.serve(edit self, request: Request) -> Bool {
  claim @cash + @credit == old @cash + old @credit
  claim match request {
    :deposit(amount) => result == (amount <= old @credit)
    :withdraw(amount) => result == (amount <= old @cash)
  }

  claim match request {
    _ if not result => @cash == old @cash
    :deposit(amount) => @cash == old @cash + amount
    :withdraw(amount) => @cash == old @cash - amount
  }

  cash_in = match request {
    :deposit(amount) => Int(amount)
    :withdraw(amount) => -amount
  }

  if not -@cash <= cash_in <= @credit { return false }
  @cash += cash_in
  @credit -= cash_in
  true
}

pub type Bag { pub readonly cash: Int, pub readonly limit: Amount }
  // The runner never exceeds the carrying limit, and never hands over cash that isn't there.
  claim 0 <= @cash <= @limit

pub fn Bag.empty(limit: Amount) -> Bag { Bag { cash: 0, limit } }

// Swaps cash for credit until half of the till is cash, or the bag is full or empty. Returns the
// cash that the till gained, which is negative if the runner collected some.
pub fn Bag.even_out(edit self, edit till: Till) -> Int {
  claim till.cash + till.credit == old till.cash + old till.credit
  claim @limit == old @limit

  // What the till gains, the bag loses.
  claim till.cash == old till.cash + result and @cash == old @cash - result

  // The runner stops short of half only for lack of room or of cash.
  claim if till.cash > till.total() / 2 { @cash == @limit and result <= 0 }
  claim if till.cash < till.total() / 2 { @cash == 0 and result >= 0 }

  // A visit never leaves a till with less of what it was already short of.
  claim min(till.cash, till.credit) >= min(old till.cash, old till.credit)

  shortfall = till.total() / 2 - till.cash
  cash_in = if shortfall > 0 { min(shortfall, @cash) } else { max(shortfall, @cash - @limit) }
  till = Till { cash: till.cash + cash_in, credit: till.credit - cash_in }
  @cash -= cash_in
  cash_in
}
