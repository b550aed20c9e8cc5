// A changer's walk: a purse from their own till, exchanged at their rivals' stalls.
import ./coins { Coin, Purse }
import ./squares { Changer, Route, Square, same_slates }

pub const max_trades = 4

pub data Walk { walker: Changer, purse: Purse, route: Route }

pub table Problem  | message: Str {
  no_trades        | "Choose a coin to trade for."
  too_long         | "A walk has four trades at most."
  own_stall        | "You can't trade at your own stall."
  cannot_afford    | "Your till can't cover that purse and any tip."
  comes_back_empty | "That purse would come back empty."
}

pub fn Walk.is_loop(self, square: Square) -> Bool {
  square.destination(@purse.coin, @route) == @purse.coin
}

// A walker who ends in another coin is a customer, and tips as a traveler does.
pub fn Walk.tip(self, square: Square) -> Size {
  if @is_loop(square) { 0 } else { squares.tip }
}

// All that leaves the walker's till.
fn Walk.outlay(self, square: Square) -> Purse { Purse(@purse.count + @tip(square), @purse.coin) }

// In marks, after rounding, till limits and the tip.
pub fn Walk.profit(self, square: Square) -> Int {
  square.quote(@purse, @route).worth() - @outlay(square).worth()
}

pub fn Walk.problem(self, square: Square) -> Problem? {
  if @route.is_empty() { return :no_trades }
  if @route.size > max_trades { return :too_long }
  if @route.has(@walker) { return :own_stall }
  if @outlay(square).count > square.stall(@walker).till.count(@purse.coin) { return :cannot_afford }
  if square.quote(@purse, @route).count == 0 { return :comes_back_empty }
  none
}

// Returns none if the walk isn't allowed.
pub fn Walk.legal_profit(self, square: Square) -> Int? {
  if @problem(square) is none { @profit(square) } else { none }
}

pub fn Walk.make(self, edit square: Square) {
  spec till_before = (old square).stall(@walker).till
  claim fails == (@problem(old square) is not none)
  claim if fails { square == old square }
  claim if succeeds {
    1 <= @route.size <= 4 and @purse.count <= till_before.count(@purse.coin)
  }

  claim same_slates(square, old square)
  claim every coin: Coin { square.total(coin) == (old square).total(coin) }

  // The profit that was promised is what really arrives in the walker's till.
  claim if succeeds {
    square.stall(@walker).till.worth() == till_before.worth() + @profit(old square)
  }

  // A loop that's called profitable leaves more of its coin in the till, and no less of any other.
  claim if succeeds and @is_loop(old square) and @profit(old square) > 0 {
    square.stall(@walker).till.count(@purse.coin) > till_before.count(@purse.coin)
      and every coin: Coin {
        square.stall(@walker).till.count(coin) >= till_before.count(coin)
      }
  }

  if @problem(square) is some(problem) { fail problem }
  outlay = @outlay(square)
  is_customer = not @is_loop(square)
  brought_home = square.follow(@purse, @route)
  if is_customer { square.leave_tip(@purse.coin, @route) }

  edit till = square.stall(@walker).till
  till.remove(outlay)
  till.add(brought_home)
}
