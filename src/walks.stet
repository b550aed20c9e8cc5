// A changer's walk: a purse from their own till, exchanged at their rivals' stalls.
import ./coins { Coin, Purse }
import ./squares { Changer, Route, Square, same_slates, tip_for }

pub const max_trades = 4

pub data Walk { walker: Changer, purse: Purse, route: Route }

pub table Problem  | message: Str {
  no_trades        | "Choose a coin to trade for."
  too_long         | "A walk has four trades at most."
  own_stall        | "You can't trade at your own stall."
  cannot_afford    | "Your till can't cover that purse and any tip."
  comes_back_empty | "That purse would come back empty."
}

// The rules of a walk, for the claims. They call none of the code that they judge.

pub spec fn Walk.comes_full_circle(self, square: Square) -> Bool {
  square.coin_after(@purse.coin, @route) == @purse.coin
}

// How many of the purse's coin leave the walker's till.
spec fn Walk.cost(self, square: Square) -> Int {
  @purse.count + if @comes_full_circle(square) { 0 } else { 6 }
}

pub spec fn Walk.is_allowed(self, square: Square) -> Bool {
  1 <= @route.size <= 4
    and not @route.has(@walker)
    and @cost(square) <= square.stall(@walker).till.count(@purse.coin)
    and square.count_after(@purse, @route) > 0
}

pub spec fn Walk.marks_made(self, square: Square) -> Int {
  square.count_after(@purse, @route) * square.coin_after(@purse.coin, @route).worth
    - @cost(square) * @purse.coin.worth
}

// What the walk's trades add to the worth of a rival's till. A loop leaves them nothing else.
pub spec fn Walk.marks_left_at(self, square: Square, rival: Changer) -> Int {
  Coin.all.sum(coin => square.stock_after(@purse, @route, rival, coin) * coin.worth)
    - Coin.all.sum(coin => square.stall(rival).till.count(coin) * coin.worth)
}

// Whether `after` is just `before` with this walk made, till by till.
pub spec fn Walk.leaves(self, before: Square, after: Square) -> Bool {
  same_slates(after, before) and every changer: Changer, coin: Coin {
    count = after.stall(changer).till.count(coin)
    if changer == @walker {
      spent = if coin == @purse.coin { @cost(before) } else { 0 }
      is_paid_in = coin == before.coin_after(@purse.coin, @route)
      brought_home = if is_paid_in { before.count_after(@purse, @route) } else { 0 }
      count == before.stall(changer).till.count(coin) - spent + brought_home
    } else {
      is_tipped = coin == @purse.coin and not @comes_full_circle(before)
      tipped = if is_tipped { tip_for(changer, @route) } else { 0 }
      count == before.stock_after(@purse, @route, changer, coin) + tipped
    }
  }
}

pub fn Walk.is_loop(self, square: Square) -> Bool {
  claim result == @comes_full_circle(square)

  square.destination(@purse.coin, @route) == @purse.coin
}

// A walker who ends in another coin is a customer, and tips as a traveler does.
pub fn Walk.tip(self, square: Square) -> Size {
  claim @purse.count + result == @cost(square)

  if @is_loop(square) { 0 } else { squares.tip }
}

// All that leaves the walker's till.
fn Walk.outlay(self, square: Square) -> Purse { Purse(@purse.count + @tip(square), @purse.coin) }

// In marks, after rounding, till limits and the tip.
pub fn Walk.profit(self, square: Square) -> Int {
  claim result == @marks_made(square)

  square.quote(@purse, @route).worth() - @outlay(square).worth()
}

pub fn Walk.problem(self, square: Square) -> Problem? {
  claim (result is none) == @is_allowed(square)

  // The reason that's given is true.
  claim if result is some(problem) {
    match problem {
      :no_trades => @route.is_empty()
      :too_long => @route.size > 4
      :own_stall => @route.has(@walker)
      :cannot_afford => @cost(square) > square.stall(@walker).till.count(@purse.coin)
      :comes_back_empty => square.count_after(@purse, @route) == 0
    }
  }

  if @route.is_empty() { return :no_trades }
  if @route.size > max_trades { return :too_long }
  if @route.has(@walker) { return :own_stall }
  if @outlay(square).count > square.stall(@walker).till.count(@purse.coin) { return :cannot_afford }
  if square.quote(@purse, @route).count == 0 { return :comes_back_empty }
  none
}

// Returns none if the walk isn't allowed.
pub fn Walk.legal_profit(self, square: Square) -> Int? {
  claim if result is some(profit) {
    @is_allowed(square) and profit == @marks_made(square)
  } else {
    not @is_allowed(square)
  }

  if @problem(square) is none { @profit(square) } else { none }
}

pub fn Walk.make(self, edit square: Square) {
  spec till_before = (old square).stall(@walker).till
  claim succeeds == @is_allowed(old square)
  claim if fails { square == old square } else { @leaves(old square, square) }

  // No coin appears or vanishes (rule 2 of NOTES.md).
  claim every coin: Coin { square.total(coin) == (old square).total(coin) }

  // The profit that was promised is what really arrives in the walker's till (rule 7).
  claim if succeeds {
    square.stall(@walker).till.worth() == till_before.worth() + @marks_made(old square)
  }

  // A profitable loop leaves more of its coin in the till, and no less of any other (rule 4).
  claim if succeeds and @comes_full_circle(old square) and @marks_made(old square) > 0 {
    square.stall(@walker).till.count(@purse.coin) > till_before.count(@purse.coin)
      and every coin: Coin {
        square.stall(@walker).till.count(coin) >= till_before.count(coin)
      }
  }

  if @problem(square) is some(problem) { fail problem }
  outlay = @outlay(square)
  is_customer = not @is_loop(square)
  brought_home = square.follow(@purse, @route)
  if is_customer { square.leave_tip(@purse.coin, @route) }

  edit till = square.stall(@walker).till
  till.remove(outlay)
  till.add(brought_home)
}
