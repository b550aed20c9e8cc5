// The three stalls, and chains of exchanges between them.
import ./coins { Coin, Purse }
import ./stalls { Rate, Stall, held }

// How many coins a customer leaves as a tip. It's the same for any route, so it never sways a
// choice.
pub const tip = 6

// In the order of play.
pub table Changer | title: Str {
  mira            | "Mira"
  otto            | "Otto"
  pia             | "Pia"
}

pub fn Changer.next(self) -> Changer { Changer.all[(Int(self) + 1) % 3] }

// The stalls that a purse visits, in order. A stall has just one rate for the coin in hand, so the
// stalls and the starting coin settle every trade.
pub type Route = List<Changer>

pub data Square { stalls: [Stall; 3] }

pub fn Square.stall(self, changer: Changer) -> edit Stall { @stalls[Int(changer)] }

// A changer's score, in marks.
pub fn Square.worth(self, changer: Changer) -> Int { @stall(changer).till.worth() }

// How many of `coin` there are in all the tills.
pub spec fn Square.total(self, coin: Coin) -> Int {
  @stall(:mira).till.count(coin) + @stall(:otto).till.count(coin) + @stall(:pia).till.count(coin)
}

pub spec fn same_slates(a: Square, b: Square) -> Bool {
  every changer: Changer { a.stall(changer).slate == b.stall(changer).slate }
}

// The next three functions say what a route means, for the claims here and in later modules. They
// call none of the code that makes trades, so that a slip there can't change them too.

// Each trade pays in the coin that its stall posts for the coin in hand.
pub spec fn Square.coin_after(self, start: Coin, route: [Changer]) -> Coin {
  last = route.last() else return start
  @stall(last).rate(@coin_after(start, route[..route.size - 1])).paid_in
}

// Each trade takes all that the one before it paid. It pays the posted rate rounded down, or what
// the earlier trades left in its till if that's less.
pub spec fn Square.count_after(self, purse: Purse, route: [Changer]) -> Int {
  last = route.last() else return purse.count
  earlier = route[..route.size - 1]
  rate = @stall(last).rate(@coin_after(purse.coin, earlier))
  owed = @count_after(purse, earlier) * rate.pays / rate.takes
  min(owed, @stock_after(purse, earlier, last, rate.paid_in))
}

// Each trade changes only its own stall's till, by what crossed the counter.
pub spec fn Square.stock_after(
  self,
  purse: Purse,
  route: [Changer],
  at: Changer,
  coin: Coin,
) -> Int {
  last = route.last() else return @stall(at).till.count(coin)
  earlier = route[..route.size - 1]
  taken = if @coin_after(purse.coin, earlier) == coin { @count_after(purse, earlier) } else { 0 }
  paid = if @coin_after(purse.coin, route) == coin { @count_after(purse, route) } else { 0 }
  @stock_after(purse, earlier, at, coin) + if at == last { taken - paid } else { 0 }
}

// Whether `paid` is what the route's exchanges pay, one after another.
pub spec fn Square.pays(self, purse: Purse, route: [Changer], paid: Purse) -> Bool {
  paid.coin == @coin_after(purse.coin, route) and paid.count == @count_after(purse, route)
}

// Exchanges the purse at each stall in turn, and returns what it ends up as.
pub fn Square.follow(edit self, purse: Purse, route: [Changer]) -> Purse {
  claim (old self).pays(purse, route, result)
  claim same_slates(self, old self)
  claim every changer: Changer, coin: Coin {
    @stall(changer).till.count(coin) == (old self).stock_after(purse, route, changer, coin)
  }

  // No coin appears or vanishes (rule 2 of NOTES.md).
  claim every coin: Coin {
    @total(coin) + held(result, coin) == (old self).total(coin) + held(purse, coin)
  }

  // This follows from the claims on slates and tills, but the proof of `Walk.make` needs it spelled
  // out, to see that the trades leave the walker's till alone.
  claim every changer: Changer {
    route.has(changer) or @stall(changer) == (old self).stall(changer)
  }

  var in_hand = purse
  for done, changer in route {
    invariant (old self).pays(purse, route[..done], in_hand)
    invariant every each: Changer, coin: Coin {
      @stall(each).till.count(coin) == (old self).stock_after(purse, route[..done], each, coin)
    }

    in_hand = @stall(changer).exchange(in_hand)
  }

  in_hand
}

// What following the route would pay. It really makes the trades, on a copy, since a route that
// returns to a stall finds the till as its earlier trade left it.
pub fn Square.quote(self, purse: Purse, route: [Changer]) -> Purse {
  claim @pays(purse, route, result)

  var trial = self
  trial.follow(purse, route)
}

pub data Trade { changer: Changer, rate: Rate, handed_in: Purse, paid: Purse }

pub fn Trade.owed(self) -> Int { @rate.owed_for(@handed_in.count) }

pub fn Trade.runs_dry(self) -> Bool { @paid.count < @owed() }

// A quote, trade by trade.
pub fn Square.trades(self, purse: Purse, route: [Changer]) -> List<Trade> {
  claim result.size == route.size
  claim every at, trade in result {
    trade.changer == route[at]
      and trade.rate == @stall(route[at]).rate(trade.handed_in.coin)
      and @pays(purse, route[..at], trade.handed_in)
      and @pays(purse, route[..at + 1], trade.paid)
  }

  List.filled_by(route.size, at => {
    handed_in = @quote(purse, route[..at])
    rate = @stall(route[at]).rate(handed_in.coin)
    Trade { changer: route[at], rate, handed_in, paid: @quote(purse, route[..at + 1]) }
  })
}

// The coin that a route ends in.
pub fn Square.destination(self, start: Coin, route: [Changer]) -> Coin {
  claim result == @coin_after(start, route)

  last = route.last() else return start
  @stall(last).rate(@destination(start, route[..route.size - 1])).paid_in
}

// A changer's part of a tip. No route that's tipped has more than four trades.
pub spec fn tip_for(changer: Changer, route: [Changer]) -> Int {
  match route {
    [a] => share(6, a, changer)
    [a, b] => share(3, a, changer) + share(3, b, changer)
    [a, b, c] => share(2, a, changer) + share(2, b, changer) + share(2, c, changer)
    [a, b, c, d] =>
      share(2, a, changer) + share(2, b, changer) + share(1, c, changer) + share(1, d, changer)
    else => 0
  }
}

spec fn share(coins: Int, paid_to: Changer, changer: Changer) -> Int {
  if paid_to == changer { coins } else { 0 }
}

// How many of a tip's first `dealt` coins go to this changer.
spec fn dealt_to(changer: Changer, route: [Changer], dealt: Int) -> Int {
  if dealt <= 0 or route.is_empty() { return 0 }
  dealt_to(changer, route, dealt - 1) + share(1, route[(dealt - 1) % route.size], changer)
}

// Shares a customer's tip among the trades of their route, by dealing it out a coin at a time.
pub fn Square.leave_tip(edit self, coin: Coin, route: [Changer]) {
  proved require 1 <= route.size <= 4
  claim every changer: Changer, each: Coin {
    @stall(changer).till.count(each)
      == (old self).stall(changer).till.count(each)
        + if each == coin { tip_for(changer, route) } else { 0 }
  }

  claim every each: Coin {
    @total(each) == (old self).total(each) + if each == coin { tip } else { 0 }
  }

  claim same_slates(self, old self)

  for dealt in 0..tip {
    invariant @total(coin) == (old self).total(coin) + dealt
    invariant every changer: Changer, each: Coin {
      @stall(changer).till.count(each)
        == (old self).stall(changer).till.count(each)
          + if each == coin { dealt_to(changer, route, dealt) } else { 0 }
    }

    @stall(route[dealt % route.size]).till.add(Purse(1, coin))
  }

  prove every changer: Changer { dealt_to(changer, route, 6) == tip_for(changer, route) }
}

// The order that settles a tie: the shorter route, and then the one whose stalls come first in the
// order of play.
pub spec fn precedes(a: [Changer], b: [Changer]) -> Bool {
  if a.size != b.size or a.is_empty() { return a.size < b.size }
  last = a.size - 1
  if a[..last] == b[..last] { Int(a[last]) < Int(b[last]) } else { precedes(a[..last], b[..last]) }
}

pub spec fn are_in_order(routes: [Route]) -> Bool {
  every later in 0..routes.size {
    every earlier in 0..later { precedes(routes[earlier], routes[later]) }
  }
}

// Every route of 1 to `max_trades` trades, with shorter ones first.
pub fn routes_up_to(max_trades: Size) -> List<Route> {
  claim every route: Route { result.has(route) == (1 <= route.size <= max_trades) }
  claim are_in_order(result)

  if max_trades == 0 { return [] }
  var routes: List<Route> = [[:mira], [:otto], [:pia]]
  starts = routes_up_to(max_trades - 1)
  for at, start in starts {
    invariant every route: Route {
      routes.has(route)
        == (route.size == 1 or route.size > 1 and starts[..at].has(route[..route.size - 1]))
    }

    invariant are_in_order(routes)

    prove every route in routes {
      precedes(route, start + [:mira])
        and precedes(route, start + [:otto])
        and precedes(route, start + [:pia])
    }

    routes.extend([start + [:mira], start + [:otto], start + [:pia]])
  }

  routes
}
