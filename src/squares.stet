// The three stalls, and chains of exchanges between them.
import ./coins { Coin, Purse }
import ./stalls { Rate, Stall, held }

// In the order of play.
pub table Changer | title: Str {
  mira            | "Mira"
  otto            | "Otto"
  pia             | "Pia"
}

pub fn Changer.next(self) -> Changer { Changer.all[(Int(self) + 1) % 3] }

// The stalls that a purse visits, in order. A stall has just one rate for the coin in hand, so the
// stalls and the starting coin settle every trade.
pub type Route = List<Changer>

pub data Square { stalls: [Stall; 3] }

pub fn Square.stall(self, changer: Changer) -> edit Stall { @stalls[Int(changer)] }

// How many of `coin` there are in all the tills.
pub spec fn Square.total(self, coin: Coin) -> Int {
  @stall(:mira).till.count(coin) + @stall(:otto).till.count(coin) + @stall(:pia).till.count(coin)
}

pub spec fn same_slates(a: Square, b: Square) -> Bool {
  every changer: Changer { a.stall(changer).slate == b.stall(changer).slate }
}

// Exchanges the purse at each stall in turn, and returns what it ends up as.
pub fn Square.follow(edit self, purse: Purse, route: [Changer]) -> Purse {
  claim every coin: Coin {
    @total(coin) + held(result, coin) == (old self).total(coin) + held(purse, coin)
  }

  claim same_slates(self, old self)
  claim every changer: Changer {
    route.has(changer) or @stall(changer) == (old self).stall(changer)
  }

  var in_hand = purse
  for changer in route { in_hand = @stall(changer).exchange(in_hand) }
  in_hand
}

// What following the route would pay. It really makes the trades, on a copy, since a route that
// returns to a stall finds the till as its earlier trade left it.
pub fn Square.quote(self, purse: Purse, route: [Changer]) -> Purse {
  var trial = self
  trial.follow(purse, route)
}

// The coin that a route ends in.
pub fn Square.destination(self, start: Coin, route: [Changer]) -> Coin {
  var coin = start
  for changer in route { coin = @stall(changer).rate(coin).paid_in }
  coin
}

// Every route of 1 to `max_trades` trades, with shorter ones first.
pub fn routes_up_to(max_trades: Size) -> List<Route> {
  claim every route: Route { result.has(route) == (1 <= route.size <= max_trades) }

  if max_trades == 0 { return [] }
  var routes: List<Route> = [[:mira], [:otto], [:pia]]
  starts = routes_up_to(max_trades - 1)
  for at, start in starts {
    invariant every route: Route {
      routes.has(route)
        == (route.size == 1 or route.size > 1 and starts[..at].has(route[..route.size - 1]))
    }

    routes.extend([start + [:mira], start + [:otto], start + [:pia]])
  }

  routes
}
