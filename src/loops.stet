// The search for the most profitable loop.
import ./coins { Coin, Purse }
import ./squares { Changer, Square, routes_up_to }
import ./walks { Walk }

// A walk that's allowed, and what it would make.
pub data Find { walk: Walk, profit: Int }

// If `walk` is allowed and profitable, then `best` makes at least as much.
pub spec fn is_matched(walk: Walk, square: Square, best: Find?) -> Bool {
  if walk.legal_profit(square) returns profit {
    if profit is some(made) and made > 0 { best is some(find) and find.profit >= made }
  }
}

spec fn goes_by(walk: Walk, walker: Changer, coin: Coin, route: [Changer]) -> Bool {
  walk.walker == walker and walk.purse.coin == coin and walk.route == route
}

// The walk along this route whose purse makes the most, or loses the least. Of purses that tie, it
// has the smallest. Rounding and till limits make profit rise and fall, so every size is tried.
pub fn best_purse(square: Square, walker: Changer, coin: Coin, route: [Changer]) -> Find? {
  claim if result is some(find) {
    goes_by(find.walk, walker, coin, route) and find.walk.legal_profit(square) == find.profit
  }

  claim every other: Walk {
    if goes_by(other, walker, coin, route) { is_matched(other, square, result) }
  }

  var best: Find? = none
  for count in 0..square.stall(walker).till.count(coin) + 1 {
    invariant every other: Walk {
      if goes_by(other, walker, coin, route) and other.purse.count < count {
        is_matched(other, square, best)
      }
    }

    walk = Walk { walker, purse: Purse(count, coin), route }
    profit = walk.legal_profit(square) else continue
    if best is some(leader) and leader.profit >= profit { continue }
    best = Find { walk, profit }
  }

  best
}

// The loop that would make the walker the most marks, or none if no loop is profitable.
pub fn best_loop(square: Square, walker: Changer) -> Find? {
  claim if result is some(find) {
    find.walk.walker == walker
      and find.walk.is_loop(square)
      and find.walk.legal_profit(square) == find.profit
      and find.profit > 0
  }

  claim every other: Walk {
    if other.walker == walker and other.is_loop(square) { is_matched(other, square, result) }
  }

  routes = routes_up_to(walks.max_trades)
  var best: Find? = none
  for at, route in routes {
    if route.has(walker) { continue }
    for coins_done, coin in Coin.all {
      invariant every other: Walk {
        is_done = routes[..at].has(other.route)
          or other.route == route and Int(other.purse.coin) < coins_done
        if other.walker == walker and other.is_loop(square) and is_done {
          is_matched(other, square, best)
        }
      }

      if square.destination(coin, route) != coin { continue }
      find = best_purse(square, walker, coin, route) else continue
      if find.profit > (best?.profit else 0) { best = find }
    }
  }

  best
}
