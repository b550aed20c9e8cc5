// The search for the most profitable loop.
import ./coins { Coin, Purse }
import ./squares { Changer, Square, precedes, routes_up_to }
import ./walks { Walk }

// A walk that's allowed, and what it would make.
pub data Find { walk: Walk, profit: Int }

pub spec fn Find.is_true_of(self, square: Square) -> Bool {
  @walk.is_allowed(square) and @profit == @walk.marks_made(square)
}

pub spec fn is_profitable_loop(walk: Walk, square: Square, walker: Changer) -> Bool {
  walk.walker == walker
    and walk.is_allowed(square)
    and walk.comes_full_circle(square)
    and walk.marks_made(square) > 0
}

// A tie between loops goes by the route, then by the starting coin, and then to the smaller purse.
spec fn wins_tie(a: Walk, b: Walk) -> Bool {
  if a.route != b.route { return precedes(a.route, b.route) }
  if a.purse.coin != b.purse.coin { return Int(a.purse.coin) < Int(b.purse.coin) }
  a.purse.count <= b.purse.count
}

// `best` makes more than `walk`, or as much and wins their tie.
spec fn is_matched(walk: Walk, square: Square, best: Find?) -> Bool {
  find = best else return false
  made = walk.marks_made(square)
  find.profit > made or find.profit == made and wins_tie(find.walk, walk)
}

// `best` is the best of the walker's profitable loops, or is none because they have none.
pub spec fn is_best_loop(best: Find?, square: Square, walker: Changer) -> Bool {
  if best is some(find)
      and not (is_profitable_loop(find.walk, square, walker) and find.is_true_of(square)) {
    return false
  }

  every other: Walk {
    if is_profitable_loop(other, square, walker) { is_matched(other, square, best) }
  }
}

// `best` makes more than `walk`, or as much with a purse that's no larger.
spec fn is_outdone(walk: Walk, square: Square, best: Find?) -> Bool {
  find = best else return false
  made = walk.marks_made(square)
  find.profit > made or find.profit == made and find.walk.purse.count <= walk.purse.count
}

spec fn goes_by(walk: Walk, walker: Changer, coin: Coin, route: [Changer]) -> Bool {
  walk.walker == walker and walk.purse.coin == coin and walk.route == route
}

// The walk along this route whose purse makes the most, or loses the least. Of purses that tie, it
// has the smallest. Rounding and till limits make profit rise and fall, so every size is tried.
pub fn best_purse(square: Square, walker: Changer, coin: Coin, route: [Changer]) -> Find? {
  claim if result is some(find) {
    goes_by(find.walk, walker, coin, route) and find.is_true_of(square)
  }

  claim every other: Walk {
    if goes_by(other, walker, coin, route) and other.is_allowed(square) {
      is_outdone(other, square, result)
    }
  }

  var best: Find? = none
  for count in 0..square.stall(walker).till.count(coin) + 1 {
    invariant if best is some(find) { find.walk.purse.count < count }
    invariant every other: Walk {
      if goes_by(other, walker, coin, route)
          and other.is_allowed(square)
          and other.purse.count < count {
        is_outdone(other, square, best)
      }
    }

    walk = Walk { walker, purse: Purse(count, coin), route }
    profit = walk.legal_profit(square) else continue
    if best is some(leader) and leader.profit >= profit { continue }
    best = Find { walk, profit }
  }

  best
}

// The loop that would make the walker the most marks, or none if no loop is profitable.
pub fn best_loop(square: Square, walker: Changer) -> Find? {
  claim is_best_loop(result, square, walker)

  routes = routes_up_to(walks.max_trades)
  var best: Find? = none
  for at, route in routes {
    if route.has(walker) { continue }
    for coins_done, coin in Coin.all {
      invariant if best is some(find) {
        routes[..at].has(find.walk.route)
          or find.walk.route == route and Int(find.walk.purse.coin) < coins_done
      }

      invariant every other: Walk {
        is_done = routes[..at].has(other.route)
          or other.route == route and Int(other.purse.coin) < coins_done
        if is_profitable_loop(other, square, walker) and is_done { is_matched(other, square, best) }
      }

      if square.destination(coin, route) != coin { continue }
      find = best_purse(square, walker, coin, route) else continue
      if find.profit > (best?.profit else 0) { best = find }
    }
  }

  best
}
