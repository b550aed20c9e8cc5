// Travelers, who bring one coin and take the best route to another.
import ./coins { Coin, Purse }
import ./squares { Changer, Route, Square, precedes, routes_up_to, same_slates, tip, tip_for }
import ./stalls { held }

pub const max_trades = 3

// A traveler carries the tip apart from the purse, in the same coin.
pub data Traveler { title: Text, purse: Purse, needs: Coin }

pub data Offer { route: Route, pays: Purse }

// A route that the traveler could take.
pub spec fn Traveler.is_served_by(self, square: Square, route: [Changer]) -> Bool {
  1 <= route.size <= 3 and square.coin_after(@purse.coin, route) == @needs
}

// The offer pays more than the route does, or else it wins their tie.
spec fn Traveler.prefers(self, square: Square, offer: Offer, route: [Changer]) -> Bool {
  pays = square.count_after(@purse, route)
  offer.pays.count > pays
    or offer.pays.count == pays and (offer.route == route or precedes(offer.route, route))
}

spec fn Traveler.is_best(self, square: Square, offer: Offer) -> Bool {
  @is_served_by(square, offer.route)
    and square.pays(@purse, offer.route, offer.pays)
    and every route: Route {
      if @is_served_by(square, route) { @prefers(square, offer, route) }
    }
}

// The route that pays the most of the coin that the traveler needs. Of those that tie, it's the
// first of the shortest.
pub fn Traveler.best_offer(self, square: Square) -> Offer? {
  claim match result {
    some(offer) => @is_best(square, offer)
    none => every route: Route { not @is_served_by(square, route) }
  }

  routes = routes_up_to(max_trades)
  var best: Offer? = none
  for at, route in routes {
    invariant every tried in routes[..at] {
      if @is_served_by(square, tried) { best is some(offer) and @prefers(square, offer, tried) }
    }

    invariant if best is some(offer) {
      routes[..at].has(offer.route)
        and @is_served_by(square, offer.route)
        and square.pays(@purse, offer.route, offer.pays)
    }

    if square.destination(@purse.coin, route) != @needs { continue }
    pays = square.quote(@purse, route)
    if best is some(leader) and leader.pays.count >= pays.count { continue }
    best = Offer { route, pays }
  }

  best
}

// Without this limit, the only stall with a coin in stock could take a whole purse for nothing.
fn Traveler.accepts(self, offer: Offer) -> Bool { 4 * offer.pays.worth() >= 3 * @purse.worth() }

spec fn Traveler.loses_over_a_quarter(self, square: Square, route: [Changer]) -> Bool {
  4 * square.count_after(@purse, route) * @needs.worth < 3 * @purse.count * @purse.coin.worth
}

// A traveler takes the best route, and moves on just when every route would lose too much.
pub spec fn Traveler.chooses(self, square: Square, taken: Offer?) -> Bool {
  match taken {
    some(offer) => @is_best(square, offer) and not @loses_over_a_quarter(square, offer.route)
    none => every route: Route {
      if @is_served_by(square, route) { @loses_over_a_quarter(square, route) }
    }
  }
}

// Whether `after` is just `before` with this traveler's trades and tip, till by till.
pub spec fn Traveler.leaves(self, before: Square, taken: Offer?, after: Square) -> Bool {
  offer = taken else return after == before
  same_slates(after, before) and every changer: Changer, coin: Coin {
    after.stall(changer).till.count(coin)
      == before.stock_after(@purse, offer.route, changer, coin)
        + if coin == @purse.coin { tip_for(changer, offer.route) } else { 0 }
  }
}

// Takes the best route and leaves a tip. Returns none if the traveler moves on without trading.
pub fn Traveler.visit(self, edit square: Square) -> Offer? {
  claim @chooses(old square, result)
  claim @leaves(old square, result, square)

  // The tills gain just what the traveler brought, and lose just what was offered.
  claim if result is some(offer) {
    every coin: Coin {
      square.total(coin) + held(offer.pays, coin)
        == (old square).total(coin) + if coin == @purse.coin { @purse.count + tip } else { 0 }
    }
  }

  offer = try @best_offer(square)
  if not @accepts(offer) { return none }
  _ = square.follow(@purse, offer.route)
  square.leave_tip(@purse.coin, offer.route)
  offer
}
