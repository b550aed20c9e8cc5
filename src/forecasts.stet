// What the travelers in the queue would do, if every changer passed until their visits.
import ./squares { Changer, Route, Square, routes_up_to }
import ./travelers { Offer, Traveler }

pub data Forecast { traveler: Traveler, before: Square, taken: Offer?, after: Square }

// Each visit goes by the same rules as a real one, and starts where the one before it ended.
spec fn are_visits(visits: [Forecast], square: Square, queue: [Traveler]) -> Bool {
  every at, visit in visits {
    queue.get(at) == visit.traveler
      and visit.before == (if at == 0 { square } else { visits[at - 1].after })
      and visit.traveler.chooses(visit.before, visit.taken)
      and visit.traveler.leaves(visit.before, visit.taken, visit.after)
  }
}

pub fn forecast(square: Square, queue: [Traveler]) -> List<Forecast> {
  claim result.size == queue.size and are_visits(result, square, queue)

  var future = square, visits = List<Forecast>()
  for traveler in queue {
    invariant future == (visits.last()?.after else square)

    before = future
    taken = traveler.visit(edit future)
    visits.push(Forecast { traveler, before, taken, after: future })
  }

  visits
}

pub fn Forecast.gain(self, changer: Changer) -> Int {
  @after.worth(changer) - @before.worth(changer)
}

// The best of the traveler's routes that call at this changer's stall.
pub fn Forecast.bid(self, changer: Changer) -> Offer? {
  claim if result is some(offer) {
    offer.route.has(changer)
      and @traveler.is_served_by(@before, offer.route)
      and @before.pays(@traveler.purse, offer.route, offer.pays)
  }

  claim every route: Route {
    if route.has(changer) and @traveler.is_served_by(@before, route) {
      result is some(offer) and offer.pays.count >= @before.count_after(@traveler.purse, route)
    }
  }

  routes = routes_up_to(travelers.max_trades).filter(route => route.has(changer))
  offers = routes.map(route => Offer { route, pays: @before.quote(@traveler.purse, route) })
  offers.filter(offer => offer.pays.coin == @traveler.needs).min_by(offer => -offer.pays.count)
}

// How a bid fares with its traveler. The last three blame the changer's rate.
pub type Standing = wins | runs_dry(Changer) | too_stingy | loses_a_tie | beaten_by(Int)

// The till at this trade of the route holds less than its rate owes, after rounding.
spec fn Forecast.falls_short(self, route: [Changer], at: Int) -> Bool {
  changer = route.get(at) else return false
  (purse, earlier) = (@traveler.purse, route[..at])
  rate = @before.stall(changer).rate(@before.coin_after(purse.coin, earlier))
  @before.stock_after(purse, earlier, changer, rate.paid_in)
    < @before.count_after(purse, earlier) * rate.pays / rate.takes
}

pub fn Forecast.standing(self, bid: Offer, changer: Changer) -> Standing {
  require bid.route.has(changer)
  spec route = bid.route
  claim (result is :wins) == (@taken is some(taken) and taken.route.has(changer))

  // No rate is blamed if a till falls short at or after the changer's last trade.
  claim if result is :too_stingy | :loses_a_tie | :beaten_by(_) {
    every at in 0..route.size {
      if @falls_short(route, at) { route[at + 1..].has(changer) }
    }
  }

  // A till that's named does fall short there, and is the last that does.
  claim if result is :runs_dry(named) {
    any at in 0..route.size {
      route[at] == named and @falls_short(route, at) and every later in at + 1..route.size {
        route[later] != changer and not @falls_short(route, later)
      }
    }
  }

  if @taken is some(taken) and taken.route.has(changer) { return :wins }
  for trade in reverse @before.trades(@traveler.purse, bid.route) {
    if trade.runs_dry() { return :runs_dry(trade.changer) }

    // A better rate here could make up for a till that ran dry earlier.
    if trade.changer == changer { break }
  }

  match @taken {
    none => :too_stingy
    some(taken) if taken.pays == bid.pays => :loses_a_tie
    some(taken) => :beaten_by(taken.pays.count - bid.pays.count)
  }
}
