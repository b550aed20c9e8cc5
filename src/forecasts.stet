// What the travelers in the queue would do, if every changer passed until their visits.
import ./squares { Changer, Route, Square, routes_up_to }
import ./travelers { Offer, Traveler }

pub data Forecast { traveler: Traveler, before: Square, taken: Offer?, after: Square }

// Each visit goes by the same rules as a real one, and starts where the one before it ended.
spec fn are_visits(visits: [Forecast], square: Square, queue: [Traveler]) -> Bool {
  every at, visit in visits {
    queue.get(at) == visit.traveler
      and visit.before == (if at == 0 { square } else { visits[at - 1].after })
      and visit.traveler.chooses(visit.before, visit.taken)
      and visit.traveler.leaves(visit.before, visit.taken, visit.after)
  }
}

pub fn forecast(square: Square, queue: [Traveler]) -> List<Forecast> {
  claim result.size == queue.size and are_visits(result, square, queue)

  var future = square, visits = List<Forecast>()
  for traveler in queue {
    invariant future == (visits.last()?.after else square)

    before = future
    taken = traveler.visit(edit future)
    visits.push(Forecast { traveler, before, taken, after: future })
  }

  visits
}

pub fn Forecast.gain(self, changer: Changer) -> Int {
  @after.worth(changer) - @before.worth(changer)
}

// The best of the traveler's routes that call at this changer's stall.
pub fn Forecast.bid(self, changer: Changer) -> Offer? {
  claim if result is some(offer) {
    offer.route.has(changer)
      and @traveler.is_served_by(@before, offer.route)
      and @before.pays(@traveler.purse, offer.route, offer.pays)
  }

  claim every route: Route {
    if route.has(changer) and @traveler.is_served_by(@before, route) {
      result is some(offer) and offer.pays.count >= @before.count_after(@traveler.purse, route)
    }
  }

  routes = routes_up_to(travelers.max_trades).filter(route => route.has(changer))
  offers = routes.map(route => Offer { route, pays: @before.quote(@traveler.purse, route) })
  offers.filter(offer => offer.pays.coin == @traveler.needs).min_by(offer => -offer.pays.count)
}
