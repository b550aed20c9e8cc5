// What the travelers in the queue would do, if every changer passed until their visits.
import ./squares { Changer, Square, routes_up_to }
import ./travelers { Offer, Traveler }

pub data Forecast { traveler: Traveler, before: Square, taken: Offer?, after: Square }

pub fn forecast(square: Square, queue: [Traveler]) -> List<Forecast> {
  var future = square, visits = List<Forecast>()
  for traveler in queue {
    before = future
    taken = traveler.visit(edit future)
    visits.push(Forecast { traveler, before, taken, after: future })
  }

  visits
}

pub fn Forecast.gain(self, changer: Changer) -> Int {
  @after.worth(changer) - @before.worth(changer)
}

// The best of the traveler's routes that call at this changer's stall.
pub fn Forecast.bid(self, changer: Changer) -> Offer? {
  routes = routes_up_to(travelers.max_trades).filter(route => route.has(changer))
  offers = routes.map(route => Offer { route, pays: @before.quote(@traveler.purse, route) })
  offers.filter(offer => offer.pays.coin == @traveler.needs).min_by(offer => -offer.pays.count)
}
