// Plays whole days against a slow model of the rules, which shares no logic with the game.
import random
import ./closing
import ./coins { Coin, Purse }
import ./deals { Deal }
import ./games { Game }
import ./moves { Change, Slot }
import ./samples { wild_square }
import ./squares { Changer, Square }

const worths = [3, 4, 5, 6, 7]

// Each list has an item for every stall and coin, at `5 * stall + coin`.
data Model { takes: List<Int>, pays: List<Int>, paid_in: List<Int>, tills: List<Int> }

fn model_of(square: Square) -> Model {
  var model = Model { takes: [], pays: [], paid_in: [], tills: [] }
  for stall in square.stalls {
    for coin, rate in stall.slate {
      model.takes.push(rate.takes)
      model.pays.push(rate.pays)
      model.paid_in.push(Int(rate.paid_in))
      model.tills.push(stall.till.count(Coin.all[coin]))
    }
  }

  model
}

// Counts in base 3.
fn every_route(max_trades: Int) -> List<List<Int>> {
  var routes = List<List<Int>>()
  for size in 1..=max_trades {
    for number in 0..3.pow(size) {
      routes.push(List.filled_by(size, at => number / 3.pow(size - 1 - at) % 3))
    }
  }

  routes
}

// Returns the count and the coin at the end. Each stall counts out its payment a coin at a time.
fn Model.trade(edit self, start_count: Int, start_coin: Int, route: [Int]) -> (Int, Int) {
  var count = start_count, coin = start_coin
  for stall in route {
    line = 5 * stall + coin
    drawer = 5 * stall + @paid_in[line]
    var paid = 0
    while @tills[drawer] > 0 and (paid + 1) * @takes[line] <= count * @pays[line] {
      @tills[drawer] -= 1
      paid += 1
    }

    @tills[line] += count
    (count, coin) = (paid, @paid_in[line])
  }

  (count, coin)
}

fn Model.tip(edit self, coin: Int, route: [Int]) {
  shares: List<List<Int>> = [[6], [3, 3], [2, 2, 2], [2, 2, 1, 1]]
  for at, stall in route { @tills[5 * stall + coin] += shares[route.size - 1][at] }
}

fn Model.after_visit(self, count: Int, coin: Int, needs: Int) -> Model {
  var best = self, most = 0
  for route in every_route(3) {
    var trial = copy self
    (paid, paid_in) = trial.trade(count, coin, route)
    trial.tip(coin, route)
    is_acceptable = F64(paid * worths[needs]) >= 0.75 * F64(count * worths[coin])
    if paid_in == needs and paid > most and is_acceptable { (best, most) = (trial, paid) }
  }

  best
}

// Returns none if the walk isn't allowed.
fn Model.after_walk(self, walker: Int, count: Int, coin: Int, route: [Int]) -> Model? {
  if route.has(walker) or not (1 <= route.size <= 4) { return none }
  var after = self
  (paid, paid_in) = after.trade(count, coin, route)
  after.tills[5 * walker + coin] -= count
  if paid_in != coin {
    after.tills[5 * walker + coin] -= 6
    after.tip(coin, route)
  }

  if paid == 0 or after.tills.any(held => held < 0) { return none }
  after.tills[5 * walker + paid_in] += paid
  after
}

// Returns 0 for a walk that isn't a loop.
fn Model.loop_profit(self, count: Int, coin: Int, route: [Int]) -> Int {
  var trial = copy self
  (paid, paid_in) = trial.trade(count, coin, route)
  if paid_in == coin { (paid - count) * worths[coin] } else { 0 }
}

fn Model.best_loop_profit(self, walker: Int) -> Int {
  var most = 0
  for route in every_route(4).filter(route => not route.has(walker)) {
    for coin in 0..5 {
      for count in 1..=@tills[5 * walker + coin] {
        most = max(most, @loop_profit(count, coin, route))
      }
    }
  }

  most
}

test "a day of random moves agrees with the model" (seed: u32) {
  travelers = copy deals.deal(seed).travelers[..6]
  var game = Game(Deal { square: wild_square(seed), travelers })
  var model = model_of(game.square), rng = random.new(Int(seed) + 1), biggest_miss = 0
  for turn, traveler in travelers {
    (mover, coin) = (turn % 3, rng.below(5))
    available = model.best_loop_profit(mover)
    var made = 0
    if rng.chance(0.3) {
      tile = rng.between(1, 9)
      model.pays[5 * mover + coin] = tile
      game.play(:chalk([Change { slot: Slot { handed_in: Coin.all[coin], side: :pays }, tile }]))
    } else {
      (count, route) = (rng.below(15), List.filled_by(rng.below(6), _ => rng.below(3)))
      move = moves.Move.walk(Purse(count, Coin.all[coin]), route.map(stall => Changer.all[stall]))
      if model.after_walk(mover, count, coin, route) is some(after) {
        made = model.loop_profit(count, coin, route)
        model = after
        game.play(move)
      } else {
        expect game.play(move) fails _
        game.play(:pass)
      }
    }

    if made < available { biggest_miss = max(biggest_miss, available) }
    model = model.after_visit(traveler.purse.count, Int(traveler.purse.coin), Int(traveler.needs))
    expect model_of(game.square) == model
  }

  expect (closing.biggest_miss(game.turns)?.find.profit else 0) == biggest_miss
}
