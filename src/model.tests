// Plays whole days against a slow model of the rules, which shares no logic with the game.
import random { Rng }
import ./closing { Miss, biggest_miss, winners }
import ./coins { Coin, Purse }
import ./deals { Deal }
import ./games { Game }
import ./moves { Change, Move, Side, Slot }
import ./samples { wild_square }
import ./squares { Changer, Square }
import ./travelers { Traveler }

pub const worths = [3, 4, 5, 6, 7]

// Each list has an item for every stall and coin, at `5 * stall + coin`.
pub data Model { takes: List<Int>, pays: List<Int>, paid_in: List<Int>, tills: List<Int> }

pub fn model_of(square: Square) -> Model {
  var model = Model { takes: [], pays: [], paid_in: [], tills: [] }
  for stall in square.stalls {
    for coin, rate in stall.slate {
      model.takes.push(rate.takes)
      model.pays.push(rate.pays)
      model.paid_in.push(Int(rate.paid_in))
      model.tills.push(stall.till.count(Coin.all[coin]))
    }
  }

  model
}

pub fn Model.worth(self, stall: Int) -> Int {
  var marks = 0
  for coin, worth in worths { marks += worth * @tills[5 * stall + coin] }
  marks
}

// Counts in base 3.
pub fn every_route(max_trades: Int) -> List<List<Int>> {
  var routes = List<List<Int>>()
  for size in 1..=max_trades {
    for number in 0..3.pow(size) {
      routes.push(List.filled_by(size, at => number / 3.pow(size - 1 - at) % 3))
    }
  }

  routes
}

// Returns the count and the coin at the end. Each stall counts out its payment a coin at a time.
fn Model.trade(edit self, start_count: Int, start_coin: Int, route: [Int]) -> (Int, Int) {
  var count = start_count, coin = start_coin
  for stall in route {
    line = 5 * stall + coin
    drawer = 5 * stall + @paid_in[line]
    var paid = 0
    while @tills[drawer] > 0 and (paid + 1) * @takes[line] <= count * @pays[line] {
      @tills[drawer] -= 1
      paid += 1
    }

    @tills[line] += count
    (count, coin) = (paid, @paid_in[line])
  }

  (count, coin)
}

pub fn Model.quote(self, count: Int, coin: Int, route: [Int]) -> (Int, Int) {
  var trial = copy self
  trial.trade(count, coin, route)
}

fn Model.tip(edit self, coin: Int, route: [Int]) {
  shares: List<List<Int>> = [[6], [3, 3], [2, 2, 2], [2, 2, 1, 1]]
  for at, stall in route { @tills[5 * stall + coin] += shares[route.size - 1][at] }
}

// The route is empty if the traveler moves on.
fn Model.choose_route(self, count: Int, coin: Int, needs: Int) -> List<Int> {
  var best = List<Int>(), most = 0
  for route in every_route(3) {
    (paid, paid_in) = @quote(count, coin, route)
    is_acceptable = F64(paid * worths[needs]) >= 0.75 * F64(count * worths[coin])
    if paid_in == needs and paid > most and is_acceptable { (best, most) = (route, paid) }
  }

  best
}

// Returns the traveler's route.
pub fn Model.visit(edit self, traveler: Traveler) -> List<Int> {
  (count, coin) = (traveler.purse.count, Int(traveler.purse.coin))
  route = @choose_route(count, coin, Int(traveler.needs))
  _ = @trade(count, coin, route)
  @tip(coin, route)
  route
}

pub data Outing { count: Int, coin: Int, route: List<Int> }

pub fn outing_of(purse: Purse, route: [Changer]) -> Outing {
  Outing { count: purse.count, coin: Int(purse.coin), route: route.map(changer => Int(changer)) }
}

fn Outing.move(self) -> Move {
  :walk(Purse(@count, Coin.all[@coin]), @route.map(stall => Changer.all[stall]))
}

// A stall takes `count` of `coin`. Its tiles promise `owed` of `paid_in`, and it pays `paid`.
pub data ModelTrade { stall: Int, count: Int, coin: Int, owed: Int, paid: Int, paid_in: Int }

pub fn Model.trades(self, outing: Outing) -> List<ModelTrade> {
  var trades = List<ModelTrade>(), count = outing.count, coin = outing.coin
  for at, stall in outing.route {
    line = 5 * stall + coin
    owed = count * @pays[line] / @takes[line]
    (paid, paid_in) = @quote(outing.count, outing.coin, outing.route[..at + 1])
    trades.push(ModelTrade { stall, count, coin, owed, paid, paid_in })
    (count, coin) = (paid, paid_in)
  }

  trades
}

// Returns none if the walk isn't allowed.
pub fn Model.after_walk(self, walker: Int, outing: Outing) -> Model? {
  (count, coin, route) = (outing.count, outing.coin, outing.route)
  if route.has(walker) or not (1 <= route.size <= 4) { return none }
  var after = self
  (paid, paid_in) = after.trade(count, coin, route)
  after.tills[5 * walker + coin] -= count
  if paid_in != coin {
    after.tills[5 * walker + coin] -= 6
    after.tip(coin, route)
  }

  if paid == 0 or after.tills.any(held => held < 0) { return none }
  after.tills[5 * walker + paid_in] += paid
  after
}

// Returns none if the move isn't allowed.
fn Model.after_move(self, mover: Int, move: Move) -> Model? {
  var after = self
  match move {
    :walk(purse, route) => return @after_walk(mover, outing_of(purse, route))
    :pass => {}
    :chalk(changes) => for change in changes {
      line = 5 * mover + Int(change.slot.handed_in)
      match change.slot.side {
        :takes => after.takes[line] = change.tile
        :pays => after.pays[line] = change.tile
      }
    }
  }

  after
}

// `sign` is 1 for a more generous rate, and -1 for a stingier. Returns none if there's no such
// rate. Equal fractions divide to the same float, so the comparisons are exact.
pub fn Model.after_nudge(self, line: Int, sign: Int, posted: Model) -> Model? {
  shown = F64(sign * @pays[line]) / F64(@takes[line])
  pairs = List.filled_by(81, at => (at / 9 + 1, at % 9 + 1))
  rates = pairs.map(((takes, pays)) => F64(sign * pays) / F64(takes))
  next = try rates.filter(rate => rate > shown).min()

  var best: Model? = none
  for at, (takes, pays) in pairs {
    if rates[at] != next { continue }
    var trial = self
    (trial.takes[line], trial.pays[line]) = (takes, pays)
    if best is some(leader) and leader.tiles_changed(posted) <= trial.tiles_changed(posted) {
      continue
    }

    best = trial
  }

  best
}

pub fn Model.tiles_changed(self, before: Model) -> Int {
  (old_tiles, new_tiles) = (before.takes + before.pays, @takes + @pays)
  List.filled_by(30, at => at).count(at => old_tiles[at] != new_tiles[at])
}

// Returns none for a walk that isn't a loop.
pub fn Model.loop_profit(self, outing: Outing) -> Int? {
  (paid, paid_in) = @quote(outing.count, outing.coin, outing.route)
  if paid_in == outing.coin { (paid - outing.count) * worths[paid_in] } else { none }
}

pub data Loop { outing: Outing, profit: Int }

// Of loops that tie, it keeps the first: by length, by stalls, by coin and then by purse.
pub fn Model.best_loop(self, walker: Int) -> Loop? {
  var best: Loop? = none
  for route in every_route(4).filter(route => not route.has(walker)) {
    for coin in 0..5 {
      for count in 1..=@tills[5 * walker + coin] {
        outing = Outing { count, coin, route }
        profit = @loop_profit(outing) else break
        if profit > (best?.profit else 0) { best = Loop { outing, profit } }
      }
    }
  }

  best
}

// Any move at all, even one that isn't allowed. Chance seldom finds the best loop, so that's
// offered too, with its own purse or a smaller one.
fn random_move(edit rng: Rng, mover: Int, best: Loop?) -> Move {
  match (rng.below(10), best?.outing) {
    (0, _) => :pass
    (1..=3, _) => :chalk(List.filled_by(rng.below(3), _ => random_change(edit rng)))
    (4 | 5, some(outing)) => outing.move()
    (6, some(outing)) => Outing { ..outing, count: rng.below(outing.count) }.move()
    else => {
      stalls = [mover] + List.filled(4, (mover + 1) % 3) + List.filled(4, (mover + 2) % 3)
      route = List.filled_by(rng.below(6), _ => stalls[rng.below(stalls.size)])
      Outing { count: rng.below(35), coin: rng.below(5), route }.move()
    }
  }
}

fn random_change(edit rng: Rng) -> Change {
  slot = Slot { handed_in: Coin.all[rng.below(5)], side: Side.all[rng.below(2)] }
  Change { slot, tile: rng.between(1, 9) }
}

// The mover tried each of the `refused` moves first. `looped` is what they made by walking a loop.
pub data ModelTurn {
  mover: Int,
  before: Model,
  refused: List<Move>,
  move: Move,
  looped: Int?,
  missed: Loop?,
  after_move: Model,
  traveler: Traveler,
  route: List<Int>,
  after: Model,
}

fn random_turn(edit rng: Rng, before: Model, mover: Int, traveler: Traveler) -> ModelTurn {
  best = before.best_loop(mover)
  var refused = List<Move>()
  loop {
    move = random_move(edit rng, mover, best)
    after_move = before.after_move(mover, move) else {
      refused.push(move)
      continue
    }

    looped = if move is :walk(purse, path) {
      before.loop_profit(outing_of(purse, path))
    } else {
      none
    }

    missed = if (looped else 0) < (best?.profit else 0) { best } else { none }
    var after = after_move
    route = after.visit(traveler)
    return ModelTurn {
      mover,
      before,
      refused,
      move,
      looped,
      missed,
      after_move,
      traveler,
      route,
      after,
    }
  }
}

// `number` is only for the heading. It isn't the seed, since generated seeds tend to be short.
pub data ModelDay { number: u32, deal: Deal, turns: List<ModelTurn> }

// Half of the days open as they're dealt, and half with any tiles and small tills.
pub fn random_day(seed: u32) -> ModelDay {
  var deal = deals.deal(seed), rng = random.new(Int(seed) + 1), turns = List<ModelTurn>()
  if rng.chance(0.5) { deal.square = wild_square(seed) }
  for at, traveler in deal.travelers {
    before = turns.last()?.after else model_of(deal.square)
    turns.push(random_turn(edit rng, before, at % 3, traveler))
  }

  ModelDay { number: u32(rng.below(1 << 32)), deal, turns }
}

// The earliest of the turns that missed the most.
pub fn ModelDay.worst_turn(self) -> Int? {
  most = @turns.filter_map(turn => turn.missed?.profit).max()
  @turns.find_where(turn => turn.missed is some(missed) and missed.profit == most)
}

pub fn ModelDay.winners(self) -> List<Int> {
  closed = @turns[@turns.size - 1].after
  [0, 1, 2].filter(stall => [0, 1, 2].all(rival => closed.worth(rival) <= closed.worth(stall)))
}

pub fn expect_same_miss(miss: Miss?, turn: ModelTurn) {
  expect miss?.find.profit == turn.missed?.profit
  walk = miss?.find.walk else return
  outing = outing_of(walk.purse, walk.route)
  expect outing == turn.missed?.outing
  expect Int(walk.walker) == turn.mover and turn.before.after_walk(turn.mover, outing) is not none
  expect turn.before.loop_profit(outing) == turn.missed?.profit
}

test "a whole day of random moves agrees with the model" (seed: u32) {
  day = random_day(seed)
  var game = Game(day.deal)
  for at, turn in day.turns {
    for move in turn.refused { expect game.play(move) fails _ }
    game.play(turn.move)

    played = game.turns[at]
    expect Int(played.mover) == turn.mover and model_of(played.after_move) == turn.after_move
    expect (played.taken?.route else []).map(changer => Int(changer)) == turn.route
    expect model_of(game.square) == turn.after
    expect_same_miss(biggest_miss([played]), turn)
  }

  expect game.is_over() and game.turns.size == 24
  expect winners(game.square).map(changer => Int(changer)) == day.winners()

  miss = biggest_miss(game.turns)
  expect miss?.turn == day.worst_turn()
  if day.worst_turn() is some(at) { expect_same_miss(miss, day.turns[at]) }
}
