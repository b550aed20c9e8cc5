// Squares and games for the tests to share.
import random
import ./coins { Coin, Purse, Till }
import ./deals { Deal, deal }
import ./games { Game }
import ./squares { Changer, Square }
import ./stalls { Rate, Stall, Tile }

// Every rate is exactly fair, and every till has 30 of each coin. The stalls change coins this way:
//
//     Mira  Ant → Bee → Cod → Doe → Elk → Ant
//     Otto  Ant → Cod → Elk → Doe → Bee → Ant
//     Pia   Ant → Elk → Bee → Doe → Cod → Ant
pub fn fair_square() -> Square {
  Square {
    stalls: [
      fair_stall([:bee, :cod, :doe, :elk, :ant]),
      fair_stall([:cod, :ant, :elk, :bee, :doe]),
      fair_stall([:elk, :doe, :ant, :cod, :bee]),
    ],
  }
}

fn fair_stall(pays_in: [Coin; 5]) -> Stall {
  var slate = [Rate { takes: 1, pays: 1, paid_in: :ant }; 5]
  for at, paid_in in pays_in {
    slate[at] = Rate { takes: paid_in.worth, pays: Coin.all[at].worth, paid_in }
  }

  Stall { slate, till: Till.new(30) }
}

pub fn post(edit square: Square, changer: Changer, handed_in: Coin, takes: Tile, pays: Tile) {
  edit rate = square.stall(changer).slate[Int(handed_in)]
  (rate.takes, rate.pays) = (takes, pays)
}

pub fn stock(edit square: Square, changer: Changer, count: Size, coin: Coin) {
  edit till = square.stall(changer).till
  till.remove(Purse(till.count(coin), coin))
  till.add(Purse(count, coin))
}

// The tiles of a stall's rate for one coin, and how many of that coin its till holds.
pub data Filling { takes: Tile, pays: Tile, count: Size }

// Sets every rate and every till, asking for a new filling for each coin of each stall.
pub fn fill(edit square: Square, filling_for: fn(Changer) -> Filling) {
  for changer in Changer.all {
    for coin in Coin.all {
      Filling { takes, pays, count } = filling_for(changer)
      post(edit square, changer, coin, takes, pays)
      stock(edit square, changer, count, coin)
    }
  }
}

// Any tiles at all, and tills that are small enough to run out.
pub fn wild_square(seed: u32) -> Square {
  var rng = random.new(seed), square = fair_square()
  fill(edit square, _ => {
    Filling { takes: rng.between(1, 9), pays: rng.between(1, 9), count: rng.below(25) }
  })

  square
}

// Otto pays 4 Cod for 5 Ant, and Pia buys Cod back at the fair 5 Ant for 3. Mira has no Elk.
pub fn open_loop_square() -> Square {
  var square = fair_square()
  post(edit square, :otto, :ant, 5, 4)
  stock(edit square, :mira, 0, :elk)
  square
}

const seventh_deal = deal(7)

// Day 7, on another square, or cut down to its first few turns.
pub fn day_seven(square: Square = seventh_deal.square, turns: Size = 24) -> Game {
  Game(Deal { square, travelers: seventh_deal.travelers[..turns] })
}
