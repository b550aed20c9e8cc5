// Squares for the tests to share.
import random
import ./coins { Coin, Purse, Till }
import ./squares { Changer, Square }
import ./stalls { Rate, Stall, Tile }

// Every rate is exactly fair, and every till has 30 of each coin. The stalls change coins this way:
//
//     Mira  Ant → Bee → Cod → Doe → Elk → Ant
//     Otto  Ant → Cod → Elk → Doe → Bee → Ant
//     Pia   Ant → Elk → Bee → Doe → Cod → Ant
pub fn fair_square() -> Square {
  Square {
    stalls: [
      fair_stall([:bee, :cod, :doe, :elk, :ant]),
      fair_stall([:cod, :ant, :elk, :bee, :doe]),
      fair_stall([:elk, :doe, :ant, :cod, :bee]),
    ],
  }
}

fn fair_stall(pays_in: [Coin; 5]) -> Stall {
  var slate = [Rate { takes: 1, pays: 1, paid_in: :ant }; 5]
  for at, paid_in in pays_in {
    slate[at] = Rate { takes: paid_in.worth, pays: Coin.all[at].worth, paid_in }
  }

  Stall { slate, till: Till.new(30) }
}

pub fn post(edit square: Square, changer: Changer, handed_in: Coin, takes: Tile, pays: Tile) {
  edit rate = square.stall(changer).slate[Int(handed_in)]
  (rate.takes, rate.pays) = (takes, pays)
}

pub fn stock(edit square: Square, changer: Changer, count: Size, coin: Coin) {
  edit till = square.stall(changer).till
  till.remove(Purse(till.count(coin), coin))
  till.add(Purse(count, coin))
}

// Any tiles at all, and tills that are small enough to run out.
pub fn wild_square(seed: u32) -> Square {
  var rng = random.new(seed), square = fair_square()
  for changer in Changer.all {
    for coin in Coin.all {
      post(edit square, changer, coin, rng.between(1, 9), rng.between(1, 9))
      stock(edit square, changer, rng.below(25), coin)
    }
  }

  square
}
