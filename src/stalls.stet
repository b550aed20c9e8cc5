// A changer's stall: the slate of rates, and the till that pays them.
import ./coins { Coin, Purse, Till }

pub type Tile = Int where 1 <= it <= 9

// One line of a slate. For every `takes` coins that are handed in, it pays `pays` of `paid_in`.
pub data Rate { takes: Tile, pays: Tile, paid_in: Coin }

// What the tiles promise for `count` coins, whether or not the till can pay it.
pub fn Rate.owed_for(self, count: Size) -> Int { count * @pays / @takes }

// The worth that the rate pays, as a share of the worth that it takes. A fair rate is 100.
pub fn Rate.percent(self, handed_in: Coin) -> Int {
  100 * @pays * @paid_in.worth / (@takes * handed_in.worth)
}

// Every rate that two tiles can show.
pub fn all_rates(paid_in: Coin) -> List<Rate> {
  claim every rate: Rate { result.has(rate) == (rate.paid_in == paid_in) }

  var rates = List<Rate>()
  for takes in 1..10 {
    for pays in 1..10 {
      invariant every rate: Rate {
        is_done = rate.takes < takes or rate.takes == takes and rate.pays < pays
        rates.has(rate) == (rate.paid_in == paid_in and is_done)
      }

      rates.push(Rate { takes, pays, paid_in })
    }
  }

  rates
}

// The slate has one rate for each coin that can be handed in, in the order of `Coin.all`.
pub data Stall { slate: [Rate; 5], till: Till }

pub fn Stall.rate(self, handed_in: Coin) -> Rate { @slate[Int(handed_in)] }

// How many of `coin` a purse holds.
pub spec fn held(purse: Purse, coin: Coin) -> Int {
  if purse.coin == coin { purse.count } else { 0 }
}

// Takes the whole purse, and returns what the stall pays for it.
pub fn Stall.exchange(edit self, purse: Purse) -> Purse {
  spec posted = (old self).rate(purse.coin)
  spec stock = (old @till).count(posted.paid_in)
  claim result.coin == posted.paid_in and @slate == old @slate

  // It never pays more than the rate, or more than the till holds.
  claim result.count * posted.takes <= purse.count * posted.pays and result.count <= stock

  // It keeps back less than one coin, unless the till runs out.
  claim (result.count + 1) * posted.takes > purse.count * posted.pays or result.count == stock

  // The till changes by just what crossed the counter.
  claim every coin: Coin {
    @till.count(coin) == (old @till).count(coin) + held(purse, coin) - held(result, coin)
  }

  rate = @rate(purse.coin)
  paid = Purse(min(rate.owed_for(purse.count), @till.count(rate.paid_in)), rate.paid_in)
  @till.remove(paid)
  @till.add(purse)
  paid
}
