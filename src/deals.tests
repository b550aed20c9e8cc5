import ./loops { best_loop }
import ./squares { Changer }

test "a seed always deals the same day, and another seed deals another" {
  expect deal(7) == deal(7) and deal(7).square != deal(8).square
}

test "the day opens with no profitable loop" (seed: u64) {
  square = deal(seed).square
  for changer in Changer.all { expect best_loop(square, changer) is none }
}

test "every till opens with 30 of each coin, and every rate pays from 85% to 100%" (seed: u64) {
  for stall in deal(seed).square.stalls {
    for coin in Coin.all {
      rate = stall.rate(coin)
      (taken, paid) = (rate.takes * coin.worth, rate.pays * rate.paid_in.worth)
      expect 85 * taken <= 100 * paid and paid <= taken
      expect stall.till.count(coin) == 30
    }
  }
}

test "each stall pays in every coin, and no two stalls make the same trade" (seed: u64) {
  square = deal(seed).square
  for stall in square.stalls {
    expect Set.of(stall.slate.map(rate => rate.paid_in)).size == 5
  }

  for coin in Coin.all {
    paid_in = Set.of(square.stalls.map(stall => stall.rate(coin).paid_in))
    expect paid_in.size == 3 and not paid_in.has(coin)
  }
}

test "24 travelers come, and each needs a coin that they don't have" (seed: u64) {
  day = deal(seed)
  expect day.travelers.size == 24
  for traveler in day.travelers {
    expect traveler.needs != traveler.purse.coin and 8 <= traveler.purse.count <= 14
  }
}
