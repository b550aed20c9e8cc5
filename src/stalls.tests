fn bees_for_ants(ants: Size, takes: Tile, pays: Tile, stock: Size) -> Int {
  var stall = Stall { slate: [Rate { takes, pays, paid_in: :bee }; 5], till: Till.new(stock) }
  stall.exchange(Purse(ants, :ant)).count
}

test bees_for_ants {
  12, 4, 3, 30 => 9
  11, 4, 3, 30 => 8  // 8.25
  13, 4, 3, 30 => 9  // 9.75
  1, 4, 3, 30  => 0
  12, 4, 3, 9  => 9
  12, 4, 3, 8  => 8
  12, 1, 9, 30 => 30
  12, 1, 9, 0  => 0
}

test "a rate shows over 100% just when it pays more than it takes" {
  (handed_in, paid_in) = (each(Coin.all), each(Coin.all))
  for rate in all_rates(paid_in) {
    expect (rate.percent(handed_in) > 100)
      == (rate.pays * paid_in.worth > rate.takes * handed_in.worth)
  }
}
