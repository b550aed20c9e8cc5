import ./samples { fair_square, post, stock }

test "fair rates have no profitable loop" {
  expect best_loop(fair_square(), each(Changer.all)) is none
}

test "a loop that pays on paper isn't profitable if rounding eats the gain" {
  var square = fair_square()
  post(edit square, :otto, :bee, 5, 7)  // With Mira's 3 for 4, that's 21 for 20.
  stock(edit square, :pia, 19, :ant)
  stock(edit square, :pia, 0, :bee)
  expect best_loop(square, :pia) is none

  stock(edit square, :pia, 20, :ant)
  expect best_loop(square, :pia)?.walk
    == Walk { walker: :pia, purse: Purse(20, :ant), route: [:mira, :otto] }
}

test "the best purse is the smallest that empties the till" {
  var square = fair_square()
  post(edit square, :otto, :bee, 1, 3)
  expect best_purse(square, :pia, :ant, [:mira, :otto])?.walk.purse == Purse(14, :ant)
}

test "a loop isn't profitable if the generous till is empty" {
  var square = fair_square()
  post(edit square, :otto, :bee, 1, 9)
  stock(edit square, :otto, 0, :ant)
  stock(edit square, :otto, 0, :cod)  // Otherwise the walker could first sell Otto some Ant.
  expect best_loop(square, :pia) is none
}

test "nobody profits from their own generous rate" {
  var square = fair_square()
  post(edit square, :otto, :bee, 1, 9)
  expect best_loop(square, :otto) is none
}

test "of loops that make the same, the best is the one whose stalls come first" {
  var square = fair_square()
  post(edit square, :otto, :bee, 3, 8)
  for coin in Coin.all { stock(edit square, :pia, 0, coin) }
  stock(edit square, :pia, 4, :ant)
  stock(edit square, :pia, 3, :bee)
  stock(edit square, :otto, 8, :ant)
  stock(edit square, :mira, 6, :bee)
  expect best_purse(square, :pia, :bee, [:otto, :mira])?.profit == 12

  walk = Walk { walker: :pia, purse: Purse(4, :ant), route: [:mira, :otto] }
  expect best_loop(square, :pia) == Find { walk, profit: 12 }
}
