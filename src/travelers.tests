import ./samples { fair_square, post, stock }

const pilgrim = Traveler { title: "Pilgrim", purse: Purse(20, :ant), needs: :cod }

test "of routes that pay the same, the shortest wins" {
  expect fair_square().quote(pilgrim.purse, [:mira, :mira]) == Purse(12, :cod)
  expect pilgrim.best_offer(fair_square()) == Offer { route: [:otto], pays: Purse(12, :cod) }
}

test "a traveler makes three trades if that pays more, and tips each stall" {
  var square = fair_square()
  post(edit square, :otto, :elk, 1, 2)
  expect pilgrim.visit(edit square) == Offer { route: [:pia, :otto, :pia], pays: Purse(19, :cod) }
  expect square.stalls.map(stall => Int(stall.till.count(:ant))) == [30, 30 + 2, 30 + 20 + 4]
}

test "a traveler doesn't make a fourth trade, however well it pays" {
  var square = fair_square()
  post(edit square, :pia, :elk, 1, 3)
  post(edit square, :pia, :bee, 1, 1)
  expect square.quote(pilgrim.purse, [:pia, :pia, :pia, :pia]) == Purse(28, :cod)
  expect pilgrim.best_offer(square) == Offer { route: [:pia, :pia, :mira], pays: Purse(19, :cod) }
}

test "a generous rate attracts nobody if its till can't pay" {
  var square = fair_square()
  post(edit square, :otto, :ant, 1, 1)
  expect pilgrim.best_offer(square)?.route == [:otto]
  stock(edit square, :otto, 11, :cod)
  expect pilgrim.best_offer(square)?.route == [:mira, :mira]
}

test "a traveler moves on rather than lose more than a quarter" {
  var square = fair_square()
  for changer in squares.Changer.all { stock(edit square, changer, 8, :cod) }
  before = square
  expect pilgrim.visit(edit square) is none and square == before

  stock(edit square, :otto, 9, :cod)
  expect pilgrim.visit(edit square)?.pays == Purse(9, :cod)
}
