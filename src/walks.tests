import ./samples { fair_square, post }

fn pias_ants(count: Size, route: Route) -> Walk {
  Walk { walker: :pia, purse: Purse(count, :ant), route }
}

fn ants(square: Square) -> List<Int> { square.stalls.map(stall => Int(stall.till.count(:ant))) }

test "a loop pays no tip, and can empty a rival's till" {
  var square = fair_square()
  post(edit square, :otto, :bee, 1, 2)
  walk = pias_ants(20, [:mira, :otto])
  expect walk.profit(square) == 30
  walk.make(edit square)
  expect ants(square) == [50, 0, 40]
}

test "a walk that ends in another coin pays the tip" {
  var square = fair_square()
  walk = pias_ants(20, [:mira])
  expect walk.profit(square) == -18
  walk.make(edit square)
  expect ants(square) == [56, 30, 4] and square.stall(:pia).till.count(:bee) == 45
}

test "over four trades, the first two get more of the tip" {
  var square = fair_square()
  pias_ants(20, [:otto, :otto, :mira, :mira]).make(edit square)
  expect ants(square) == [30 + 2, 50 + 4, 4]
}

fn problem_with(count: Size, route: Route) -> Problem? {
  pias_ants(count, route).problem(fair_square())
}

test problem_with {
  20, []                                  => :no_trades
  20, [:mira, :mira, :mira, :mira, :mira] => :too_long
  20, [:otto, :pia]                       => :own_stall
  24, [:mira]                             => none
  25, [:mira]                             => :cannot_afford
  30, [:mira, :otto]                      => none
  31, [:mira, :otto]                      => :cannot_afford
  1, [:mira]                              => :comes_back_empty
  0, [:mira]                              => :comes_back_empty
}
