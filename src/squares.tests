import ./samples { fair_square, post, stock }

test "a chain rounds down at every trade" {
  var square = fair_square()

  // 10 Ant are 7.5 Bee, and 7 Bee are 5.6 Cod. With no rounding it would be 6.
  expect square.follow(Purse(10, :ant), [:mira, :mira]) == Purse(5, :cod)
  till = square.stall(:mira).till
  expect (till.count(:ant), till.count(:bee), till.count(:cod)) == (40, 30, 25)
  expect square.destination(:ant, [:mira, :mira]) == :cod
}

test "a second visit to a stall finds its till already drawn down" {
  var square = fair_square()
  post(edit square, :mira, :ant, 1, 1)
  post(edit square, :otto, :bee, 1, 1)
  stock(edit square, :mira, 14, :bee)
  expect square.quote(Purse(10, :ant), [:mira, :otto, :mira]) == Purse(4, :bee)
}

test "routes are listed once each, with shorter ones first" {
  routes = routes_up_to(3)
  expect routes.size == 3 + 9 + 27 and Set.of(routes).size == routes.size
  expect routes.map(route => route.size).is_sorted()
}
