import ./coins { Purse }
import ./moves { Move }
import ./samples { fair_square, post, stock }
import ./stalls { Tile }
import ./travelers { Traveler }

// Otto pays `pays` Ant for 3 Bee, where 4 would be fair.
fn turn_by(mover: Changer, pays: Tile, move: Move) -> Turn {
  var before = fair_square()
  post(edit before, :otto, :bee, 3, pays)
  traveler = Traveler { title: "Pilgrim", purse: Purse(10, :ant), needs: :cod }
  Turn { mover, before, move, after_move: before, traveler, taken: none }
}

test "the richest till wins, by worth and not by count, and a tie is shared" {
  var square = fair_square()
  expect winners(square) == [:mira, :otto, :pia]
  stock(edit square, :mira, 36, :ant)
  stock(edit square, :pia, 33, :elk)
  expect winners(square) == [:pia]
  stock(edit square, :mira, 37, :ant)
  expect winners(square) == [:mira, :pia]
}

test "the biggest miss is remembered after its rate has been rubbed out" {
  turns = [6, 9, 9, 4].map(pays => turn_by(:pia, pays, :pass))
  expect biggest_miss(turns)?.turn == 1
}

test "a loop isn't missed by someone who couldn't walk it" {
  expect biggest_miss([turn_by(:otto, 9, :pass)]) is none
  expect biggest_miss([]) is none
}

test "a loop isn't missed if it's walked, but it is if a poorer one is" {
  best = biggest_miss([turn_by(:pia, 9, :pass)])?.find else panic("there's a loop")
  expect biggest_miss([turn_by(:pia, 9, :walk(best.walk.purse, best.walk.route))]) is none

  timid = turn_by(:pia, 9, :walk(Purse(4, :ant), [:mira, :otto]))
  expect loop_profit(timid) == 15 and biggest_miss([timid])?.find == best
}
