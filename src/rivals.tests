import ./coins { Purse }
import ./deals { deal }
import ./games { Game }
import ./samples { fair_square, post, wild_square }

const pilgrim = Traveler { title: "Pilgrim", purse: Purse(12, :ant), needs: :cod }
const poet = Traveler { title: "Poet", purse: Purse(6, :elk), needs: :doe }

// A changer with no temper always passes.
fn play_day(seed: u64, tempers: [Temper?]) -> Game {
  var game = Game(deal(seed))
  while not game.is_over() {
    temper = tempers[Int(game.mover())]
    game.play(temper.map(it => choose_move(game.square, game.queue(), game.mover(), it)) else :pass)
  }

  game
}

test "a rival pounces on a rich loop" {
  var square = fair_square()
  post(edit square, :otto, :bee, 1, 9)
  expect choose_move(square, [pilgrim], :pia, each(Temper.all)) is :walk(_, _)
}

test "a rival outbids another stall for the next traveler" {
  var square = fair_square()
  expect pilgrim.best_offer(square)?.route == [:otto]
  choose_move(square, [pilgrim], :mira, each(Temper.all)).make(edit square, :mira)
  expect pilgrim.best_offer(square) is some(offer) and offer.route.has(:mira)
}

test "a wary rival closes a loop that a bold one leaves open" {
  var square = fair_square()
  post(edit square, :otto, :bee, 1, 3)
  queue = List.filled(3, poet)
  expect best_loop(after(choose_move(square, queue, :otto, :wary), square, :otto), :pia) is none
}

test "a wary rival fears just the changers who have a turn left" {
  var square = fair_square()
  post(edit square, :otto, :bee, 1, 3)
  risks = [1, 2, 3].map(turns_left => risk(square, List.filled(turns_left, poet), :otto))
  expect risks[0] == 0 and 0 < risks[1] < risks[2]
}

test "only a wary rival looks at walks of four trades" {
  var square = fair_square()
  post(edit square, :otto, :bee, 1, 3)
  (temper, longest) = each((Temper.bold, 3), (Temper.wary, 4))
  sizes = walk_options(square, :pia, temper)
    .map(move => if move is :walk(_, route) { route.size } else { 0 })
  expect sizes.max() == longest
}

test "a rival's move is allowed, on any square" (seed: u32, mover: Changer, temper: Temper) {
  var square = wild_square(seed)
  move = choose_move(square, deal(seed).travelers[..3], mover, temper)
  expect move.make(edit square, mover) succeeds
}

test "over several days, care beats boldness, and boldness beats sitting still" {
  days = List.filled_by(8, seed => play_day(u64(seed), [none, :wary, :bold]))
  totals = Changer.all.map(changer => days.sum(day => day.square.worth(changer)))
  expect totals[0] < totals[2] < totals[1]
}
