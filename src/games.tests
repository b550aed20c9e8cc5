import ./coins { Purse }
import ./moves { Change, Slot }
import ./samples { fair_square }

fn pilgrims_day(turns: Size) -> Game {
  pilgrim = Traveler { title: "Pilgrim", purse: Purse(20, :ant), needs: :cod }
  Game(Deal { square: fair_square(), travelers: List.filled(turns, pilgrim) })
}

test "new tiles are posted in time for the same turn's traveler" {
  var game = pilgrims_day(3)
  game.play(:chalk([
    Change { slot: Slot { handed_in: :ant, side: :pays }, tile: 4 },
    Change { slot: Slot { handed_in: :bee, side: :takes }, tile: 6 },
  ]))

  slate = game.square.stall(:mira).slate
  expect (slate[0].takes, slate[0].pays, slate[1].takes, slate[1].pays) == (4, 4, 6, 4)

  // 20 Ant → 20 Bee → 26 Ant → 15 Cod
  expect game.turns[0].taken == Offer { route: [:mira, :otto, :otto], pays: Purse(15, :cod) }
}

test "a refused walk doesn't use up the turn" {
  var game = pilgrims_day(3)
  expect game.play(:walk(Purse(10, :ant), [:mira])) fails :own_stall
  game.play(:walk(Purse(10, :ant), [:otto]))
  expect game.turns.map(turn => turn.mover) == [:mira]
}

test "the changers take turns until the last traveler has come" {
  var game = pilgrims_day(6), queue_sizes = List<Int>()
  while not game.is_over() {
    queue_sizes.push(game.queue().size)
    game.play(:pass)
  }

  expect game.turns.map(turn => turn.mover) == [:mira, :otto, :pia, :mira, :otto, :pia]
  expect queue_sizes == [3, 3, 3, 3, 2, 1] and game.round_count() == 2
}
