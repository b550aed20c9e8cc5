import ./coins { Purse }
import ./deals { deal }
import ./moves { Change, Slot }
import ./samples { day_seven }

const eight_for_five: Move = :chalk([
  Change { slot: Slot { handed_in: :ant, side: :takes }, tile: 8 },
  Change { slot: Slot { handed_in: :ant, side: :pays }, tile: 5 },
])

test "a warning comes true, if the next changer walks its loop" {
  var game = Game(deal(7))
  given = warnings_for(game, eight_for_five) else panic("tiles are always allowed")
  threat = given[0].threat else panic("Otto has a loop")
  expect (threat.find.profit, threat.to_mover) == (21, -40)

  game.play(eight_for_five)
  game.play(:walk(threat.find.walk.purse, threat.find.walk.route))
  turn = game.turns[1]
  expect turn.after_move.worth(:otto) - turn.before.worth(:otto) == 21
  expect turn.after_move.worth(:mira) - turn.before.worth(:mira) == -40
}

test "a warning waits for this turn's traveler" {
  var game = Game(deal(7))
  given = warnings_for(game, eight_for_five) else panic("tiles are always allowed")
  game.play(eight_for_five)
  expect best_loop(game.turns[0].after_move, :pia)?.profit == 21
  expect given[1].threat?.find.profit == 28
}

test "just the rivals who have a turn left are warned of" {
  (turns, rivals) = each((1, 0), (2, 1), (3, 2), (4, 2))
  game = day_seven(turns: turns)
  given = warnings_for(game, :pass) else panic("a pass is always allowed")
  expect given.map(warning => warning.rival) == Changer.all[1..1 + rivals]
}

test "a walk that isn't allowed has no warnings" {
  expect warnings_for(Game(deal(7)), :walk(Purse(10, :ant), [:mira])) is none
}
