// The reckoning after market day: who won, and the best loop that got away.
import ./games { Turn }
import ./loops { Find, best_loop, is_matched }
import ./squares { Changer, Square }
import ./walks { Walk }

// Changers whose tills tie for the most share the win.
pub fn winners(square: Square) -> List<Changer> {
  claim every changer: Changer {
    result.has(changer) == every rival: Changer {
      square.stall(rival).till.worth() <= square.stall(changer).till.worth()
    }
  }

  most = max(square.worth(:mira), max(square.worth(:otto), square.worth(:pia)))
  Changer.all.filter(changer => square.worth(changer) == most)
}

// A loop that was open to the mover on a turn, which counts from 0.
pub data Miss { turn: Size, find: Find }

// What the mover made by walking a loop, or none if they did something else.
pub fn loop_profit(turn: Turn) -> Int? {
  :walk(purse, route) = turn.move else return none
  walk = Walk { walker: turn.mover, purse, route }
  if walk.is_loop(turn.before) { walk.profit(turn.before) } else { none }
}

spec fn was_missed(find: Find, turn: Turn) -> Bool {
  find.walk.walker == turn.mover
    and find.walk.is_loop(turn.before)
    and find.profit > 0
    and (if find.walk.legal_profit(turn.before) returns profit { profit == find.profit })
    and (if loop_profit(turn) returns walked {
      if walked is some(made) { made < find.profit }
    })
}

// No loop that was missed on this turn makes more than `best`.
spec fn covers(best: Find?, turn: Turn) -> Bool {
  every other: Find {
    if was_missed(other, turn) { is_matched(other.walk, turn.before, best) }
  }
}

fn missed_loop(turn: Turn) -> Find? {
  claim if result is some(find) { was_missed(find, turn) }
  claim covers(result, turn)

  best = try best_loop(turn.before, turn.mover)
  if loop_profit(turn) is some(made) and made >= best.profit { none } else { best }
}

// The most profitable loop that anyone missed. Of those that tie, it's the earliest.
pub fn biggest_miss(turns: [Turn]) -> Miss? {
  claim if result is some(miss) {
    miss.turn < turns.size and was_missed(miss.find, turns[miss.turn])
  }

  claim every turn in turns { covers(result?.find, turn) }

  var biggest: Miss? = none
  for at, turn in turns {
    find = missed_loop(turn) else continue
    if find.profit > (biggest?.find.profit else 0) { biggest = Miss { turn: at, find } }
  }

  biggest
}
