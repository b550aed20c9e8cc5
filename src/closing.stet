// The reckoning after market day: who won, and the best loop that got away.
import ./games { Turn }
import ./loops { Find, best_loop, is_profitable_loop }
import ./squares { Changer, Square }
import ./walks { Walk }

// Changers whose tills tie for the most share the win.
pub fn winners(square: Square) -> List<Changer> {
  claim every changer: Changer {
    result.has(changer) == every rival: Changer {
      square.stall(rival).till.worth() <= square.stall(changer).till.worth()
    }
  }

  // The closing screen counts them, to say whether the win is shared.
  claim every changer in result { result.count(each => each == changer) == 1 }

  most = max(square.worth(:mira), max(square.worth(:otto), square.worth(:pia)))
  Changer.all.filter(changer => square.worth(changer) == most)
}

// A loop that was open to the mover on a turn, which counts from 0.
pub data Miss { turn: Size, find: Find }

// The same as `loop_profit`, for the claims.
spec fn made_by_looping(turn: Turn) -> Int? {
  :walk(purse, route) = turn.move else return none
  walk = Walk { walker: turn.mover, purse, route }
  if walk.comes_full_circle(turn.before) { walk.marks_made(turn.before) } else { none }
}

// What the mover made by walking a loop, or none if they did something else.
pub fn loop_profit(turn: Turn) -> Int? {
  claim result == made_by_looping(turn)

  :walk(purse, route) = turn.move else return none
  walk = Walk { walker: turn.mover, purse, route }
  if walk.is_loop(turn.before) { walk.profit(turn.before) } else { none }
}

// The mover could have walked this loop at a profit, and didn't walk one that made as much.
spec fn was_missed(walk: Walk, turn: Turn) -> Bool {
  is_profitable_loop(walk, turn.before, turn.mover)
    and walk.marks_made(turn.before) > (made_by_looping(turn) else 0)
}

// No loop that was missed on this turn makes more than `marks`.
spec fn misses_at_most(turn: Turn, marks: Int) -> Bool {
  every walk: Walk {
    if was_missed(walk, turn) { walk.marks_made(turn.before) <= marks }
  }
}

fn missed_loop(turn: Turn) -> Find? {
  claim if result is some(find) { was_missed(find.walk, turn) and find.is_true_of(turn.before) }
  claim misses_at_most(turn, result?.profit else 0)

  best = try best_loop(turn.before, turn.mover)
  if loop_profit(turn) is some(made) and made >= best.profit { none } else { best }
}

// The most profitable loop that anyone missed. Of those that tie, it's the earliest.
pub fn biggest_miss(turns: [Turn]) -> Miss? {
  claim if result is some(miss) {
    miss.turn < turns.size
      and was_missed(miss.find.walk, turns[miss.turn])
      and miss.find.is_true_of(turns[miss.turn].before)
      and every earlier in 0..miss.turn { misses_at_most(turns[earlier], miss.find.profit - 1) }
  }

  claim every turn in turns { misses_at_most(turn, result?.find.profit else 0) }

  var biggest: Miss? = none
  for at, turn in turns {
    find = missed_loop(turn) else continue
    if find.profit > (biggest?.find.profit else 0) { biggest = Miss { turn: at, find } }
  }

  biggest
}
