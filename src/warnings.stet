// The lookout's warnings: the loops that a move would leave open to the mover's rivals.
import ./games { Game }
import ./loops { Find, best_loop, is_best_loop }
import ./moves { Move }
import ./squares { Changer, Square }

// A rival's best loop, and how it would change the worth of the mover's till.
pub data Threat { find: Find, to_mover: Int }

// `threat` is none if the rival has no profitable loop.
pub data Warning { rival: Changer, threat: Threat? }

spec fn Warning.is_true_of(self, square: Square, mover: Changer) -> Bool {
  threat = @threat else return is_best_loop(none, square, @rival)
  is_best_loop(threat.find, square, @rival)
    and threat.to_mover == threat.find.walk.marks_left_at(square, mover)
}

fn warn_of(rival: Changer, square: Square, mover: Changer) -> Warning {
  proved require rival != mover
  claim result.rival == rival and result.is_true_of(square, mover)

  find = best_loop(square, rival) else return Warning { rival, threat: none }
  var walked = square
  find.walk.make(edit walked) catch _ { panic("the best loop is allowed") }
  Warning { rival, threat: Threat { find, to_mover: walked.worth(mover) - square.worth(mover) } }
}

// A warning for each rival with a turn left, soonest first, or none if the move isn't allowed. The
// whole turn is played on a copy, since its traveler may open a loop or close one.
pub fn warnings_for(game: Game, move: Move) -> List<Warning>? {
  require not game.is_over()
  claim (result is not none) == move.is_allowed(game.square, game.mover())
  claim if result is some(given) and game.after(move) is some(next) {
    given.size == min(2, next.turns_left()) and every at, warning in given {
      Int(warning.rival) == (next.turns.size + at) % 3
        and warning.is_true_of(next.square, game.mover())
    }
  }

  next = try game.after(move)
  rivals = [next.mover(), next.mover().next()]
  rivals.first_items(next.turns_left()).map(rival => warn_of(rival, next.square, game.mover()))
}
