// The day's asks of the lookout, and its answers to them.
import ./games { Game }
import ./loops { Find, best_loop, is_best_loop }
import ./squares { Changer }

pub const asks_per_day = 3

type AskCount = Int where 0 <= it <= asks_per_day

// `latest_turn` is the last turn on which an ask was used, counting from 0.
pub type Asks { used: [AskCount; 3], latest_turn: Size? }

pub type Answer = found(Find) | no_loop | no_asks_left

pub fn Asks.new() -> Asks {
  claim result.latest_turn is none and every changer: Changer { result.left_for(changer) == 3 }

  Asks { used: [0; 3], latest_turn: none }
}

pub fn Asks.used_by(self, changer: Changer) -> Int { @used[Int(changer)] }

pub fn Asks.left_for(self, changer: Changer) -> Int { asks_per_day - @used_by(changer) }

// Asks for the mover's best loop.
pub fn Asks.ask(edit self, game: Game) -> Answer {
  spec is_repeat = old @latest_turn == game.turns.size
  spec is_charged = not is_repeat and (old self).left_for(game.mover()) > 0

  // A refusal doesn't depend on the square, so it gives nothing away.
  claim (result is :no_asks_left) == not (is_repeat or is_charged)
  claim if is_charged { @latest_turn == game.turns.size } else { self == old self }
  claim every changer: Changer {
    @used_by(changer)
      == (old self).used_by(changer) + if is_charged and changer == game.mover() { 1 } else { 0 }
  }

  claim if result is :found(find) { is_best_loop(find, game.square, game.mover()) }
  claim if result is :no_loop { is_best_loop(none, game.square, game.mover()) }

  if @latest_turn != game.turns.size {
    if @left_for(game.mover()) == 0 { return :no_asks_left }
    @used[Int(game.mover())] += 1
    @latest_turn = game.turns.size
  }

  find = best_loop(game.square, game.mover()) else return :no_loop
  :found(find)
}
