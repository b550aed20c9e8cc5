// A market day, turn by turn.
import ./coins { Coin }
import ./deals { Deal }
import ./moves { Move, tiles_changed }
import ./squares { Changer, Square, tip }
import ./stalls { held }
import ./travelers { Offer, Traveler }

const visible_travelers = 3

// A move, and the visit that followed it. `taken` is none if the traveler moved on.
pub data Turn {
  mover: Changer,
  before: Square,
  move: Move,
  after_move: Square,
  traveler: Traveler,
  taken: Offer?,
}

// How many of `coin` the turn's traveler left in the square, less those they carried off.
spec fn Turn.brought_in(self, coin: Coin) -> Int {
  offer = @taken else return 0
  held(@traveler.purse, coin)
    + (if coin == @traveler.purse.coin { tip } else { 0 })
    - held(offer.pays, coin)
}

// Whether the turn went by the rules, and left the square as `after`.
spec fn Turn.leads_to(self, after: Square) -> Bool {
  @move.is_allowed(@before, @mover)
    and @move.leaves(@before, @mover, @after_move)
    and @traveler.chooses(@after_move, @taken)
    and @traveler.leaves(@after_move, @taken, after)
}

pub type Game {
  pub readonly square: Square,
  pub readonly turns: List<Turn>,
  travelers: List<Traveler>,
}
  // The changers move in order, and the travelers come in order, one for each turn.
  claim @turns.size <= @travelers.size and every at, turn in @turns {
    Int(turn.mover) == at % 3 and turn.traveler == @travelers[at]
  }

  // The news and the closing screen are drawn from these turns. Each starts where the one before it
  // ended, so nothing happens in the square that they don't record.
  claim every at, turn in @turns {
    turn.leads_to(if at + 1 < @turns.size { @turns[at + 1].before } else { @square })
  }

pub fn Game.new(deal: Deal) -> Game {
  claim result.square == deal.square
    and result.travelers == deal.travelers
    and result.turns.is_empty()

  Game { square: deal.square, turns: [], travelers: deal.travelers }
}

pub fn Game.is_over(self) -> Bool {
  claim result == (@turns.size == @travelers.size)

  @turns.size >= @travelers.size
}

pub fn Game.mover(self) -> Changer {
  claim Int(result) == @turns.size % 3

  Changer.all[@turns.size % Changer.all.size]
}

// This counts the turn that's being played.
pub fn Game.turns_left(self) -> Size {
  claim result == @travelers.size - @turns.size

  @travelers.size - @turns.size
}

pub fn Game.round_count(self) -> Int { @travelers.size.ceil_div(Changer.all.size) }

// Turns count from 0, and rounds from 1.
pub fn round_of(turn: Size) -> Int { turn / Changer.all.size + 1 }

// The square as it stood after this many turns.
pub fn Game.square_after(self, turn_count: Size) -> Square {
  require turn_count <= @turns.size

  if turn_count < @turns.size { @turns[turn_count].before } else { @square }
}

// The travelers that everyone can see coming. The first one trades at the end of this turn.
pub fn Game.queue(self) -> [Traveler] {
  claim result.size == min(3, @travelers.size - @turns.size)
  claim every at, traveler in result { traveler == @travelers[@turns.size + at] }

  @travelers[@turns.size..].first_items(visible_travelers)
}

// Makes the mover's move, and then lets the next traveler trade.
pub fn Game.play(edit self, move: Move) {
  require not @is_over()
  claim succeeds == move.is_allowed(old @square, (old self).mover())
  claim if fails { self == old self }
  claim @travelers == old @travelers

  // It adds one turn, with this move. Game's own claims say that every turn goes by the rules.
  claim if succeeds {
    @turns.last() is some(turn)
      and @turns == old @turns + [turn]
      and turn.before == old @square
      and turn.move == move
  }

  // Coins enter and leave the square only with the traveler (rule 2 of NOTES.md).
  claim if succeeds and @turns.last() is some(turn) {
    every coin: Coin {
      @square.total(coin) == (old @square).total(coin) + turn.brought_in(coin)
    }
  }

  // At most two tiles change, and only on the mover's slate (rule 5).
  claim every changer: Changer {
    tiles_changed(@square.stall(changer), (old @square).stall(changer))
      <= if changer == (old self).mover() { 2 } else { 0 }
  }

  (mover, before, traveler) = (@mover(), @square, @travelers[@turns.size])
  move.make(edit @square, mover)
  after_move = @square
  taken = traveler.visit(edit @square)
  @turns.push(Turn { mover, before, move, after_move, traveler, taken })
}

// The game as it would be after this turn, or none if the move isn't allowed.
pub fn Game.after(self, move: Move) -> Game? {
  require not @is_over()
  claim (result is not none) == move.is_allowed(@square, @mover())
  claim if result is some(next) {
    next.travelers == @travelers
      and next.turns.last() is some(turn)
      and next.turns == @turns + [turn]
      and turn.before == @square
      and turn.move == move
  }

  var next = self
  next.play(move) catch _ { return none }
  next
}
