// The lookout's tally: where each changer's gain for the day came from.
import ./games { Game, Turn }
import ./squares { Changer }
import ./walks { Walk }

pub type Source = travelers | own_loops | other_walks | rivals_loops | rivals_other_walks

pub type Tally { marks: [Int; 5] }

pub fn Tally.marks_from(self, source: Source) -> Int { @marks[Int(source)] }

pub fn Tally.total(self) -> Int {
  claim result == Source.all.sum(source => @marks_from(source))

  @marks.sum()
}

// Where the turn's move goes in this changer's tally. Only a walk moves coins.
fn source_of(turn: Turn, changer: Changer) -> Source? {
  :walk(purse, route) = turn.move else return none
  walk_source(turn.mover == changer, Walk { walker: turn.mover, purse, route }.is_loop(turn.before))
}

table walk_source(is_own: Bool, is_loop: Bool) -> Source {
  true  | true  => :own_loops
  true  | false => :other_walks
  false | true  => :rivals_loops
  false | false => :rivals_other_walks
}

// It goes by what each move and visit did to the till, so a tip counts with whichever paid it.
pub fn tally_for(changer: Changer, game: Game) -> Tally {
  claim Source.all.sum(source => result.marks_from(source))
    == game.square.worth(changer) - (game.turns.first()?.before else game.square).worth(changer)

  var marks = [0; 5]
  for at, turn in game.turns {
    invariant marks.sum()
      == game.square_after(at).worth(changer) - game.square_after(0).worth(changer)

    after_move = turn.after_move.worth(changer)
    if source_of(turn, changer) is some(source) {
      marks[Int(source)] += after_move - turn.before.worth(changer)
    }

    marks[Int(Source.travelers)] += game.square_after(at + 1).worth(changer) - after_move
  }

  Tally { marks }
}
