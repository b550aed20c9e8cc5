// The state of the interface. This module knows nothing about the screen.
import ./chalk_drafts { ChalkDraft }
import ./closing { Miss, biggest_miss }
import ./deals { deal }
import ./games { Game }
import ./moves { Move }
import ./rivals { Temper, choose_move }
import ./squares { Changer, Square }
import ./walk_drafts { WalkDraft }

pub type Player = person | computer(Temper)

pub type Screen = market | reckoning(Miss?)

// How far a person has got with their move.
pub type Mode = choosing | chalking(ChalkDraft) | packing | walking(WalkDraft)

// `notice` says why the last key was refused, or is empty.
pub data App {
  seed: u64,
  game: Game,
  players: [Player; 3],
  screen: Screen = :market,
  mode: Mode = :choosing,
  notice: Text = "",
}

// The bold rival moves just before the person, who so gets the first chance at the loops it opens.
pub fn App.new(seed: u64) -> App {
  App { seed, game: Game(deal(seed)), players: [:person, :computer(:wary), :computer(:bold)] }
}

pub fn App.player(self, changer: Changer) -> Player { @players[Int(changer)] }

// The person whose turn it is, or is soonest.
pub fn App.viewer(self) -> Changer {
  mover = @game.mover()
  [mover, mover.next(), mover.next().next()].first_where(changer => @player(changer) is :person)
    else panic("every game has a person in it")
}

// The square with any tiles that are being tried out.
pub fn App.shown_square(self) -> Square {
  var square = @game.square
  if @mode is :chalking(draft) { moves.chalk(edit square.stall(@game.mover()), draft.changes) }
  square
}

pub fn App.enter(edit self, take mode: Mode) { (@mode, @notice) = (mode, "") }

pub fn App.play(edit self, move: Move) {
  @game.play(move) catch problem {
    @notice = problem.message
    return
  }

  @enter(:choosing)
}

pub fn App.post(edit self, draft: ChalkDraft) {
  if draft.changes.is_empty() {
    @notice = "Change a tile first."
  } else {
    @play(:chalk(draft.changes))
  }
}

pub fn App.play_rival(edit self, temper: Temper) {
  @play(choose_move(@game.square, @game.queue(), @game.mover(), temper))
}

pub fn App.count_tills(edit self) { @screen = :reckoning(biggest_miss(@game.turns)) }
