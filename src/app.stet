// The state of the interface. This module knows nothing about the screen.
import ./asks { Asks }
import ./chalk_drafts { ChalkDraft }
import ./closing { Miss, biggest_miss }
import ./deals { deal }
import ./forecasts { Forecast, forecast }
import ./games { Game }
import ./moves { Move }
import ./notices { Notice }
import ./rivals { Temper, choose_move }
import ./squares { Changer, Square }
import ./walk_drafts { WalkDraft }

pub type Player = person | computer(Temper)

pub table Lineup | key: Char | title: Str {
  solo           | '1'       | "One player, and two computer rivals"
  pair           | '2'       | "Two players, and one computer rival"
  trio           | '3'       | "Three players at one keyboard"
  hard           | 'h'       | "One player, and two harder rivals"
}

// The bold rival moves just before the person, who so gets the first chance at the loops it opens.
table players(lineup: Lineup) -> [Player; 3] {
  :solo => [:person, :computer(:wary), :computer(:bold)]
  :pair => [:person, :person, :computer(:wary)]
  :trio => [:person, :person, :person]
  :hard => [:person, :computer(:wary), :computer(:wary)]
}

pub type Screen = title | market | reckoning(Miss?) | tally

// How far a person has got with their move.
pub type Mode = choosing | chalking(ChalkDraft) | packing | walking(WalkDraft) | passing

pub data App {
  seed: u32,
  game: Game,
  asks: Asks = Asks.new(),
  lineup: Lineup = :solo,
  screen: Screen = :title,
  mode: Mode = :choosing,
  notice: Notice? = none,
  is_reading_rules: Bool = false,
  is_confirming_quit: Bool = false,
}

pub fn App.new(seed: u32) -> App { App { seed, game: Game(deal(seed)) } }

pub fn App.open_market(edit self, lineup: Lineup) { (@lineup, @screen) = (lineup, :market) }

pub fn App.next_day(self) -> App { App(@seed +% 1) }

pub fn App.player(self, changer: Changer) -> Player { players(@lineup)[Int(changer)] }

pub fn App.has_one_person(self) -> Bool { players(@lineup).count(player => player is :person) == 1 }

// The person whose turn it is, or is soonest.
pub fn App.viewer(self) -> Changer {
  mover = @game.mover()
  [mover, mover.next(), mover.next().next()].first_where(changer => @player(changer) is :person)
    else panic("every game has a person in it")
}

// The square with any tiles that are being tried out.
pub fn App.shown_square(self) -> Square {
  var square = @game.square
  edit stall = square.stall(@game.mover())
  if @mode is :chalking(draft) { stall = draft.shown(stall) }
  square
}

pub fn App.coming_visits(self) -> List<Forecast> { forecast(@shown_square(), @game.queue()) }

pub fn App.enter(edit self, take mode: Mode) { (@mode, @notice) = (mode, none) }

pub fn App.play(edit self, move: Move) {
  @game.play(move) catch _ { panic("only a move that's allowed is offered or chosen") }
  @enter(:choosing)
}

pub fn App.post(edit self, draft: ChalkDraft) {
  if draft.changes.is_empty() { @notice = :nothing_to_post } else { @play(:chalk(draft.changes)) }
}

// At a shared keyboard it only asks, since a doubled key would pass the next person's turn too. It
// leaves the notice alone, so that a cancelled pass doesn't lose the lookout's answer.
pub fn App.request_pass(edit self) {
  claim if old @lineup is :pair | :trio { self == App { ..old self, mode: :passing } }

  if @has_one_person() { @play(:pass) } else { @mode = :passing }
}

pub fn App.cancel_pass(edit self) { @mode = :choosing }

pub fn App.ask_lookout(edit self) {
  claim @game == old @game

  match @asks.ask(@game) {
    :found(find) => @enter(:walking(WalkDraft.of(find.walk)))
    :no_loop => @notice = :no_loop
    :no_asks_left => @notice = :no_asks_left
  }
}

pub fn App.play_rival(edit self, temper: Temper) {
  @play(choose_move(@game.square, @game.queue(), @game.mover(), temper))
}

pub fn App.count_tills(edit self) { @screen = :reckoning(biggest_miss(@game.turns)) }
