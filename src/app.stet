// The state of the interface. This module knows nothing about the screen.
import ./asks { Asks }
import ./chalk_drafts { ChalkDraft, ChalkEdit }
import ./closing { Miss, biggest_miss }
import ./deals { deal }
import ./forecasts { Forecast, forecast }
import ./games { Game }
import ./moves { Move }
import ./notices { Notice }
import ./rivals { Temper, choose_move }
import ./squares { Changer, Square }
import ./stalls { Stall }
import ./walk_drafts { WalkDraft, WalkEdit }

pub type Player = person | computer(Temper)

pub table Lineup | key: Char | title: Str {
  solo           | '1'       | "One player, and two computer rivals"
  pair           | '2'       | "Two players, and one computer rival"
  trio           | '3'       | "Three players at one keyboard"
  hard           | 'h'       | "One player, and two harder rivals"
}

// The bold rival moves just before the person, who so gets the first chance at the loops it opens.
table players(lineup: Lineup) -> [Player; 3] {
  :solo => [:person, :computer(:wary), :computer(:bold)]
  :pair => [:person, :person, :computer(:wary)]
  :trio => [:person, :person, :person]
  :hard => [:person, :computer(:wary), :computer(:wary)]
}

pub type Screen = title | market | reckoning | tally

// How far a person has got with their move.
pub type Mode = choosing | chalking(ChalkDraft) | packing | walking(WalkDraft)

// Only this module sets the notice. The last three fields put the mode aside for a moment, and
// leave both it and the notice as they were.
pub data App {
  seed: u32,
  game: Game,
  asks: Asks = Asks.new(),
  miss: Miss? = none,  // The loop that got away, once the tills are counted.
  lineup: Lineup = :solo,
  screen: Screen = :title,
  mode: Mode = :choosing,
  notice: Notice? = none,
  is_reading_rules: Bool = false,
  is_confirming_pass: Bool = false,
  is_confirming_quit: Bool = false,
}

pub fn App.new(seed: u32) -> App { App { seed, game: Game(deal(seed)) } }

pub fn App.open_market(edit self, lineup: Lineup) { (@lineup, @screen) = (lineup, :market) }

pub fn App.next_day(self) -> App { App(@seed +% 1) }

pub fn App.player(self, changer: Changer) -> Player { players(@lineup)[Int(changer)] }

pub fn App.has_one_person(self) -> Bool { players(@lineup).count(player => player is :person) == 1 }

// The person whose turn it is, or is soonest.
pub fn App.viewer(self) -> Changer {
  mover = @game.mover()
  [mover, mover.next(), mover.next().next()].first_where(changer => @player(changer) is :person)
    else panic("every game has a person in it")
}

pub fn App.movers_stall(self) -> Stall { @game.square.stall(@game.mover()) }

// The square with any tiles that are being tried out.
pub fn App.shown_square(self) -> Square {
  var square = @game.square
  if @mode is :chalking(draft) { square.stall(@game.mover()) = draft.shown(@movers_stall()) }
  square
}

pub fn App.coming_visits(self) -> List<Forecast> { forecast(@shown_square(), @game.queue()) }

// A notice is about the mode and the draft that it was given in, so it ends with them.
pub fn App.enter(edit self, take mode: Mode) { (@mode, @notice) = (mode, none) }

// A key that leaves the draft as it was leaves its notice up too.
fn App.enter_if_changed(edit self, take mode: Mode) {
  if mode != @mode { @enter(mode) }
}

pub fn App.play(edit self, move: Move) {
  @game.play(move) catch _ { panic("only a move that's allowed is offered or chosen") }
  @enter(:choosing)
}

pub fn App.edit_tiles(edit self, take draft: ChalkDraft, step: ChalkEdit) {
  draft.apply(step, @movers_stall()) catch refusal {
    @notice = :refused(refusal)
    return
  }

  @enter_if_changed(:chalking(draft))
}

pub fn App.post(edit self, draft: ChalkDraft) {
  if draft.changes.is_empty() { @notice = :nothing_to_post } else { @play(:chalk(draft.changes)) }
}

pub fn App.edit_walk(edit self, take draft: WalkDraft, step: WalkEdit) {
  match step {
    :trade_for(coin) => if not draft.trade_for(coin, @game.square) {
      @notice = :cannot_get(coin)
      return
    }
    :undo_trade => if not draft.undo_trade(@game.square) { return @enter(:packing) }
    :resize_by(count) => draft.resize_by(count, @game.square)
    :fit_purse => draft.fit_purse(@game.square)
  }

  @enter_if_changed(:walking(draft))
}

// At a shared keyboard it only asks, since a doubled key would pass the next person's turn too.
pub fn App.request_pass(edit self) {
  claim if old @lineup is :pair | :trio { self == App { ..old self, is_confirming_pass: true } }

  if @has_one_person() { @play(:pass) } else { @is_confirming_pass = true }
}

pub fn App.confirm_pass(edit self) {
  @is_confirming_pass = false
  @play(:pass)
}

pub fn App.cancel_pass(edit self) { @is_confirming_pass = false }

pub fn App.ask_lookout(edit self) {
  claim @game == old @game

  match @asks.ask(@game) {
    :found(find) => @enter(:walking(WalkDraft.of(find.walk)))
    :no_loop => @notice = :no_loop
    :no_asks_left => @notice = :no_asks_left
  }
}

pub fn App.play_rival(edit self, temper: Temper) {
  @play(choose_move(@game.square, @game.queue(), @game.mover(), temper))
}

pub fn App.count_tills(edit self) { (@miss, @screen) = (biggest_miss(@game.turns), :reckoning) }
