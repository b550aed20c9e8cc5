// The walk that a person is planning, before they set out.
import ./coins { Coin, Purse }
import ./loops { best_purse }
import ./squares { Changer, Square }
import ./walks { Walk }

// The purse follows the best size for the route, until the person chooses a size.
pub type WalkDraft { pub readonly walk: Walk, is_sized_by_hand: Bool = false }

// What one key can do to the draft.
pub type WalkEdit = trade_for(Coin) | undo_trade | resize_by(Int) | fit_purse

pub fn WalkDraft.new(square: Square, walker: Changer, coin: Coin) -> WalkDraft {
  WalkDraft { walk: Walk { walker, purse: fitted_purse(square, walker, coin, []), route: [] } }
}

// The walk has to have its route's best purse, as a best loop does.
pub fn WalkDraft.of(take walk: Walk) -> WalkDraft { WalkDraft { walk } }

// The trades that could come next, as a rival and the coin that their stall would pay.
pub fn WalkDraft.next_trades(self, square: Square) -> List<(Changer, Coin)> {
  if @walk.route.size >= walks.max_trades { return [] }
  in_hand = square.destination(@walk.purse.coin, @walk.route)
  rivals = Changer.all.filter(changer => changer != @walk.walker)
  rivals.map(rival => (rival, square.stall(rival).rate(in_hand).paid_in))
}

// Returns false if that isn't one of the next trades.
pub fn WalkDraft.trade_for(edit self, coin: Coin, square: Square) -> Bool {
  options = @next_trades(square)
  (rival, _) = options.first_where(((_, paid_in)) => paid_in == coin) else return false
  @walk.route.push(rival)
  if not @is_sized_by_hand { @fit_purse(square) }
  true
}

// Returns false if there's no trade to undo.
pub fn WalkDraft.undo_trade(edit self, square: Square) -> Bool {
  if @walk.route.pop() is none { return false }
  if not @is_sized_by_hand { @fit_purse(square) }
  true
}

pub fn WalkDraft.fit_purse(edit self, square: Square) {
  @is_sized_by_hand = false
  @walk.purse = fitted_purse(square, @walk.walker, @walk.purse.coin, @walk.route)
}

// A route on which no purse is allowed keeps the purse that it had before its last trade.
fn fitted_purse(square: Square, walker: Changer, coin: Coin, route: [Changer]) -> Purse {
  if route.is_empty() { return Purse(square.stall(walker).till.count(coin), coin) }
  best_purse(square, walker, coin, route)?.walk.purse
    else fitted_purse(square, walker, coin, route[..route.size - 1])
}

// The purse stops at empty, and at all that the till holds.
pub fn WalkDraft.resize_by(edit self, step: Int, square: Square) {
  stock = square.stall(@walk.walker).till.count(@walk.purse.coin)
  @walk.purse.count = (@walk.purse.count + step).clamp(0, stock)
  @is_sized_by_hand = true
}
