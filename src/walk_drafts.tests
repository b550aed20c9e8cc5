import random
import ./samples { wild_square }

test "undoing a trade puts the draft back as it was" (seed: u32, walker: Changer, coin: Coin) {
  square = wild_square(seed)
  var draft = WalkDraft(square, walker, coin), rng = random.new(seed)
  for _ in 0..walks.max_trades {
    if rng.chance(0.25) { draft.resize_by(rng.between(-5, 5), square) }
    if rng.chance(0.25) { draft.fit_purse(square) }

    (_, wanted) = draft.next_trades(square)[rng.below(2)]
    before = draft
    expect draft.trade_for(wanted, square)

    var undone = copy draft
    expect undone.undo_trade(square)
    expect undone == before
  }
}
