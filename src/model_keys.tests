// The keys that type a move of the model's.
import ./model { Model, ModelTurn, Outing, outing_of }
import ./moves { Changes }
import ./testers { purse_keys, right }

pub const letters = ["a", "b", "c", "d", "e"]

// The keys that set up the turn's move, short of Enter. It's none for a pass, and for tiles that
// change nothing, which a person can't post.
pub fn draft_keys(turn: ModelTurn) -> Text? {
  match turn.move {
    :walk(purse, route) => walk_keys(turn.before, turn.mover, outing_of(purse, route))
    :chalk(changes) if turn.after_move != turn.before => chalk_keys(changes)
    else => none
  }
}

pub fn chalk_keys(changes: Changes) -> Text {
  "c"
    + changes
      .map(change => {
        side = if change.slot.side is :pays { right } else { "" }
        "{letters[Int(change.slot.handed_in)]}{side}{change.tile}"
      })
      .join("")
}

fn walk_keys(model: Model, walker: Int, outing: Outing) -> Text {
  var keys = "w{letters[outing.coin]}"
  for trade in model.trades(outing) { keys.add(letters[trade.paid_in]) }
  keys + purse_keys(outing.count, model.tills[5 * walker + outing.coin])
}
