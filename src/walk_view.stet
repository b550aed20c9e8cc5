// The panel and the keys for planning a walk.
import extra/term_ui as ui
import ./app { App }
import ./board
import ./coins { Coin, Purse }
import ./keys { is_backspace_pressed }
import ./lookout_view
import ./phrases { Phrase, alarming, alert, amount, bold, coin_name, faint, gain, line, plain }
import ./squares { Square }
import ./walk_drafts { WalkDraft }
import ./walks { Walk }

// The instructions are in the title, since a walk of four trades leaves no row to spare.
const title = "Walk a purse: the arrows change its size"

pub fn show(edit app: App, draft: WalkDraft) {
  board.lower_panel(title, () => draw(app, draft))
  handle_keys(edit app, draft)
}

fn draw(app: App, draft: WalkDraft) {
  (square, walk) = (app.game.square, draft.walk)
  var summary = plain("Set out with ") + amount(walk.purse)
  if not walk.route.is_empty() { summary += plain("   ") + verdict(walk, square) }
  line(summary)
  for trade in square.trades(walk.purse, walk.route) { line(phrases.receipt(trade)) }
  ui.spacer()
  lookout_view.warn_of_walk(app, walk)
  line(next_trades(draft, square) + alert(app.notice))
}

fn verdict(walk: Walk, square: Square) -> Phrase {
  if walk.problem(square) is some(problem) { return alarming(problem.message) }
  profit = walk.profit(square)
  kind = if not walk.is_loop(square) {
    plain("Not a loop, so you'd tip ") + amount(Purse(walk.tip(square), walk.purse.coin))
  } else if profit > 0 {
    bold("A profitable loop")
  } else {
    plain("A loop, but it doesn't pay")
  }

  kind + plain(": ") + gain(profit) + plain(" in marks")
}

fn next_trades(draft: WalkDraft, square: Square) -> Phrase {
  options = draft.next_trades(square)
  if options.is_empty() { return faint("That's as far as a walk can go.  ") }
  plain("Trade for:  ") + options.flat_map(
    ((rival, coin)) => bold("{coin.letter} ") + coin_name(coin) + faint(" at {rival.title}'s   ")
  )
}

fn handle_keys(edit app: App, draft: WalkDraft) {
  for coin in Coin.all {
    if ui.is_pressed(:char(coin.letter)) { app.edit_walk(draft, :trade_for(coin)) }
  }

  if ui.is_pressed(:left) { app.edit_walk(draft, :resize_by(-1)) }
  if ui.is_pressed(:right) { app.edit_walk(draft, :resize_by(1)) }
  if ui.is_pressed(:down) { app.edit_walk(draft, :resize_by(-5)) }
  if ui.is_pressed(:up) { app.edit_walk(draft, :resize_by(5)) }
  if draft.walk.problem(app.game.square) is none and ui.is_pressed(:enter, help: "set out") {
    app.play(:walk(draft.walk.purse, draft.walk.route))
  }

  if ui.is_pressed(:char('f'), help: "best purse") { app.edit_walk(draft, :fit_purse) }
  if is_backspace_pressed("undo") { app.edit_walk(draft, :undo_trade) }
  if ui.is_pressed(:escape, help: "cancel") { app.enter(:choosing) }
}
