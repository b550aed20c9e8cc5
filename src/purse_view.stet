// The panel and the keys for choosing the coin that a walk sets out with.
import extra/term_ui as ui
import ./app { App }
import ./board
import ./coins { Coin, Purse }
import ./phrases { amount, bold, faint, line }
import ./walk_drafts { WalkDraft }

pub fn show(edit app: App) {
  board.lower_panel("Walk a purse", () => draw(app))
  handle_keys(edit app)
}

fn draw(app: App) {
  line(bold("Which coin goes in the purse?"))
  for coin in Coin.all {
    stock = Purse(app.movers_stall().till.count(coin), coin)
    line(bold("  {coin.letter}") + amount(stock, 9) + faint(" in your till"))
  }
}

fn handle_keys(edit app: App) {
  for coin in Coin.all {
    if app.movers_stall().till.count(coin) > 0 and ui.is_pressed(:char(coin.letter)) {
      app.enter(:walking(WalkDraft(app.game.square, app.game.mover(), coin)))
    }
  }

  if ui.is_pressed(:escape, help: "cancel") { app.enter(:choosing) }
}
