// The screen after market day: what each till is worth, and the loop that got away.
import extra/term_ui as ui
import ./app { App }
import ./closing { Miss }
import ./coins { Coin, Purse }
import ./deals { opening_till }
import ./games { Turn, round_of }
import ./phrases { Phrase, amount, bold, coin_name, faint, gain, line, plain }
import ./squares { Changer, Square }

pub fn show(edit app: App) {
  draw(app)
  handle_keys(edit app)
}

fn draw(app: App) {
  ui.panel("The tills are counted", padding: (2, 1), () => tills(app.game.square))
  ui.panel("The most profitable loop that anyone missed", height: :fill, padding: (2, 1), () => {
    match app.miss {
      some(miss) => missed_loop(miss, app.game.turns[miss.turn])
      none => ui.text("Nobody missed a profitable loop today.")
    }
  })
}

pub fn richest_first(square: Square) -> List<Changer> {
  Changer.all.sorted_by(changer => -square.worth(changer))
}

fn tills(square: Square) {
  prices = Coin.all.flat_map(coin => plain("   ") + coin_name(coin) + faint(" ×{coin.worth}"))
  line(plain("    ") + prices + faint("     marks   today"))
  for changer in richest_first(square) {
    till = square.stall(changer).till
    counts = Coin.all.flat_map(coin => plain("{till.count(coin)}".pad_start(9)))
    worth = bold("{till.worth()}   ".pad_start(13))
    line(
      bold(changer.title.pad_end(4)) + counts + worth + gain(till.worth() - opening_till.worth())
    )
  }

  ui.label("")
  line(outcome(closing.winners(square)))
}

fn outcome(winners: [Changer]) -> Phrase {
  names = winners.map(winner => winner.title).join(" and ")
  bold(if winners.size == 1 { "{names} wins the day." } else { "{names} share the win." })
}

fn missed_loop(miss: Miss, turn: Turn) {
  walk = miss.find.walk
  line(
    plain("In round {round_of(miss.turn)}, {walk.walker.title} could have set out with ")
      + amount(walk.purse)
      + plain(":")
  )
  ui.label("")
  for trade in turn.before.trades(walk.purse, walk.route) { line(phrases.receipt(trade)) }
  ui.label("")

  extra = Purse(turn.before.quote(walk.purse, walk.route).count - walk.purse.count, walk.purse.coin)
  line(
    plain("That's ")
      + amount(extra)
      + plain(" for nothing, or ")
      + gain(miss.find.profit)
      + plain(" in marks.")
  )
  if closing.loop_profit(turn) is some(made) {
    line(plain("The loop that {walk.walker.title} walked instead made ") + gain(made) + plain("."))
  }
}

fn handle_keys(edit app: App) {
  if ui.is_pressed(:char('n'), help: "next market day") { app = app.next_day() }
  if ui.is_pressed(:char('l'), help: "lookout's tally") { app.screen = :tally }
}
