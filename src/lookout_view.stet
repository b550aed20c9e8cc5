// What the lookout says beside a move that's being planned.
import ./app { App }
import ./moves { Changes }
import ./phrases { Phrase, bold, coin_name, faint, gain, line, plain }
import ./squares { Changer, Square }
import ./walks { Walk }
import ./warnings { Warning, warnings_for }

const heading = "Lookout: "

// Each rival has a row, which leaves room to name a loop's coins.
pub fn warn_of_tiles(app: App, changes: Changes) {
  given = warnings_for(app.game, :chalk(changes)) else panic("new tiles are always allowed")
  if given.is_empty() { return no_turns_left() }
  for at, warning in given {
    var row = bold(if at == 0 { heading } else { " ".repeat(heading.size) })
    row += figures(warning, app.game.mover())

    // Anyone else at the keyboard would be handed the route.
    if app.has_one_person() and warning.threat is some(threat) {
      row += plain(" It goes ") + coins_of(threat.find.walk, app.game.square) + plain(".")
    }

    line(row)
  }
}

// Both rivals share the one row that's left beside four trades.
pub fn warn_of_walk(app: App, walk: Walk) {
  given = warnings_for(app.game, :walk(walk.purse, walk.route)) else return
  if given.is_empty() { return no_turns_left() }
  line(bold(heading) + given.map(warning => figures(warning, walk.walker)).join(plain(" ")))
}

fn no_turns_left() { line(bold(heading) + faint("No rival has a turn left.")) }

// The later rival's figures are only a guess, since a move and a traveler come before their turn.
fn figures(warning: Warning, mover: Changer) -> Phrase {
  rival = warning.rival.title
  (no_loop, lead_in) = if warning.rival == mover.next() {
    ("{rival} has no profitable loop.", "{rival}'s loop ")
  } else {
    ("{rival} has no profitable loop yet.", "{rival} may get ")
  }

  threat = warning.threat else return faint(no_loop)
  made = plain(lead_in) + gain(threat.find.profit)
  made + plain(", ") + gain(threat.to_mover) + plain(" to {mover.title}.")
}

// Only the deal settles which coins a route goes through, so any of the day's squares will do.
fn coins_of(walk: Walk, square: Square) -> Phrase {
  trades = square.trades(walk.purse, walk.route)
  coin_name(walk.purse.coin) + trades.flat_map(trade => plain(", ") + coin_name(trade.paid.coin))
}
