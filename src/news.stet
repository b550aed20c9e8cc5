// Tells what has happened so far today.
import extra/term_ui as ui
import ./coins { Coin }
import ./games { Turn }
import ./moves { Changes, chalked }
import ./phrases { Phrase, bold, faint, gain, journey, line, plain }
import ./stalls { Stall }
import ./walks { Walk }

// Shows as many of the latest turns as there's room for.
pub fn show(turns: [Turn]) {
  ui.with_size((columns, rows) => {
    if turns.is_empty() { line(faint("The bell rings, and the market is open.")) }
    for turn in turns.last_items(rows / 2) {
      line(phrases.squeezed(bold(turn.mover.title) + deed(turn), columns))
      line(visit(turn))
    }
  })
}

fn deed(turn: Turn) -> Phrase {
  match turn.move {
    :pass => plain(" passes")
    :chalk(changes) => plain(" chalks") + new_rates(turn.before.stall(turn.mover), changes)
    :walk(purse, route) => {
      walk = Walk { walker: turn.mover, purse, route }
      verb = if walk.is_loop(turn.before) { " loops " } else { " walks " }
      plain(verb) + journey(turn.before, purse, route) + plain(" ") + gain(walk.profit(turn.before))
    }
  }
}

fn new_rates(before: Stall, changes: Changes) -> Phrase {
  after = chalked(before, changes)
  var phrase: Phrase = []
  for coin in Coin.all {
    rate = after.rate(coin)
    if rate == before.rate(coin) { continue }
    phrase += plain(if phrase.is_empty() { " " } else { " and " })
    phrase += phrases.posted(coin, rate) + faint(" ({rate.percent(coin)}%)")
  }

  phrase
}

fn visit(turn: Turn) -> Phrase {
  offer =
    turn.taken else return faint("  The {turn.traveler.title} scoffs at the rates, and moves on")
  faint("  The {turn.traveler.title} trades ")
    + journey(turn.after_move, turn.traveler.purse, offer.route)
}
