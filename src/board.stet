// Draws the three slates, the queue of travelers, and the frame of the panel below them.
import extra/term_ui as ui
import extra/tui { Style }
import ./app { App }
import ./coins { Coin }
import ./forecasts { Forecast }
import ./games { round_of }
import ./moves { Side, Slot }
import ./phrases { Phrase, alarming, bold, coin_name, faint, gain, journey, line, plain }
import ./squares { Changer }
import ./stalls { Stall }

pub fn heading(app: App) {
  game = app.game
  time = if game.is_over() {
    "Closing time"
  } else {
    "Round {round_of(game.turns.size)} of {game.round_count()}"
  }

  worths = Coin.all.map(coin => coin_name(coin) + plain(" {coin.worth}")).join(plain("  "))
  ui.row(padding: (1, 0), () => {
    line(bold(time) + faint(", day {app.seed}"))
    ui.spacer()
    line(faint("Worth in marks: ") + worths)
  })
}

pub fn slates(app: App) {
  ui.row(() => {
    for changer in Changer.all { slate(app, changer) }
  })
}

fn slate(app: App, changer: Changer) {
  stall = app.shown_square().stall(changer)
  is_moving = changer == app.game.mover() and not app.game.is_over()
  border = if is_moving { Style { color: :cyan, bold: true } } else { Style {} }
  epithet: Text = match app.player(changer) {
    :person => ""
    :computer(temper) => " the {temper.name}"
  }

  ui.panel(
    "{changer.title}{epithet} · {stall.till.worth()}",
    width: :fill,
    border_style: border,
    () => {
      // Rows are centered one by one, so they all have to be the same width. Each has a margin on
      // both sides, and a percentage of four digits takes up the one on its right.
      line(faint("  takes   pays has rate "), :center)
      for coin in Coin.all {
        rate = phrases.posted(
          coin,
          stall.rate(coin),
          tile_style(app, changer, coin, :takes),
          tile_style(app, changer, coin, :pays),
        )
        line(plain(" ") + rate + stock_and_percent(stall, coin), :center)
      }
    },
  )
}

fn tile_style(app: App, changer: Changer, handed_in: Coin, side: Side) -> Style {
  slot = Slot { handed_in, side }
  match app.mode {
    :chalking(draft) if changer == app.game.mover() => Style {
      reverse: slot == draft.cursor,
      underline: draft.is_changed(slot),
    }
    else => Style {}
  }
}

// An empty till and a generous rate both stand out, since those are what a hunter looks for.
fn stock_and_percent(stall: Stall, handed_in: Coin) -> Phrase {
  rate = stall.rate(handed_in)
  (stock, percent) = (stall.till.count(rate.paid_in), rate.percent(handed_in))
  (stock_text, percent_text) = ("{stock}".pad_start(4), " {percent}%".pad_start(5).pad_end(6))
  stock_phrase = if stock == 0 {
    alarming(stock_text)
  } else {
    phrases.in_color_of(rate.paid_in, stock_text)
  }

  stock_phrase + if percent > 100 { alarming(percent_text) } else { faint(percent_text) }
}

pub fn queue(app: App) {
  viewer = app.viewer()
  title = "Travelers: the best route now, and the marks it makes {viewer.title}"
  ui.panel(title, height: :fixed(5), padding: (1, 0), () => {
    if app.game.is_over() { line(faint("The road is empty.")) }
    for place, visit in app.coming_visits() { traveler_row(visit, place == 0, viewer) }
  })
}

fn traveler_row(visit: Forecast, is_next: Bool, viewer: Changer) {
  traveler = visit.traveler
  name = traveler.title.pad_end(8)
  who = if is_next { bold("▸ {name}") } else { plain("  {name}") }
  plan = match visit.taken {
    some(offer) => journey(visit.before, traveler.purse, offer.route)
    none => phrases.amount(traveler.purse) + faint(", but no route pays enough")
  }

  ui.row(() => {
    line(who + plain(" needs ") + coin_name(traveler.needs) + plain("  ") + plan)
    ui.spacer()
    line(gain(visit.gain(viewer)))
  })
}

// The panel that takes the rest of the screen, where the turn is played.
pub fn lower_panel(title: Str, contents: fn()) {
  ui.panel(title, height: :fill, padding: (1, 0), contents)
}
