// The title screen, where a lineup is chosen.
import extra/term_ui as ui
import ./app { App, Lineup }
import ./coins { Coin }
import ./phrases { bold, coin_name, faint, line, plain }

const banner = [
  "█▀▀ █ █ █▀█ █   █ █    █▀█ █▀█ ▀█▀ █▀▀ █▀▀",
  "█   █▀█ █▀█ █   █▀▄    █▀▄ █▀█  █  █▀▀ ▀▀█",
  "▀▀▀ ▀ ▀ ▀ ▀ ▀▀▀ ▀ ▀    ▀ ▀ ▀ ▀  ▀  ▀▀▀ ▀▀▀",
]

pub fn show(edit app: App) {
  draw(app)
  handle_keys(edit app)
}

fn draw(app: App) {
  ui.spacer()
  for row in banner { line(bold(row), :center) }
  line(plain("i n   t h e   S q u a r e"), :center)
  ui.label("")
  line(Coin.all.flat_map(coin => faint(" (") + coin_name(coin) + faint(") ")), :center)
  ui.spacer()
  for lineup in Lineup.all {
    line(bold("{lineup.key}  ") + plain(lineup.title.pad_end(35)), :center)
  }

  ui.label("")
  line(faint("Market day {app.seed}. New here? Press ? for the rules."), :center)
  ui.spacer()
}

fn handle_keys(edit app: App) {
  for lineup in Lineup.all {
    if ui.is_pressed(:char(lineup.key)) { app.open_market(lineup) }
  }
}
