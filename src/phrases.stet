// Styled words for coins, rates and routes, which every screen shares.
import extra/term_ui as ui
import extra/tui { Color, Run, Style }
import ./coins { Coin, Purse }
import ./notices { Notice }
import ./squares { Changer, Square, Trade }
import ./stalls { Rate, Tile }

pub type Phrase = List<Run>

pub fn line(take phrase: Phrase, align: ui.Align = :left) {
  ui.styled_text(phrase, wraps: false, align: align)
}

pub fn styled(text: Str, style: Style) -> Phrase { [Run { text, style }] }
pub fn plain(text: Str) -> Phrase { styled(text, Style {}) }
pub fn bold(text: Str) -> Phrase { styled(text, Style { bold: true }) }
pub fn faint(text: Str) -> Phrase { styled(text, Style { dim: true }) }
pub fn alarming(text: Str) -> Phrase { styled(text, Style { color: :red, bold: true }) }

// It's empty if there's no notice.
pub fn alert(notice: Notice?) -> Phrase { alarming(notice?.message() else "") }

table color_of(coin: Coin) -> Color {
  :ant => :numbered(208)
  :bee => :yellow
  :cod => :cyan
  :doe => :magenta
  :elk => :green
}

pub fn in_color_of(coin: Coin, text: Str) -> Phrase {
  styled(text, Style { color: color_of(coin) })
}

pub fn coin_name(coin: Coin) -> Phrase { in_color_of(coin, coin.title) }

pub fn amount(purse: Purse, width: Size = 0) -> Phrase {
  in_color_of(purse.coin, "{purse.count} {purse.coin.title}".pad_start(width))
}

pub fn gain(marks: Int) -> Phrase {
  if marks > 0 {
    return styled("+{marks}", Style { color: :green, bold: true })
  }

  if marks < 0 { alarming("{marks}") } else { faint("0") }
}

fn tile(number: Tile, style: Style) -> Phrase {
  styled("[{number}]", Style { ..style, bold: true })
}

// As in "[4]Ant→[3]Bee".
pub fn posted(
  handed_in: Coin,
  rate: Rate,
  takes_style: Style = Style {},
  pays_style: Style = Style {},
) -> Phrase {
  takes = tile(rate.takes, takes_style) + coin_name(handed_in)
  takes + faint("→") + tile(rate.pays, pays_style) + coin_name(rate.paid_in)
}

// As in "12 Ant Mira→ 9 Bee Otto→ 12 Ant".
pub fn journey(square: Square, purse: Purse, route: [Changer]) -> Phrase {
  var phrase = amount(purse)
  for trade in square.trades(purse, route) {
    phrase += faint(" {trade.changer.title}→ ") + amount(trade.paid)
  }

  phrase
}

// Drops the space after each arrow of a journey, if the phrase wouldn't fit otherwise.
pub fn squeezed(take phrase: Phrase, columns: Size) -> Phrase {
  if phrase.sum(run => run.text.char_count()) <= columns { return phrase }
  phrase.map(run => Run { ..run, text: run.text.replace("→ ", "→") })
}

// One row of a table of trades.
pub fn receipt(trade: Trade) -> Phrase {
  stall = plain("  {trade.changer.title.pad_end(6)}") + posted(trade.handed_in.coin, trade.rate)
  row = stall + amount(trade.handed_in, 10) + faint(" →") + amount(trade.paid, 8)
  if trade.runs_dry() { row + alarming("  not {trade.owed()}: the till runs dry") } else { row }
}
