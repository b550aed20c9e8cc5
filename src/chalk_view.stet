// The panel and the keys for changing tiles. The tiles themselves are drawn on the board.
import extra/term_ui as ui
import ./app { App }
import ./board
import ./chalk_drafts { ChalkDraft }
import ./coins { Coin }
import ./forecasts { Forecast }
import ./keys { is_backspace_pressed }
import ./lookout_view
import ./moves { max_changes }
import ./nudges { Direction }
import ./phrases { Phrase, alert, bold, faint, journey, line, plain }
import ./squares { Changer }

// The instructions are in the title, since the panel has no row to spare.
const title = "Chalk your slate: arrows or a to e pick, 1 to 9 set, + (or =) and - nudge"

const nudge_keys: [(Char, Direction); 3] = [
  ('+', :more_generous),
  ('=', :more_generous),
  ('-', :stingier),
]

pub fn show(edit app: App, draft: ChalkDraft) {
  board.lower_panel(title, () => draw(app, draft))
  handle_keys(edit app, draft)
}

fn draw(app: App, draft: ChalkDraft) {
  line(faint("Each traveler's best route through your stall:"))
  for visit in app.coming_visits() {
    line(plain("  {visit.traveler.title.pad_end(9)}") + bid(visit, app.game.mover()))
  }

  ui.spacer()
  lookout_view.warn_of_tiles(app, draft.changes)
  line(bold("{draft.changes.size} of {max_changes} tiles changed. ") + alert(app.notice))
}

fn bid(visit: Forecast, changer: Changer) -> Phrase {
  offer = visit.bid(changer) else return faint("has none")
  standing = match visit.standing(offer, changer) {
    :wins => bold("wins")
    :runs_dry(owner) => faint("{owner.title} runs dry")
    :too_stingy => faint("too stingy")
    :loses_a_tie => faint("loses a tie")
    :beaten_by(count) => faint("beaten by {count}")
  }

  journey(visit.before, visit.traveler.purse, offer.route) + plain("  ") + standing
}

fn handle_keys(edit app: App, draft: ChalkDraft) {
  for coin in Coin.all {
    if ui.is_pressed(:char(coin.letter)) { app.edit_tiles(draft, :pick_rate(coin)) }
  }

  if ui.is_pressed(:up) { app.edit_tiles(draft, :move_by(-1)) }
  if ui.is_pressed(:down) { app.edit_tiles(draft, :move_by(1)) }
  if ui.is_pressed(:left) { app.edit_tiles(draft, :pick_side(:takes)) }
  if ui.is_pressed(:right) { app.edit_tiles(draft, :pick_side(:pays)) }
  for at, digit in "123456789".char_list() {
    if ui.is_pressed(:char(digit)) { app.edit_tiles(draft, :place(at + 1)) }
  }

  for (key, direction) in nudge_keys {
    if ui.is_pressed(:char(key)) { app.edit_tiles(draft, :nudge(direction)) }
  }

  if ui.is_pressed(:enter, help: "post") { app.post(draft) }
  if is_backspace_pressed("undo this rate") { app.edit_tiles(draft, :restore_rate) }
  if ui.is_pressed(:escape, help: "cancel") { app.enter(:choosing) }
}
