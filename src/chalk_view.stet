// The panel and the keys for changing tiles. The tiles themselves are drawn on the board.
import extra/term_ui as ui
import ./app { App }
import ./chalk_drafts { ChalkDraft }
import ./coins { Coin }
import ./phrases { bold, line }
import ./moves

pub fn show(edit app: App, shown: ChalkDraft) {
  ui.text(
    "Choose a tile with the arrows or a coin's letter, and type a number from 1 to 9. The travelers' routes above change as you type."
  )
  ui.text(
    "A rate over 100% pays out more than it takes in. Tips may cover that, but a rival's loop leaves no tip."
  )
  ui.spacer()
  line(
    bold("{shown.changes.size} of {moves.max_changes} tiles changed. ")
      + phrases.alarming(app.notice)
  )

  var draft = shown
  for coin in Coin.all {
    if ui.is_pressed(:char(coin.letter)) {
      draft.cursor = moves.Slot { handed_in: coin, side: :takes }
    }
  }

  if ui.is_pressed(:up) { draft.move_by(-1) }
  if ui.is_pressed(:down) { draft.move_by(1) }
  if ui.is_pressed(:left) { draft.cursor.side = :takes }
  if ui.is_pressed(:right) { draft.cursor.side = :pays }
  for at, digit in "123456789".char_list() {
    if ui.is_pressed(:char(digit))
        and not draft.place(at + 1, app.game.square.stall(app.game.mover())) {
      app.notice = "Put one back before you change another."
    }
  }

  if ui.is_pressed(:enter, help: "post the rates") { app.post(draft) }
  if ui.is_pressed(:backspace, help: "put this rate back") { draft.restore_rate() }
  if ui.is_pressed(:escape, help: "cancel") { app.enter(:choosing) }
  if draft != shown { app.enter(:chalking(draft)) }
}
