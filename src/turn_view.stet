// The panel and the keys between moves: the news, and what the square is waiting for.
import extra/term_ui as ui
import ./app { App }
import ./board
import ./chalk_drafts { ChalkDraft }
import ./news
import ./phrases { Phrase, alert, bold, faint, line }
import ./rivals { Temper }

// Long enough to read the turn before.
const rival_delay = 1.8s

type Awaited = persons_move | answer_on_passing | rivals_move(Temper) | count_of_tills

fn awaited(app: App) -> Awaited {
  if app.game.is_over() { return :count_of_tills }
  match app.player(app.game.mover()) {
    :person => if app.is_confirming_pass { :answer_on_passing } else { :persons_move }
    :computer(temper) => :rivals_move(temper)
  }
}

pub fn show(edit app: App) {
  board.lower_panel("In the square", () => draw(app))
  handle_keys(edit app)
}

fn draw(app: App) {
  news.show(app.game.turns)
  line(prompt(app))
}

fn prompt(app: App) -> Phrase {
  mover = app.game.mover()
  match awaited(app) {
    :persons_move => {
      asks_left = faint(" Asks left: {app.asks.left_for(mover)}. ")
      bold("Your turn, {mover.title}.") + asks_left + alert(app.notice)
    }
    :answer_on_passing => bold("Pass, {mover.title}?")
    :rivals_move(_) => faint("{mover.title} squints at the slates…")
    :count_of_tills => bold("The closing bell rings.")
  }
}

fn handle_keys(edit app: App) {
  match awaited(app) {
    :persons_move => {
      if ui.is_pressed(:char('c'), help: "change tiles") { app.enter(:chalking(ChalkDraft {})) }
      if ui.is_pressed(:char('w'), help: "walk a purse") { app.enter(:packing) }
      if ui.is_pressed(:char('p'), help: "pass") { app.request_pass() }
      if ui.is_pressed(:char('l'), help: "lookout: find a loop") { app.ask_lookout() }
    }
    :answer_on_passing => {
      if ui.is_pressed(:enter, help: "pass") { app.confirm_pass() }
      if ui.is_pressed(:escape, help: "cancel") { app.cancel_pass() }
    }
    :rivals_move(temper) => {
      is_due = not app.is_confirming_quit and ui.after("turn {app.game.turns.size}", rival_delay)
      if ui.is_pressed(:char(' '), help: "hurry") or is_due { app.play_rival(temper) }
    }
    :count_of_tills => if ui.is_pressed(:enter, help: "count the tills") { app.count_tills() }
  }
}
