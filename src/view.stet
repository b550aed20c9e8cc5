// What the screen shows, and what each key does.
import extra/term_ui as ui
import ./app { App }
import ./board
import ./chalk_drafts { ChalkDraft }
import ./chalk_view
import ./closing_view
import ./news
import ./phrases { alert, bold, faint, line }
import ./rivals { Temper }
import ./tally_view
import ./title_view
import ./walk_view

const min_columns = 80
const min_rows = 24

// Long enough to read the turn before.
const rival_delay = 1.8s

// This runs again after every key or timer, so the state changes only inside a handler.
pub fn show(edit app: App) {
  ui.with_size((columns, rows) => {
    if columns < min_columns or rows < min_rows {
      ui.text("The square needs a terminal of {min_columns} by {min_rows} or more.")
    } else if app.is_reading_rules {
      title_view.show_rules(edit app)
    } else {
      current_screen(edit app)
      if ui.is_pressed(:char('?'), help: "rules") { app.is_reading_rules = true }
    }

    if ui.is_pressed(:char('q'), help: "quit") {
      if app.screen is :market { app.is_confirming_quit = true } else { ui.quit() }
    }

    ui.key_help()
    if app.is_confirming_quit { confirm_quit(edit app) }
  })
}

fn confirm_quit(edit app: App) {
  ui.dialog("quit", "Leave the square?", () => {
    ui.text("This game won't be saved. Press y or n.", align: :center)
    if ui.is_pressed(:char('y'), help: "leave") { ui.quit() }
    if ui.is_pressed(:char('n'), help: "stay") or ui.is_pressed(:escape) {
      app.is_confirming_quit = false
    }
  })
}

fn current_screen(edit app: App) {
  match app.screen {
    :title => title_view.show(edit app)
    :market => market(edit app)
    :reckoning(miss) => {
      closing_view.show(app.game, miss)
      if ui.is_pressed(:char('n'), help: "next market day") { app = app.next_day() }
      if ui.is_pressed(:char('l'), help: "lookout's tally") { app.screen = :tally }
    }
    :tally => {
      tally_view.show(app)
      if ui.is_pressed(:escape, help: "back") { app.count_tills() }
    }
  }
}

fn market(edit app: App) {
  board.heading(app)
  board.slates(app)
  board.queue(app)
  match copy app.mode {
    :choosing => lower_panel("In the square", () => between_moves(edit app))
    :chalking(draft) => lower_panel(chalk_view.title, () => chalk_view.show(edit app, draft))
    :packing => lower_panel("Walk a purse", () => walk_view.pack_purse(edit app))
    :walking(draft) => lower_panel(walk_view.plan_title, () => walk_view.plan(edit app, draft))
  }
}

fn lower_panel(title: Str, contents: fn()) {
  ui.panel(title, height: :fill, padding: (1, 0), contents)
}

fn between_moves(edit app: App) {
  news.show(app.game.turns)
  if app.game.is_over() { return closing_bell(edit app) }
  match app.player(app.game.mover()) {
    :person if app.is_confirming_pass => confirm_pass(edit app)
    :person => choose(edit app)
    :computer(temper) => wait_for_rival(edit app, temper)
  }
}

fn closing_bell(edit app: App) {
  line(bold("The closing bell rings."))
  if ui.is_pressed(:enter, help: "count the tills") { app.count_tills() }
}

fn choose(edit app: App) {
  mover = app.game.mover()
  asks_left = faint(" Asks left: {app.asks.left_for(mover)}. ")
  line(bold("Your turn, {mover.title}.") + asks_left + alert(app.notice))
  if ui.is_pressed(:char('c'), help: "change tiles") { app.enter(:chalking(ChalkDraft {})) }
  if ui.is_pressed(:char('w'), help: "walk a purse") { app.enter(:packing) }
  if ui.is_pressed(:char('p'), help: "pass") { app.request_pass() }
  if ui.is_pressed(:char('l'), help: "lookout: find a loop") { app.ask_lookout() }
}

fn confirm_pass(edit app: App) {
  line(bold("Pass, {app.game.mover().title}?"))
  if ui.is_pressed(:enter, help: "pass") { app.confirm_pass() }
  if ui.is_pressed(:escape, help: "cancel") { app.cancel_pass() }
}

fn wait_for_rival(edit app: App, temper: Temper) {
  line(faint("{app.game.mover().title} squints at the slates…"))
  is_due = not app.is_confirming_quit and ui.after("turn {app.game.turns.size}", rival_delay)
  if ui.is_pressed(:char(' '), help: "hurry") or is_due { app.play_rival(temper) }
}
