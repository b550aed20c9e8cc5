// Chooses what the screen shows, and reads the keys that work everywhere.
//
// Each screen, panel and dialog has a module whose `show` calls `draw`, which only reads the app,
// and then `handle_keys`, which draws nothing. The key help lists the keys in the order they're
// read.
import extra/term_ui as ui
import ./app { App }
import ./board
import ./chalk_view
import ./closing_view
import ./purse_view
import ./quit_view
import ./rules_view
import ./tally_view
import ./title_view
import ./turn_view
import ./walk_view

const min_columns = 80
const min_rows = 24

// This runs again after every key or timer, so the state changes only inside a handler.
pub fn show(edit app: App) {
  ui.with_size((columns, rows) => {
    if columns < min_columns or rows < min_rows {
      ui.text("The square needs a terminal of {min_columns} by {min_rows} or more.")
    } else if app.is_reading_rules {
      rules_view.show(edit app)
    } else {
      current_screen(edit app)
      if ui.is_pressed(:char('?'), help: "rules") { app.is_reading_rules = true }
    }

    if ui.is_pressed(:char('q'), help: "quit") {
      if app.screen is :market { app.is_confirming_quit = true } else { ui.quit() }
    }

    ui.key_help()
    if app.is_confirming_quit { quit_view.show(edit app) }
  })
}

fn current_screen(edit app: App) {
  match app.screen {
    :title => title_view.show(edit app)
    :market => market(edit app)
    :reckoning => closing_view.show(edit app)
    :tally => tally_view.show(edit app)
  }
}

fn market(edit app: App) {
  board.heading(app)
  board.slates(app)
  board.queue(app)
  match copy app.mode {
    :choosing => turn_view.show(edit app)
    :chalking(draft) => chalk_view.show(edit app, draft)
    :packing => purse_view.show(edit app)
    :walking(draft) => walk_view.show(edit app, draft)
  }
}
