// The question about quitting, which lies over any screen while the market is open.
import extra/term_ui as ui
import ./app { App }

// Only keys that are read inside a dialog count while it's open.
pub fn show(edit app: App) {
  ui.dialog("quit", "Leave the square?", () => {
    draw()
    handle_keys(edit app)
  })
}

fn draw() {
  ui.text("This game won't be saved. Press y or n.", align: :center)
}

fn handle_keys(edit app: App) {
  if ui.is_pressed(:char('y'), help: "leave") { ui.quit() }
  if ui.is_pressed(:char('n'), help: "stay") or ui.is_pressed(:escape) {
    app.is_confirming_quit = false
  }
}
