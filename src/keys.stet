// Keys that terminals send in more than one way.
import extra/term_ui as ui

pub fn is_backspace_pressed(help: Str) -> Bool {
  ui.is_pressed(:backspace, help: help) or ui.is_pressed(:char('h'), mods: :ctrl)
}
