// A Session runs the view with no terminal.

data Tester { app: App, session: ui.Session }

fn Tester.new() -> Tester { Tester { app: App(7), session: ui.Session.new((80, 24)) } }

// Types the keys, and returns the text on the screen.
fn Tester.press(edit self, keys: Str) -> Text {
  @session.send_keys(keys, uses_alt: false)
  @session.render((edit provider) => with ui.View = edit provider { show(edit @app) }).text()
}

test "the board shows each slate, each till and the travelers' routes" {
  var tester = Tester()
  screen = tester.press("p  ")
  expect screen.contains("Round 2 of 8, day 7") and screen.contains("Otto (wary) 787 marks")
  expect screen.contains("[8]Ant→[7]Bee  30 116%")
  expect screen.contains(
    "▸ Smuggler needs Elk  12 Bee Mira→ 15 Ant Otto→ 13 Bee Otto→ 7 Elk       +11"
  )
  expect screen.contains("Otto chalks [8]Ant→[7]Bee (116%)")
  expect screen.contains("The Midwife trades 13 Doe Mira→ 15 Cod Pia→ 25 Ant")
}

test "a rival moves after a pause, or at once when hurried" {
  var tester = Tester()
  expect tester.press("p").contains("Otto squints")
  expect tester.press("p").contains("Otto squints")  // It isn't the person's turn to pass.
  tester.session.advance(rival_delay)
  expect tester.press("").contains("Pia squints")
  expect tester.press(" ").contains("Your turn, Mira") and tester.app.game.turns.size == 3
}

test "the game waits while the terminal is too small" {
  var tester = Tester()
  _ = tester.press("p")
  tester.session.resize(each((79, 24), (80, 23)))
  expect tester.press("").contains("needs a terminal of 80 by 24")
  tester.session.advance(1m)
  _ = tester.press("q")
  expect tester.app.game.turns.size == 1 and tester.session.has_quit()
}
