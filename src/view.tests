// A Session runs the view with no terminal.

const up = "\x1b[A"
const down = "\x1b[B"
const right = "\x1b[C"
const left = "\x1b[D"
const escape = "\x1b"
const backspace = "\x7f"

data Tester { app: App, session: ui.Session }

fn Tester.new() -> Tester { Tester { app: App(7), session: ui.Session.new((80, 24)) } }

// Types the keys, and returns the text on the screen.
fn Tester.press(edit self, keys: Str) -> Text {
  @session.send_keys(keys, uses_alt: false)
  @session.render((edit provider) => with ui.View = edit provider { show(edit @app) }).text()
}

test "the board shows each slate, each till and the travelers' routes" {
  var tester = Tester()
  screen = tester.press("p  ")
  expect screen.contains("Round 2 of 8, day 7") and screen.contains("Otto (wary) 787 marks")
  expect screen.contains("[8]Ant→[7]Bee  30 116%")
  expect screen.contains(
    "▸ Smuggler needs Elk  12 Bee Mira→ 15 Ant Otto→ 13 Bee Otto→ 7 Elk       +11"
  )
  expect screen.contains("Otto chalks [8]Ant→[7]Bee (116%)")
  expect screen.contains("The Midwife trades 13 Doe Mira→ 15 Cod Pia→ 25 Ant")
}

test "a rival moves after a pause, or at once when hurried" {
  var tester = Tester()
  expect tester.press("p").contains("Otto squints")
  expect tester.press("p").contains("Otto squints")  // It isn't the person's turn to pass.
  tester.session.advance(rival_delay)
  expect tester.press("").contains("Pia squints")
  expect tester.press(" ").contains("Your turn, Mira") and tester.app.game.turns.size == 3
}

test "the game waits while the terminal is too small" {
  var tester = Tester()
  _ = tester.press("p")
  tester.session.resize(each((79, 24), (80, 23)))
  expect tester.press("").contains("needs a terminal of 80 by 24")
  tester.session.advance(1m)
  _ = tester.press("q")
  expect tester.app.game.turns.size == 1 and tester.session.has_quit()
}

test "a rate that's being tried out changes the travelers' routes, and Escape drops it" {
  var tester = Tester()
  opening = tester.press("")
  expect opening.contains("Drover   needs Doe  8 Ant Pia→ 4 Doe")
  expect tester.press("c85").contains("Drover   needs Doe  8 Ant Mira→ 5 Elk Mira→ 5 Doe")
  expect tester.press(escape) == opening
}

test "the two tiles may be in different rates" {
  var tester = Tester()
  screen = tester.press("c{down}{right}8{up}{up}{left}6\r")
  expect screen.contains("Mira chalks [7]Bee→[8]Ant (85%) and [6]Elk→[5]Doe (71%)")
}

test "a third tile is refused until one is put back" {
  var tester = Tester()
  screen = tester.press("c12b3")
  expect screen.contains("Put one back") and screen.contains("[7]Bee→[9]Ant")
  expect tester.press("a{backspace}b34\r").contains("Mira chalks [3]Bee→[4]Ant (100%) ")
}

test "typing the tiles that are already there isn't a move" {
  var tester = Tester()
  expect tester.press("c83\r").contains("0 of 2 tiles changed. Change a tile first.")
}
