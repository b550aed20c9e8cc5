// What holds on every screen: the terminal's size, the rules, quitting and Backspace. A test of
// one screen or panel goes beside that view.
import random
import ./testers { Tester, backspace, ctrl_h, escape }

test "the game waits while the terminal is too small" {
  var tester = Tester()
  _ = tester.press("p")
  tester.session.resize(each((79, 24), (80, 23)))
  expect tester.press("").contains("needs a terminal of 80 by 24")
  tester.session.advance(1m)
  _ = tester.press("qy")
  expect tester.app.game.turns.size == 1 and tester.session.has_quit()
}

test "the rules fit on the screen, and a half-made move survives them" {
  var tester = Tester()
  chalking = tester.press("c5")
  rules = tester.press("?")
  expect rules.contains("empty your till.") and rules.contains("each gain came from.")
  expect not rules.contains("…")
  expect tester.press(escape) == chalking
}

test "quitting asks first only while the market is open" {
  var playing = Tester(), idle = Tester("")
  opening = playing.press("")
  expect playing.press("q").contains("Leave the square?")
  expect playing.press("n") == opening and not playing.session.has_quit()

  _ = idle.press("q")
  expect idle.session.has_quit()
}

test "Backspace works on a terminal that sends it as Ctrl-H" {
  var tester = Tester()
  expect tester.press("c5{ctrl_h}").contains("0 of 2 tiles changed")
}

test "both codes for Backspace do the same, on any screen" (seed: u16) {
  var with_delete = Tester("3"), with_ctrl_h = Tester("3"), rng = random.new(seed)
  for _ in 0..40 {
    event = with_delete.random_key(edit rng)
    with_delete.session.send_event(event)
    with_ctrl_h.session.send_event(event)

    presses = rng.below(2)
    expect with_delete.press(backspace.repeat(presses)) == with_ctrl_h.press(ctrl_h.repeat(presses))
  }
}
