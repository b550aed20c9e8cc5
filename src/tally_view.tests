// The lookout's tally, on day 7 unless a test names another.
import ./samples { day_seven }
import ./testers { Tester, escape, pass, rows_of }

test "the tally opens from the closing screen, and the next day has new asks" {
  var tester = Tester("3")
  closing = tester.press("c85\rl{escape}l{escape}l\rwab\r{pass.repeat(21)}\r")
  expect rows_of(tester.press("l"))[1..7] == [
    "Rivals'",
    "Own Other Rivals' other",
    "Travelers loops walks loops walks Total Asks",
    "Pia +305 0 -19 +19 0 +305 0",
    "Otto +238 +21 0 0 +19 +278 1",
    "Mira +238 0 0 -40 0 +198 0",
  ]

  expect tester.press(escape) == closing
  screen = tester.press("n3{pass}")
  expect screen.contains("day 8") and screen.contains("Your turn, Otto. Asks left: 3.")
}

test "the tally gives asks only for people" {
  var tester = Tester.playing(day_seven(turns: 1), "1")
  expect rows_of(tester.press("lp\rl"))[4..7]
    == ["Pia +18 0 0 0 0 +18", "Mira 0 0 0 0 0 0 1", "Otto 0 0 0 0 0 0"]
}

test "changers who tie are tallied in the order of play" {
  var tester = Tester("h", 106)
  expect rows_of(tester.press("p  ".repeat(8) + "\rl"))[4..7]
    == ["Mira +258 0 0 +12 0 +270 0", "Pia +293 0 +18 -39 -2 +270", "Otto +161 +27 +2 0 -18 +172"]
}

test "on the tally, n does nothing, the rules come back to it, and q quits without asking" {
  var tester = Tester("2")
  tally = tester.press("{pass}{pass} ".repeat(8) + "\rl")
  expect tally.contains("The lookout's tally") and tester.press("n") == tally
  expect tester.press("?").contains("The rules") and tester.press(escape) == tally

  _ = tester.press("q")
  expect tester.session.has_quit()
}
