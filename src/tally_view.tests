// The lookout's tally, on day 7 unless a test names another.
import ./testers { Tester, escape, pass, rows_of }

test "changers who tie are tallied in the order of play" {
  var tester = Tester("h", 106)
  expect rows_of(tester.press("p  ".repeat(8) + "\rl"))[4..7]
    == ["Mira +258 0 0 +12 0 +270 0", "Pia +293 0 +18 -39 -2 +270", "Otto +161 +27 +2 0 -18 +172"]
}

test "on the tally, n does nothing, the rules come back to it, and q quits without asking" {
  var tester = Tester("2")
  tally = tester.press("{pass}{pass} ".repeat(8) + "\rl")
  expect tally.contains("The lookout's tally") and tester.press("n") == tally
  expect tester.press("?").contains("The rules") and tester.press(escape) == tally

  _ = tester.press("q")
  expect tester.session.has_quit()
}
