// Packing a purse and planning a walk at the keyboard.
import ./testers { Tester, down, left, right, up }

test "the purse stops at all that the till holds, and at empty" {
  var tester = Tester()
  full = tester.press("wa")
  expect full.contains("Set out with 30 Ant")
  for key in [up, right, "\r"] { expect tester.press(key) == full }
  expect tester.press("{down.repeat(7)}{left}").contains("Set out with 0 Ant")
  expect tester.press("f").contains("Set out with 30 Ant")
}

test "a refusal stays up until a key changes the walk" {
  var tester = Tester()
  refused = tester.press("waa")
  expect refused.contains("You can't get Ant next.") and tester.press("f") == refused
  expect not tester.press(each("b", left)).contains("You can't get")
}
