// Packing a purse and planning a walk at the keyboard.
import ./samples { day_seven, open_loop_square }
import ./testers { Tester, backspace, down, left, right, up }

// Mira can make a profit by going Ant, Cod, Ant. She has no Elk.
fn with_open_loop() -> Tester { Tester.playing(day_seven(open_loop_square())) }

test "a loop is typed as its coins, and gets the best purse" {
  var tester = with_open_loop()
  screen = tester.press("waca")
  expect screen.contains("Otto  [5]Ant→[4]Cod    23 Ant →  18 Cod")
  expect screen.contains("A profitable loop: +21")
  expect tester.press("\r").contains("Mira loops 23 Ant Otto→ 18 Cod Pia→ 30 Ant +21")
}

test "the same loop isn't called profitable with a purse that's too large or too small" {
  var tester = with_open_loop()
  too_large = tester.press("waca{up}{up}")
  expect too_large.contains("24 Cod →  30 Ant  not 40: the till runs dry")
  expect too_large.contains("A loop, but it doesn't pay: 0")

  too_small = tester.press("{down.repeat(6)}{right.repeat(3)}{left}")
  expect too_small.contains("Set out with 2 Ant") and too_small.contains("it doesn't pay: -3")
  expect tester.press("f").contains("A profitable loop: +21")
}

test "a walk may end in another coin, and keeps a purse that was sized by hand" {
  var tester = with_open_loop()
  expect tester.press("wa{down.repeat(4)}c").contains("Not a loop, so you'd tip 6 Ant: -8")
  expect tester.press("\r").contains("Mira walks 10 Ant Otto→ 8 Cod -8")
}

test "once the best purse is asked for, it follows the route again" {
  var tester = with_open_loop()
  expect tester.press("wac{left}fa").contains("A profitable loop: +21")
}

test "the purse stops at all that the till holds, and at empty" {
  var tester = Tester()
  full = tester.press("wa")
  expect full.contains("Set out with 30 Ant")
  for key in [up, right, "\r"] { expect tester.press(key) == full }
  expect tester.press("{down.repeat(7)}{left}").contains("Set out with 0 Ant")
  expect tester.press("f").contains("Set out with 30 Ant")
}

test "a walk that isn't allowed says why, and can't be started" {
  var tester = with_open_loop()
  (keys, message) = each(
    ("we\r", "Which coin goes in the purse?"),
    ("wab\r", "You can't get Bee next."),
    ("wac{up}{up}\r", "Your till can't cover"),
    ("wac{down.repeat(6)}\r", "would come back empty"),
    ("wacacac", "That's as far as a walk can go."),
  )
  expect tester.press(keys).contains(message) and tester.app.game.turns.is_empty()
}

test "a refusal stays up until a key changes the walk" {
  var tester = Tester()
  refused = tester.press("waa")
  expect refused.contains("You can't get Ant next.") and tester.press("f") == refused
  expect not tester.press(each("b", left)).contains("You can't get")
}

test "Backspace takes back a trade, and then the purse" {
  var tester = with_open_loop()
  one_trade = tester.press("wac")
  expect tester.press("a{backspace}") == one_trade
  expect tester.press("{backspace}{backspace}").contains("Which coin")
}

test "taking back a walk's first trade puts the purse back too" {
  var tester = Tester()
  expect tester.press("wa").contains("Set out with 30 Ant")
  expect tester.press("b").contains("Set out with 3 Ant")
  expect tester.press(backspace).contains("Set out with 30 Ant")
}
