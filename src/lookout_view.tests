// The lookout at the keyboard, on day 7 unless a test names another.
import ./asks { Asks }
import ./samples { day_seven }
import ./testers { Tester, backspace, down, escape, pass, rows_of }

// All that the lookout says after these keys, with its rows joined.
fn Tester.warning_after(edit self, keys: Str) -> Text {
  rows = rows_of(@press(keys))
  first = rows.find_where(row => row.starts_with(heading)) else return ""

  // The panel's last row and the key help come after it.
  rows[first..rows.size - 2].join(" ").trim_prefix(heading)
}

const all_clear = "Otto has no profitable loop. Pia has no profitable loop yet."

test "the warning follows each key while chalking" {
  var tester = Tester("1")
  expect tester.warning_after("c") == all_clear
  expect tester.warning_after("85")
    == "Otto's loop +21, -40 to Mira. It goes Elk, Bee, Ant, Elk. "
      + "Pia may get +28, -42 to Mira. It goes Bee, Ant, Elk, Cod, Bee."
  expect tester.warning_after(backspace) == all_clear
}

test "README.md's example runs as shown" {
  var tester = Tester("1")
  screen = tester.press("c85")
  expect screen.contains("Drover   8 Ant Mira→ 5 Elk Mira→ 5 Doe  wins")
  expect screen.contains("Lookout: Otto's loop +21, -40 to Mira. It goes Elk, Bee, Ant, Elk.")
  expect tester.press("\r ")
    .contains("Otto loops 15 Elk Mira→ 15 Doe Mira→ 18 Cod Pia→ 30 Ant Mira→ 18 Elk +21")
}

test "the later rival isn't said to be harmless, since a loop may open before their turn" {
  var tester = Tester("1", 77)
  warning = tester.warning_after("cc++++\r  cb+++\r  cb++\r  cc+++++")
  expect tester.press("\r  ").contains("Pia loops")
  turn = tester.app.game.turns[11]
  expect turn.after_move.worth(:mira) - turn.before.worth(:mira) == -60
  expect warning.ends_with("Pia has no profitable loop yet.")
}

test "the only rival with a turn left is the next one, so their warning is sure" {
  var tester = Tester("3")
  expect tester.warning_after("{pass.repeat(22)}c") == "Pia has no profitable loop."
}

test "a loop's coins are named only in a one-player game" {
  named = " It goes Doe, Cod, Ant, Doe."
  (key, coins) = each(("1", named), ("h", named), ("2", ""), ("3", ""))
  var tester = Tester(key)
  expect tester.warning_after("cd34")
    == "Otto's loop +12, -12 to Mira.{coins} Pia has no profitable loop yet."
}

test "a walk's warning gives the soonest rival first, and goes when the walk isn't allowed" {
  var tester = Tester("3")
  expect tester.warning_after("c85\rwe") == ""
  expect tester.warning_after("bae")
    == "Pia's loop +9, +10 to Otto. Mira has no profitable loop yet."
  expect tester.warning_after("\rwab") == "Mira has no profitable loop. Otto may get +14, 0 to Pia."
  expect tester.press("").contains("Set out with 3 Ant   Not a loop, so you'd tip 6 Ant: -19")
  expect tester.warning_after(down) == ""
}

test "a walk's warning names no coins, even in a one-player game" {
  var trio = Tester("3")
  _ = trio.press("c85\r{pass}{pass}")
  var alone = Tester.playing(trio.app.game, "1")
  with_three = trio.warning_after("wab")
  expect with_three.contains("Otto's loop") and alone.warning_after("wab") == with_three
}

test "in the last round, the warning leaves out the rivals who have had their turn" {
  var tester = Tester("3")
  expect tester.warning_after("c85\r{pass.repeat(20)}c")
    == "Otto's loop +7, -7 to Mira. Pia has no profitable loop yet."
  expect tester.warning_after("{escape}{pass}c") == "Pia has no profitable loop."
  expect tester.warning_after("{escape}{pass}c") == "No rival has a turn left."
}

test "an ask opens the best loop as a planned walk, and asking again that turn is free" {
  var tester = Tester("3")
  plan = tester.press("c85\rl")
  expect rows_of(plan).last_items(7)[..5] == [
    "Set out with 17 Elk A profitable loop: +21 in marks",
    "Pia [2]Elk→[3]Bee 17 Elk → 25 Bee",
    "Mira [7]Bee→[9]Ant 25 Bee → 32 Ant",
    "Mira [8]Ant→[5]Elk 32 Ant → 20 Elk",
    "Lookout: Pia's loop +9, +10 to Otto. Mira has no profitable loop yet.",
  ]

  expect tester.press(escape).contains("Your turn, Otto. Asks left: 2.")
  expect tester.press("l") == plan
  expect tester.press(escape).contains("Your turn, Otto. Asks left: 2.")
  expect tester.press("l\r").contains("Otto loops 17 Elk Pia→ 25 Bee Mira→ 32 Ant Mira→ 20 Elk +21")
}

test "a loop that was asked for can be changed like one that was typed" {
  var asked = Tester("3"), typed = Tester("3")
  keys = each(backspace, down, "b")
  expect asked.press("c85\rl{keys}") == typed.press("c85\rwebae{keys}")
}

test "a loop that's shown and not walked is still missed" {
  var tester = Tester.playing(day_seven(turns: 2), "3")
  expect tester.press("c85\rl{escape}{pass}\r").contains("Otto could have set out with 17 Elk")
}

fn Tester.prompt_after(edit self, keys: Str) -> Text { rows_of(@press(keys)).last_items(2)[0] }

test "an ask that finds nothing is still used, and each person has three" {
  var tester = Tester("3")
  for left in reverse 0..3 {
    answer = "Your turn, Mira. Asks left: {left}. The lookout sees no profitable loop."
    expect tester.prompt_after("l") == answer
    expect tester.prompt_after("l") == answer
    expect tester.prompt_after(pass.repeat(3)) == "Your turn, Mira. Asks left: {left}."
  }

  expect tester.prompt_after("l") == "Your turn, Mira. Asks left: 0. You have no asks left."
  expect tester.prompt_after(pass) == "Your turn, Otto. Asks left: 3."
}

test "the lookout's answer outlasts a cancelled pass, but not cancelled tiles or a cancelled walk" {
  prompt = "Your turn, Mira. Asks left: 2."
  answered = "{prompt} The lookout sees no profitable loop."
  var tester = Tester("3")
  expect tester.prompt_after("lp{escape}") == answered
  expect tester.prompt_after("c{escape}") == prompt
  expect tester.prompt_after("l") == answered
  expect tester.prompt_after("w{escape}") == prompt
}

test "the lookout can be asked only while a person is choosing a move" {
  var tester = Tester("1")
  screen = tester.press(each("p", "c", "w", "wab", "p  ".repeat(8)))
  expect tester.press("l") == screen and tester.app.asks == Asks.new()
}

test "the key help offers the lookout on a person's turn and at closing" {
  var tester = Tester("3")
  expect tester.press("").lines().last()
    == "c change tiles  w walk a purse  p pass  l lookout: find a loop  ? rules  q quit"
  expect tester.press("{pass.repeat(24)}\r").lines().last()
    == "n next market day  l lookout's tally  ? rules  q quit"
  expect tester.press("l").lines().last() == "escape back  ? rules  q quit"
}
