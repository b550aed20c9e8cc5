// The lookout at the keyboard, on day 7.
import ./testers { Tester, backspace, down, escape, rows_of }

// All that the lookout says after these keys, with its rows joined.
fn Tester.warning_after(edit self, keys: Str) -> Text {
  rows = rows_of(@press(keys))
  first = rows.find_where(row => row.starts_with(heading)) else return ""

  // The panel's last row and the key help come after it.
  rows[first..rows.size - 2].join(" ").trim_prefix(heading)
}

const all_clear = "Otto has no profitable loop. Pia has no profitable loop."

test "the warning follows each key while chalking" {
  var tester = Tester("1")
  expect tester.warning_after("c") == all_clear
  expect tester.warning_after("85")
    == "Otto's loop +21, -40 to Mira. It goes Elk, Bee, Ant, Elk. "
      + "Pia's loop +28, -42 to Mira. It goes Bee, Ant, Elk, Cod, Bee."
  expect tester.warning_after(backspace) == all_clear
}

test "a loop's coins are named only in a one-player game" {
  named = " It goes Doe, Cod, Ant, Doe."
  (key, coins) = each(("1", named), ("h", named), ("2", ""), ("3", ""))
  var tester = Tester(key)
  expect tester.warning_after("cd34")
    == "Otto's loop +12, -12 to Mira.{coins} Pia has no profitable loop."
}

test "a walk's warning gives the soonest rival first, and goes when the walk isn't allowed" {
  var tester = Tester("3")
  expect tester.warning_after("c85\rwe") == ""
  expect tester.warning_after("bae") == "Pia's loop +9, +10 to Otto. Mira has no profitable loop."
  expect tester.warning_after("\rwab") == "Mira has no profitable loop. Otto's loop +14, 0 to Pia."
  expect tester.press("").contains("Set out with 3 Ant   Not a loop, so you'd tip 6 Ant: -19")
  expect tester.warning_after(down) == ""
}

test "a walk's warning names no coins, even in a one-player game" {
  var tester = Tester("3")
  _ = tester.press("c85\rpp")
  with_three = tester.warning_after("wab")
  tester.app.lineup = :solo
  expect with_three.contains("Otto's loop") and tester.warning_after("") == with_three
}

test "in the last round, the warning leaves out the rivals who have had their turn" {
  var tester = Tester("3")
  expect tester.warning_after("c85\r{"p".repeat(20)}c")
    == "Otto's loop +7, -7 to Mira. Pia has no profitable loop."
  expect tester.warning_after("{escape}pc") == "Pia has no profitable loop."
  expect tester.warning_after("{escape}pc") == "No rival has a turn left."
}
