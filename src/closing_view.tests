// The count of the tills, the missed loop, and the way on to the next day.
import ./testers { Tester, pass, rows_of }

// Each changer's name and marks, in the order of the count.
fn standings(screen: Str) -> List<Text> {
  rows_of(screen)[2..5].map(row => {
    words = row.words().list()
    "{words[0]} {words[6]}"
  })
}

test "two tills that tie share the win, and n opens the next day's title" {
  var tester = Tester("1", 184)
  screen = tester.press("p  ".repeat(8) + "\r")
  expect standings(screen) == ["Mira 1044", "Otto 1044", "Pia 978"]
  expect screen.contains("Mira and Otto share the win.")
  expect screen.contains("In round 5, Mira could have set out with 18 Bee:")
  expect screen.contains("That's 4 Bee for nothing, or +16 in marks.")
  expect tester.press("n").contains("Market day 185.")
}

test "the richest tills come first, and those that tie are in the order of play" {
  var tester = Tester("h", 106)
  expect standings(tester.press("p  ".repeat(8) + "\r")) == ["Mira 1020", "Pia 1020", "Otto 922"]
}

test "the missed loop may be the second person's, in the last round" {
  var tester = Tester("2")
  screen = tester.press("{pass}{pass} ".repeat(8) + "\r")
  expect standings(screen) == ["Pia 1235", "Otto 917", "Mira 897"]
  expect screen.contains("In round 8, Otto could have set out with 21 Cod:")
}
