// The count of the tills, the missed loop, and the way on to the next day.
import ./samples { day_seven, fair_square, open_loop_square }
import ./testers { Tester, down, pass, rows_of }

test "a day has eight rounds, and then another can be played" {
  var tester = Tester("3")
  expect tester.press(pass.repeat(23)).contains("Round 8 of 8")
  expect tester.press("{pass}\r").contains("The tills are counted")
  expect tester.press("n1").contains("Round 1 of 8, day 8")
}

test "after the last traveler, the tills are valued and the missed loop is shown" {
  var tester = Tester.playing(day_seven(open_loop_square(), turns: 1))
  expect tester.press("waca{down}{down}\r").contains("The closing bell rings.")

  screen = tester.press("\r")
  expect screen.contains("Mira       36       30       36       25        0       558   -192")

  // The same circle pays more if it starts from Cod.
  expect screen.contains("In round 1, Mira could have set out with 18 Cod:")
  expect screen.contains("Pia   [3]Cod→[5]Ant    18 Cod →  30 Ant")
  expect screen.contains("That's 6 Cod for nothing, or +30 in marks.")
  expect screen.contains("The loop that Mira walked instead made +9.")
}

test "a day may end in a tie, with no loop missed" {
  var tester = Tester.playing(day_seven(fair_square(), turns: 0))
  screen = tester.press("\r")
  expect screen.contains("Mira and Otto and Pia share the win.")
    and screen.contains("Nobody missed")
}

// Each changer's name and marks, in the order of the count.
fn standings(screen: Str) -> List<Text> {
  rows_of(screen)[2..5].map(row => {
    words = row.words().list()
    "{words[0]} {words[6]}"
  })
}

test "two tills that tie share the win, and n opens the next day's title" {
  var tester = Tester("1", 184)
  screen = tester.press("p  ".repeat(8) + "\r")
  expect standings(screen) == ["Mira 1044", "Otto 1044", "Pia 978"]
  expect screen.contains("Mira and Otto share the win.")
  expect screen.contains("In round 5, Mira could have set out with 18 Bee:")
  expect screen.contains("That's 4 Bee for nothing, or +16 in marks.")
  expect tester.press("n").contains("Market day 185.")
}

test "the richest tills come first, and those that tie are in the order of play" {
  var tester = Tester("h", 106)
  expect standings(tester.press("p  ".repeat(8) + "\r")) == ["Mira 1020", "Pia 1020", "Otto 922"]
}

test "the missed loop may be the second person's, in the last round" {
  var tester = Tester("2")
  screen = tester.press("{pass}{pass} ".repeat(8) + "\r")
  expect standings(screen) == ["Pia 1235", "Otto 917", "Mira 897"]
  expect screen.contains("In round 8, Otto could have set out with 21 Cod:")
}
