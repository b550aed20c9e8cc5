import random { Rng }
import ./coins { Coin }
import ./samples { day_seven, fair_square, open_loop_square, stock }
import ./testers { Tester, backspace, ctrl_h, down, escape, left, pass, purse_keys, right, up }

test "a rate of four digits doesn't run into the count beside it" {
  var tester = Tester()
  expect tester.press("c19").contains("[1]Ant→[9]Elk  30 2100%")
}

test "the game waits while the terminal is too small" {
  var tester = Tester()
  _ = tester.press("p")
  tester.session.resize(each((79, 24), (80, 23)))
  expect tester.press("").contains("needs a terminal of 80 by 24")
  tester.session.advance(1m)
  _ = tester.press("qy")
  expect tester.app.game.turns.size == 1 and tester.session.has_quit()
}

test "Backspace works on a terminal that sends it as Ctrl-H" {
  var tester = Tester()
  expect tester.press("c5{ctrl_h}").contains("0 of 2 tiles changed")
}

test "both codes for Backspace do the same, on any screen" (seed: u16) {
  var with_delete = Tester("3"), with_ctrl_h = Tester("3"), rng = random.new(seed)
  for _ in 0..40 {
    event = with_delete.random_key(edit rng)
    with_delete.session.send_event(event)
    with_ctrl_h.session.send_event(event)

    presses = rng.below(2)
    expect with_delete.press(backspace.repeat(presses)) == with_ctrl_h.press(ctrl_h.repeat(presses))
  }
}

test "after the last traveler, the tills are valued and the missed loop is shown" {
  var tester = Tester.playing(day_seven(open_loop_square(), turns: 1))
  expect tester.press("waca{down}{down}\r").contains("The closing bell rings.")

  screen = tester.press("\r")
  expect screen.contains("Mira       36       30       36       25        0       558   -192")

  // The same circle pays more if it starts from Cod.
  expect screen.contains("In round 1, Mira could have set out with 18 Cod:")
  expect screen.contains("Pia   [3]Cod→[5]Ant    18 Cod →  30 Ant")
  expect screen.contains("That's 6 Cod for nothing, or +30 in marks.")
  expect screen.contains("The loop that Mira walked instead made +9.")
}

test "a day may end in a tie, with no loop missed" {
  var tester = Tester.playing(day_seven(fair_square(), turns: 0))
  screen = tester.press("\r")
  expect screen.contains("Mira and Otto and Pia share the win.")
    and screen.contains("Nobody missed")
}

test "quitting asks first only while the market is open" {
  var playing = Tester(), idle = Tester("")
  opening = playing.press("")
  expect playing.press("q").contains("Leave the square?")
  expect playing.press("n") == opening and not playing.session.has_quit()

  _ = idle.press("q")
  expect idle.session.has_quit()
}

test "a day has eight rounds, and then another can be played" {
  var tester = Tester("3")
  expect tester.press(pass.repeat(23)).contains("Round 8 of 8")
  expect tester.press("{pass}\r").contains("The tills are counted")
  expect tester.press("n1").contains("Round 1 of 8, day 8")
}

test "the rules fit on the screen, and a half-made move survives them" {
  var tester = Tester()
  chalking = tester.press("c5")
  rules = tester.press("?")
  expect rules.contains("empty your till.") and rules.contains("each gain came from.")
  expect not rules.contains("…")
  expect tester.press(escape) == chalking
}

test "random keys never leave a line that's cut off" (seed: u16) {
  var tester = Tester("3", seed), rng = random.new(seed)
  for _ in 0..350 {
    tester.session.send_event(tester.random_key(edit rng))
    expect not tester.press("").replace("slates…", "").contains("…")
  }
}

test "the last day's number fits in the heading, and day 0 follows it" {
  var tester = Tester("", 4_294_967_295)
  expect tester.press("1").lines()[0].ends_with("Elk 7") and tester.app.next_day().seed == 0
}

test "a day's number of ten digits doesn't run into the words beside it" {
  var tester = Tester("", 1_799_377_103)
  expect tester.press("1").contains("day 1799377103 Worth in marks:")
}

test "the news tells all of a long walk with large purses" {
  var tester = Tester("3")
  rounds: List<Text> = [
    "{pass}cd55\r{pass}",
    "{pass}ca55\rwdc{purse_keys(42, 200)}\r",
    "{pass}{pass}wec{purse_keys(22, 200)}\r",
    pass.repeat(3),
    "{pass}cc22\r{pass}",
    pass.repeat(3),
    pass.repeat(3),
    "wdabec{purse_keys(102, 200)}\r",
  ]
  expect tester.press(rounds.join("")).contains(" Cod -573 ")
}

test "the widest news that there can be fits" {
  var square = fair_square()
  stock(edit square, :mira, 400, :elk)
  for coin in Coin.all { stock(edit square, :otto, 200, coin) }
  var tester = Tester.playing(day_seven(square))
  expect tester.press("wedbac{purse_keys(300, 400)}\r")
    .contains("Mira walks 300 Elk Otto→200 Doe Otto→200 Bee Otto→200 Ant Otto→120 Cod -1542")
}
