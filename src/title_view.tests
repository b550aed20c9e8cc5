// The lineups that the title screen offers.
import ./testers { Tester }

test "each lineup has its own rivals" {
  (key, otto, pia) = each(
    ("1", "Otto the wary", "Pia the bold"),
    ("2", "Otto", "Pia the wary"),
    ("3", "Otto", "Pia"),
    ("h", "Otto the wary", "Pia the wary"),
  )
  var tester = Tester(key)
  screen = tester.press("")
  expect ["Mira", otto, pia].all(name => screen.contains("╭ {name} · 750"))
}

test "people and the computer share the turns as the title screen said" {
  (key, round) = each(("1", "p  "), ("2", "p\rp\r "), ("3", "p\rp\rp\r"), ("h", "p  "))
  var tester = Tester(key)
  expect tester.press(round).contains("Your turn, Mira") and tester.app.game.turns.size == 3
}
