// Between moves: the rivals' pauses, and passing.
import random
import ./testers { Tester, backspace, escape, up }

test "a rival moves after a pause, or at once when hurried" {
  var tester = Tester()
  expect tester.press("p").contains("Otto squints")
  expect tester.press("p").contains("Otto squints")  // It isn't the person's turn to pass.
  tester.session.advance(rival_delay)
  expect tester.press("").contains("Pia squints")
  expect tester.press(" ").contains("Your turn, Mira") and tester.app.game.turns.size == 3
}

test "the rivals wait while the rules or the question about quitting are up" {
  var tester = Tester()
  _ = tester.press(each("p?", "pq"))
  tester.session.advance(1m)
  _ = tester.press("")
  expect tester.press(escape).contains("Otto squints") and not tester.session.has_quit()
}

test "at a shared keyboard, a pass waits for Enter" {
  var tester = Tester("3")
  asking = tester.press("ppp")
  expect asking.count(" · 750 ") == 3 and asking.contains("Pass, Mira?")
  expect asking.lines().last() == "enter pass  escape cancel  ? rules  q quit"
  for key in ["c", "w", "l"] { expect tester.press(key) == asking }
  expect tester.press(escape).contains("Your turn, Mira. Asks left: 3.")

  expect tester.press("p\r\r").contains("Your turn, Otto.")
  expect tester.app.game.turns.map(turn => turn.traveler.title) == ["Drover"]
}

test "each of two people is asked before passing, and one person isn't" {
  var pair = Tester("2"), alone = Tester(each("1", "h"))
  expect pair.press("p").contains("Pass, Mira?") and pair.press("\rp").contains("Pass, Otto?")
  expect alone.press("p").contains("Mira passes")
}

test "the question about passing waits behind the rules, and the one about quitting" {
  (key, shown) = each(("?", "The rules"), ("q", "Leave the square?"))
  var tester = Tester("3")
  asking = tester.press("p")
  expect tester.press("{key}\r").contains(shown)
  expect tester.press(escape) == asking and tester.app.game.turns.is_empty()
}

test "at a shared keyboard only Enter ends a person's turn, and never two of them" (seed: u16) {
  var tester = Tester(each("2", "3"), seed), rng = random.new(seed)
  for _ in 0..100 {
    (event, turns_before) = (tester.random_key(edit rng), tester.app.game.turns.size)
    for _ in 0..rng.between(1, 3) { tester.session.send_event(event) }
    _ = tester.press("")

    played = tester.app.game.turns[turns_before..]
    by_people = played.count(turn => tester.app.player(turn.mover) is :person)
    expect by_people <= if event is :key(:enter, _) { 1 } else { 0 }
    if tester.app.game.is_over() { break }
  }
}

test "a pass that's cancelled changes nothing, whatever was typed meanwhile" (seed: u16) {
  ignored = ["p", "c", "w", "l", "a", "f", "n", "y", "1", "+", "-", " ", up, backspace]
  var tester = Tester(each("2", "3"), seed), rng = random.new(seed)
  for _ in 0..60 {
    (screen, before) = (tester.press(""), tester.app)
    if screen.contains("p pass") {
      asking = tester.press("p")
      expect asking.contains("Pass, {before.game.mover().title}?")
      for key in rng.sample(ignored, rng.below(4)) { expect tester.press(key) == asking }
      expect tester.press(escape) == screen and tester.app == before
    }

    tester.session.send_event(tester.random_key(edit rng))
  }
}
