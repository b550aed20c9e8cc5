import random { Rng }
import extra/tui { Color, Event, Run }
import ./coins { Coin }
import ./samples { day_seven, fair_square, open_loop_square, stock }
import ./testers { Tester, backspace, ctrl_h, down, escape, left, pass, purse_keys, right, up }

test "the board shows each slate, each till and the travelers' routes" {
  var tester = Tester()
  screen = tester.press("p  ")
  expect screen.contains("Round 2 of 8, day 7") and screen.contains("Otto the wary · 787")
  expect screen.contains("[8]Ant→[7]Bee  30 116%")
  expect screen.contains(
    "▸ Smuggler needs Elk  12 Bee Mira→ 15 Ant Otto→ 13 Bee Otto→ 7 Elk       +11"
  )
  expect screen.contains("Otto chalks [8]Ant→[7]Bee (116%)")
  expect screen.contains("The Midwife trades 13 Doe Mira→ 15 Cod Pia→ 25 Ant")
}

test "a rate of four digits doesn't run into the count beside it" {
  var tester = Tester()
  expect tester.press("c19").contains("[1]Ant→[9]Elk  30 2100%")
}

fn red_words(rows: [List<Run>]) -> List<Text> {
  runs = rows.flat_map(row => row.filter(run => run.style.color == :red))
  runs.map(run => copy run.text.trim())
}

test "just the empty tills and the rates over 100% are red" {
  var tester = Tester.playing(day_seven(open_loop_square()))
  slates = tester.frame_after("").runs()[1..9]
  expect red_words(slates) == ["133%", "0"]
}

test "the mover's slate has the bright border" {
  var tester = Tester("3")
  passes = each(0..3)
  top_border = tester.frame_after(pass.repeat(passes)).runs()[1]
  corners = top_border.flat_map(run => List.filled(run.text.count("╭"), run.style))
  expect corners.map(style => style.color == :cyan) == List.filled_by(3, at => at == passes)
}

test "the game waits while the terminal is too small" {
  var tester = Tester()
  _ = tester.press("p")
  tester.session.resize(each((79, 24), (80, 23)))
  expect tester.press("").contains("needs a terminal of 80 by 24")
  tester.session.advance(1m)
  _ = tester.press("qy")
  expect tester.app.game.turns.size == 1 and tester.session.has_quit()
}

test "Backspace works on a terminal that sends it as Ctrl-H" {
  var tester = Tester()
  expect tester.press("c5{ctrl_h}").contains("0 of 2 tiles changed")
}

// Any key that the screen listens for, but the one that leaves the game.
fn random_key(tester: Tester, edit rng: Rng) -> Event {
  events = tester.session.active_events().filter(event => event is not :key(:char('y'), _))
  events[rng.below(events.size)]
}

test "both codes for Backspace do the same, on any screen" (seed: u16) {
  var with_delete = Tester("3"), with_ctrl_h = Tester("3"), rng = random.new(seed)
  for _ in 0..40 {
    event = random_key(with_delete, edit rng)
    with_delete.session.send_event(event)
    with_ctrl_h.session.send_event(event)

    presses = rng.below(2)
    expect with_delete.press(backspace.repeat(presses)) == with_ctrl_h.press(ctrl_h.repeat(presses))
  }
}

test "after the last traveler, the tills are valued and the missed loop is shown" {
  var tester = Tester.playing(day_seven(open_loop_square(), turns: 1))
  expect tester.press("waca{down}{down}\r").contains("The closing bell rings.")

  screen = tester.press("\r")
  expect screen.contains("Mira       36       30       36       25        0       558   -192")

  // The same circle pays more if it starts from Cod.
  expect screen.contains("In round 1, Mira could have set out with 18 Cod:")
  expect screen.contains("Pia   [3]Cod→[5]Ant    18 Cod →  30 Ant")
  expect screen.contains("That's 6 Cod for nothing, or +30 in marks.")
  expect screen.contains("The loop that Mira walked instead made +9.")
}

test "a day may end in a tie, with no loop missed" {
  var tester = Tester.playing(day_seven(fair_square(), turns: 0))
  screen = tester.press("\r")
  expect screen.contains("Mira and Otto and Pia share the win.")
    and screen.contains("Nobody missed")
}

test "people and the computer share the turns as the title screen said" {
  (key, round) = each(("1", "p  "), ("2", "p\rp\r "), ("3", "p\rp\rp\r"), ("h", "p  "))
  var tester = Tester(key)
  expect tester.press(round).contains("Your turn, Mira") and tester.app.game.turns.size == 3
}

test "at a shared keyboard, a pass waits for Enter" {
  var tester = Tester("3")
  asking = tester.press("ppp")
  expect asking.count(" · 750 ") == 3 and asking.contains("Pass, Mira?")
  expect asking.lines().last() == "enter pass  escape cancel  ? rules  q quit"
  for key in ["c", "w", "l"] { expect tester.press(key) == asking }
  expect tester.press(escape).contains("Your turn, Mira. Asks left: 3.")

  expect tester.press("p\r\r").contains("Your turn, Otto.")
  expect tester.app.game.turns.map(turn => turn.traveler.title) == ["Drover"]
}

test "each of two people is asked before passing, and one person isn't" {
  var pair = Tester("2"), alone = Tester(each("1", "h"))
  expect pair.press("p").contains("Pass, Mira?") and pair.press("\rp").contains("Pass, Otto?")
  expect alone.press("p").contains("Mira passes")
}

test "the question about passing waits behind the rules, and the one about quitting" {
  (key, shown) = each(("?", "The rules"), ("q", "Leave the square?"))
  var tester = Tester("3")
  asking = tester.press("p")
  expect tester.press("{key}\r").contains(shown)
  expect tester.press(escape) == asking and tester.app.game.turns.is_empty()
}

test "at a shared keyboard only Enter ends a person's turn, and never two of them" (seed: u16) {
  var tester = Tester(each("2", "3"), seed), rng = random.new(seed)
  for _ in 0..100 {
    (event, turns_before) = (random_key(tester, edit rng), tester.app.game.turns.size)
    for _ in 0..rng.between(1, 3) { tester.session.send_event(event) }
    _ = tester.press("")

    played = tester.app.game.turns[turns_before..]
    by_people = played.count(turn => tester.app.player(turn.mover) is :person)
    expect by_people <= if event is :key(:enter, _) { 1 } else { 0 }
    if tester.app.game.is_over() { break }
  }
}

test "a pass that's cancelled changes nothing, whatever was typed meanwhile" (seed: u16) {
  ignored = ["p", "c", "w", "l", "a", "f", "n", "y", "1", "+", "-", " ", up, backspace]
  var tester = Tester(each("2", "3"), seed), rng = random.new(seed)
  for _ in 0..60 {
    (screen, before) = (tester.press(""), tester.app)
    if screen.contains("p pass") {
      asking = tester.press("p")
      expect asking.contains("Pass, {before.game.mover().title}?")
      for key in rng.sample(ignored, rng.below(4)) { expect tester.press(key) == asking }
      expect tester.press(escape) == screen and tester.app == before
    }

    tester.session.send_event(random_key(tester, edit rng))
  }
}

test "each lineup has its own rivals" {
  (key, otto, pia) = each(
    ("1", "Otto the wary", "Pia the bold"),
    ("2", "Otto", "Pia the wary"),
    ("3", "Otto", "Pia"),
    ("h", "Otto the wary", "Pia the wary"),
  )
  var tester = Tester(key)
  screen = tester.press("")
  expect ["Mira", otto, pia].all(name => screen.contains("╭ {name} · 750"))
}

test "while a rival thinks, the travelers' marks are for the person who moves next" {
  var tester = Tester("2")
  expect tester.press(pass).contains("the marks it makes Otto")
  expect tester.press(pass).contains("the marks it makes Mira")
}

test "quitting asks first only while the market is open" {
  var playing = Tester(), idle = Tester("")
  opening = playing.press("")
  expect playing.press("q").contains("Leave the square?")
  expect playing.press("n") == opening and not playing.session.has_quit()

  _ = idle.press("q")
  expect idle.session.has_quit()
}

test "a day has eight rounds, and then another can be played" {
  var tester = Tester("3")
  expect tester.press(pass.repeat(23)).contains("Round 8 of 8")
  expect tester.press("{pass}\r").contains("The tills are counted")
  expect tester.press("n1").contains("Round 1 of 8, day 8")
}

test "the rules fit on the screen, and a half-made move survives them" {
  var tester = Tester()
  chalking = tester.press("c5")
  rules = tester.press("?")
  expect rules.contains("empty your till.") and rules.contains("each gain came from.")
  expect not rules.contains("…")
  expect tester.press(escape) == chalking
}

test "the rivals wait while the rules or the question about quitting are up" {
  var tester = Tester()
  _ = tester.press(each("p?", "pq"))
  tester.session.advance(1m)
  _ = tester.press("")
  expect tester.press(escape).contains("Otto squints") and not tester.session.has_quit()
}

test "random keys never leave a line that's cut off" (seed: u16) {
  var tester = Tester("3", seed), rng = random.new(seed)
  for _ in 0..350 {
    tester.session.send_event(random_key(tester, edit rng))
    expect not tester.press("").replace("slates…", "").contains("…")
  }
}

test "the last day's number fits in the heading, and day 0 follows it" {
  var tester = Tester("", 4_294_967_295)
  expect tester.press("1").lines()[0].ends_with("Elk 7") and tester.app.next_day().seed == 0
}

test "a day's number of ten digits doesn't run into the words beside it" {
  var tester = Tester("", 1_799_377_103)
  expect tester.press("1").contains("day 1799377103 Worth in marks:")
}

test "the news tells all of a long walk with large purses" {
  var tester = Tester("3")
  rounds: List<Text> = [
    "{pass}cd55\r{pass}",
    "{pass}ca55\rwdc{purse_keys(42, 200)}\r",
    "{pass}{pass}wec{purse_keys(22, 200)}\r",
    pass.repeat(3),
    "{pass}cc22\r{pass}",
    pass.repeat(3),
    pass.repeat(3),
    "wdabec{purse_keys(102, 200)}\r",
  ]
  expect tester.press(rounds.join("")).contains(" Cod -573 ")
}

test "the widest news that there can be fits" {
  var square = fair_square()
  stock(edit square, :mira, 400, :elk)
  for coin in Coin.all { stock(edit square, :otto, 200, coin) }
  var tester = Tester.playing(day_seven(square))
  expect tester.press("wedbac{purse_keys(300, 400)}\r")
    .contains("Mira walks 300 Elk Otto→200 Doe Otto→200 Bee Otto→200 Ant Otto→120 Cod -1542")
}
