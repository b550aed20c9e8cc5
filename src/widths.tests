// Plays with the longest numbers that a day can have, and expects the narrowest terminal to show
// the same words as a wide one. So nothing is cut off, and nothing runs together. The slates have
// to keep their columns too.
import random { Rng }
import ./coins { Coin, Purse }
import ./deals { Deal, deal }
import ./games { Game }
import ./samples { Filling, day_seven, fair_square, fill, stock }
import ./squares { Changer }
import ./stalls { Stall, all_rates }
import ./testers { Tester, escape, pass, purse_keys, rows_of }
import ./travelers { Traveler }

// A day of one round, with three digits in every count. No count has four, since the square opens
// with 90 of a coin, and 24 travelers bring at most 20 each.
fn rich_deal(edit rng: Rng, seed: u32) -> Deal {
  var rich = deal(seed)
  rich.travelers.truncate(3)
  fill(edit rich.square, _ => {
    Filling { takes: rng.between(1, 9), pays: rng.between(1, 9), count: rng.between(100, 300) }
  })

  rich
}

// An arrow keeps two words apart, with or without a space after it.
fn words_by_row(screen: Str) -> List<Text> { rows_of(screen.replace("→", "→ ")) }

fn press_and_compare(edit tester: Tester, keys: Str) {
  narrow = words_by_row(tester.press(keys))
  tester.session.resize((120, 24))
  expect narrow == words_by_row(tester.press(""))
  tester.session.resize((80, 24))
}

fn try_a_rate(edit tester: Tester, edit rng: Rng) {
  coin = Coin.all[rng.below(5)]
  press_and_compare(edit tester, "c{coin.letter}{rng.between(1, 9)}{rng.between(1, 9)}")
  _ = tester.press(escape)
}

// It's still the walker's turn afterward if the walk isn't allowed.
fn try_a_long_walk(edit tester: Tester, edit rng: Rng) {
  (square, walker) = (tester.app.game.square, tester.app.game.mover())
  var coin = Coin.all[rng.below(5)], keys = "{coin.letter}"
  most = square.stall(walker).till.count(coin)
  rivals = Changer.all.filter(changer => changer != walker)
  for _ in 0..4 {
    coin = square.stall(rivals[rng.below(2)]).rate(coin).paid_in
    keys.push_char(coin.letter)
  }

  press_and_compare(edit tester, "w")
  press_and_compare(edit tester, keys + purse_keys(rng.between(0, most), most))
  press_and_compare(edit tester, "\r{escape}")
}

test "80 columns show all that 120 do" (seed: u32) {
  var rng = random.new(seed)
  var tester = Tester.playing(Game(rich_deal(edit rng, seed)), "3", u32.max_value())
  while not tester.app.game.is_over() {
    try_a_rate(edit tester, edit rng)
    try_a_long_walk(edit tester, edit rng)
  }

  press_and_compare(edit tester, "\r")
  expect tester.app.screen is :reckoning
  press_and_compare(edit tester, "l")
  expect tester.app.screen is :tally
}

test "random keys never leave a line that's cut off" (seed: u16) {
  var tester = Tester("3", seed), rng = random.new(seed)
  for _ in 0..350 {
    tester.session.send_event(tester.random_key(edit rng))
    expect not tester.press("").replace("slates…", "").contains("…")
  }
}

test "the widest warnings fit, beside new tiles or a walk of four trades" {
  var lavish = deal(7)
  fill(edit lavish.square, changer => {
    Filling { takes: 1, pays: if changer is :mira { 9 } else { 1 }, count: 400 }
  })

  var tester = Tester.playing(Game(lavish), "1")
  press_and_compare(edit tester, "c")
  expect tester.press("").count("to Mira. It goes") == 2

  screen = tester.press("{escape}wabcdea")
  expect screen.contains("Otto's loop +1775, -1730 to Mira. Pia may get +1600, -1762 to Mira.")
  expect screen.contains("You can't get Ant next.") and not screen.contains("…")
}

test "the widest route fits beside the name of a till that runs dry" {
  var square = fair_square()
  fill(edit square, _ => Filling { takes: 1, pays: 9, count: 200 })
  stock(edit square, :pia, 0, :doe)  // This keeps the shortest name off the route.
  shepherd = Traveler { title: "Shepherd", purse: Purse(14, :ant), needs: :bee }
  var tester = Tester.playing(Game(Deal { square, travelers: [shepherd] }), "3")
  expect tester.press("c")
    .contains("Shepherd 14 Ant Otto→ 126 Cod Mira→ 200 Doe Otto→ 200 Bee  Otto runs dry")
}

test "the last day's number fits in the heading, and day 0 follows it" {
  var tester = Tester("", 4_294_967_295)
  expect tester.press("1").lines()[0].ends_with("Elk 7") and tester.app.next_day().seed == 0
}

test "a day's number of ten digits doesn't run into the words beside it" {
  var tester = Tester("", 1_799_377_103)
  expect tester.press("1").contains("day 1799377103 Worth in marks:")
}

test "the news tells all of a long walk with large purses" {
  var tester = Tester("3")
  rounds: List<Text> = [
    "{pass}cd55\r{pass}",
    "{pass}ca55\rwdc{purse_keys(42, 200)}\r",
    "{pass}{pass}wec{purse_keys(22, 200)}\r",
    pass.repeat(3),
    "{pass}cc22\r{pass}",
    pass.repeat(3),
    pass.repeat(3),
    "wdabec{purse_keys(102, 200)}\r",
  ]
  expect tester.press(rounds.join("")).contains(" Cod -573 ")
}

test "the widest news that there can be fits" {
  var square = fair_square()
  stock(edit square, :mira, 400, :elk)
  for coin in Coin.all { stock(edit square, :otto, 200, coin) }
  var tester = Tester.playing(day_seven(square))
  expect tester.press("wedbac{purse_keys(300, 400)}\r")
    .contains("Mira walks 300 Elk Otto→200 Doe Otto→200 Bee Otto→200 Ant Otto→120 Cod -1542")
}

// The heading and the five lines of a changer's slate, from border to border.
fn slate_rows(screen: Str, changer: Changer) -> List<Text> {
  screen.lines()[2..8].map(row => copy row.split_text("│").list()[2 * Int(changer) + 1])
}

test "a rate of four digits keeps clear of its count, and leaves its row in line" {
  var tester = Tester("3")
  tester.session.resize((each(80, 81, 84, 100), 24))
  expect tester.press("c19").contains("[1]Ant→[9]Elk  30 2100%")

  screen = tester.press("\rc19\rc19\r")
  for at, percent in [" 2100%", " 1200%", " 1800%"] {
    rows = slate_rows(screen, Changer.all[at])
    expect rows[1].find('[') == rows[2].find('[')

    // A count ends five columns before the end of an ordinary row.
    expect rows[1].find_bytes(percent) == rows[2].trim_end().size - 5
  }
}

test "tiles and counts stay under their headings, at any rate and width" (seed: u32, extra: u8) {
  var day = deal(seed), rng = random.new(seed)
  for tiles in all_rates(:ant) {
    fill(edit day.square, _ => {
      Filling { takes: tiles.takes, pays: tiles.pays, count: rng.below(10.pow(rng.between(1, 3))) }
    })

    var tester = Tester.playing(Game(day), "")
    tester.session.resize((80 + Int(extra), 24))
    screen = tester.press("3")
    for changer in Changer.all {
      expect_in_line(slate_rows(screen, changer), day.square.stall(changer))
    }
  }
}

fn expect_in_line(rows: [Text], stall: Stall) {
  (margin, _) = rows[0].cut_text(" takes   pays has rate")
  for at, coin in Coin.all {
    rate = stall.rate(coin)
    tiles = "[{rate.takes}]{coin.title}→[{rate.pays}]{rate.paid_in.title}"
    count = "{stall.till.count(rate.paid_in)}".pad_start(3)
    percent = "{rate.percent(coin)}%".pad_start(4)
    expect rows[at + 1].trim_end() == "{margin}{tiles} {count} {percent}"
  }
}
