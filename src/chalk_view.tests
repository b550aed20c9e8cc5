// Chalking at the keyboard, on day 7 unless a test names another.
import ./testers { Tester, backspace, down, escape, left, pass, right, rows_of, up }

const no_further = "can go no further"
const needs_both = "That nudge needs both tiles. Type one instead."
const put_one_back = "Put one back before you change another."

// Typing tiles.

test "the cursor is on just one tile, of the mover's own slate" {
  var tester = Tester("3")

  // Otto's [7]Bee→[4]Elk
  expect ui.highlighted_text(tester.frame_after("{pass}cb{right}")) == "[4]"
}

test "a rate that's being tried out changes the travelers' routes, and Escape drops it" {
  var tester = Tester()
  opening = tester.press("")
  expect opening.contains("Drover   needs Doe  8 Ant Pia→ 4 Doe")
  expect tester.press("c85").contains("Drover   needs Doe  8 Ant Mira→ 5 Elk Mira→ 5 Doe")
  expect tester.press(escape) == opening
}

test "the two tiles may be in different rates" {
  var tester = Tester()
  screen = tester.press("c{down}{right}8{up}{up}{left}6\r")
  expect screen.contains("Mira chalks [7]Bee→[8]Ant (85%) and [6]Elk→[5]Doe (71%)")
}

test "typing the tiles that are already there isn't a move" {
  var tester = Tester()
  expect tester.press("c83\r").contains("0 of 2 tiles changed. Change a tile first.")
}

test "Backspace puts back only the rate under the cursor" {
  var tester = Tester()
  expect tester.press("c1b3{backspace}\r").contains("Mira chalks [1]Ant→[3]Elk (700%)  ")
}

test "a third tile is refused until one is put back" {
  var tester = Tester()
  screen = tester.press("c12b3")
  expect screen.contains("Put one back") and screen.contains("[7]Bee→[9]Ant")
  expect tester.press("a{backspace}b34\r").contains("Mira chalks [3]Bee→[4]Ant (100%) ")
}

test "with two tiles changed, the posted tile can still be typed, and no other" {
  var tester = Tester("1")
  refused = tester.press("c5d47")
  expect rows_of(refused).has("2 of 2 tiles changed. {put_one_back}")

  accepted = tester.press("6")
  expect rows_of(accepted).has("2 of 2 tiles changed.")
  for screen in [refused, accepted] {
    expect screen.contains("[5]Ant→[3]Elk") and screen.contains("[4]Doe→[6]Cod")
  }
}

test "a refusal stays up until a key moves the cursor or changes a tile" {
  var tester = Tester("1")
  refused = tester.press("c5d47")
  expect tester.press(right) == refused
  expect not tester.press(each("a", backspace)).contains(put_one_back)
}

// Nudging a rate.

// The marks that the Scholar's visit would make the mover.
fn from_scholar(screen: Str) -> Int? {
  row = try rows_of(screen).first_where(row => row.contains("Scholar needs"))
  (try row.words().last()).to_int()
}

test "the routes and the warning follow each nudge, and Escape drops them all" {
  var tester = Tester("1")
  opening = tester.press("")
  first = tester.press("cd+")
  expect first.contains("[4]Doe→[5]Cod  30 104%") and from_scholar(first) == 22
  expect first.contains("Otto's loop +5, -5 to Mira.")

  second = tester.press("+")
  expect second.contains("[7]Doe→[9]Cod") and second.contains("Otto's loop +6,")

  third = tester.press("=")
  expect third.contains("[3]Doe→[4]Cod") and third.contains("Otto's loop +12,")

  expect tester.press(escape) == opening
  expect opening.contains("[5]Doe→[6]Cod") and opening.contains("Your turn, Mira")
}

test "a nudge keeps a posted tile if it can, and Backspace undoes it" {
  var tester = Tester("1")
  _ = tester.press("c")
  for rate in ["[5]Ant→[2]Elk", "[7]Ant→[3]Elk", "[9]Ant→[4]Elk", "[6]Ant→[3]Elk"] {
    expect tester.press("+").contains(rate)
  }

  screen = tester.press("")
  expect from_scholar(screen) == 18 and screen.contains("Otto has no profitable loop.")
  expect screen.contains("Pia has no profitable loop yet.")
  expect tester.press(backspace).contains("[8]Ant→[3]Elk")
}

test "nudging back to the posted rate isn't a move" {
  var tester = Tester("1")
  expect tester.press("ce+").contains("[8]Elk→[9]Doe")
  expect tester.press("-").contains("[5]Elk→[5]Doe")
  expect tester.press("\r").contains("0 of 2 tiles changed. Change a tile first.")
  expect tester.press("-").contains("[9]Elk→[8]Doe")
}

test "a nudge starts from the typed rate, and leaves the cursor on its tile" {
  var on_takes = Tester("1"), on_pays = Tester("1")
  expect on_takes.press("ce59+").contains("[1]Elk→[2]Doe")
  expect on_takes.press("3").contains("[3]Elk→[2]Doe")
  expect on_pays.press("c{right}+3").contains("[5]Ant→[3]Elk")
}

test "a rate goes no further than the most generous or the stingiest" {
  (keys, last, onward, back, before_last) = each(
    ("ce18+", "[1]Elk→[9]Doe", "+", "-", "[1]Elk→[8]Doe"),
    ("ce81-", "[9]Elk→[1]Doe", "-", "+", "[8]Elk→[1]Doe"),
  )
  var tester = Tester("1")
  arrived = tester.press(keys)
  expect arrived.contains(last) and not arrived.contains(no_further)

  stopped = tester.press(onward)
  expect stopped.contains(last) and stopped.contains(no_further)

  returned = tester.press(back)
  expect returned.contains(before_last) and not returned.contains(no_further)
}

test "Enter posts a nudged rate, and the next person nudges their own" {
  var tester = Tester("3")
  posted = tester.press("cd+\r")
  expect posted.contains("Mira chalks [4]Doe→[5]Cod (104%)") and posted.contains("Your turn, Otto")
  expect tester.press("+") == posted
  expect tester.press("c-").contains("[8]Ant→[5]Bee  30  83%")
}

test "a nudge that would change a third tile is refused whole, until one is put back" {
  (keys, reason) = each(("c5d", needs_both), ("c54d", put_one_back), ("c+d", put_one_back))
  var tester = Tester("1")
  _ = tester.press(keys)
  before = tester.app.mode
  screen = tester.press("+")
  expect screen.contains("[5]Doe→[6]Cod") and screen.contains(reason)
  expect tester.app.mode == before
  expect tester.press("a{backspace}d+\r").contains("Mira chalks [4]Doe→[5]Cod (104%)  ")
}

test "with one change left, a nudge of both tiles says to type one instead" {
  var tester = Tester("1")
  refused = tester.press("c5d{each("+", "-")}")
  expect refused.contains("[5]Doe→[6]Cod") and refused.contains(needs_both)
  expect tester.press("{right}7").contains("[5]Doe→[7]Cod")

  refused_again = tester.press("-")
  expect refused_again.contains("[5]Doe→[7]Cod") and refused_again.contains(needs_both)

  nudged = tester.press("+")
  expect nudged.contains("[4]Doe→[6]Cod") and not nudged.contains(needs_both)
}

test "a nudge of one tile may follow a tile in another rate" {
  var tester = Tester("3")
  expect tester.press("cb1\r{pass}{pass}").contains("[1]Bee→[9]Ant")
  screen = tester.press("c6b--\r")
  expect screen.contains("Mira chalks [6]Ant→[3]Elk (116%) and [1]Bee→[7]Ant (525%)")
}

test "the nudge keys do nothing on other screens" {
  day = "3{pass.repeat(24)}"
  paths: List<Text> = ["", "1", "1p", "1w", "1wab", "1c?", "1cq", day, "{day}\r", "{day}\rl"]
  var tester = Tester(each(paths))
  (screen, mode, game) = (tester.press(""), tester.app.mode, tester.app.game)
  expect tester.press(each("+", "=", "-")) == screen
  expect tester.app.mode == mode and tester.app.game == game
}

test "the chalking screen names the nudge keys" {
  var tester = Tester("1")
  expect tester.press("c").contains("+ (or =) and - nudge ─")
}

// The travelers' routes through the mover's stall.

test "while chalking, a person sees how their stall stands with each traveler" {
  var tester = Tester()
  screen = tester.press("c")
  expect screen.contains("Drover   8 Ant Mira→ 3 Elk Mira→ 3 Doe  beaten by 1")
  expect screen.lines().last()
    == "enter post  backspace undo this rate  escape cancel  ? rules  q quit"
  expect tester.press("84").contains("Drover   8 Ant Mira→ 4 Elk Mira→ 4 Doe  loses a tie")
  expect tester.press("85").contains("Drover   8 Ant Mira→ 5 Elk Mira→ 5 Doe  wins")
}

// The traveler's route through the mover's stall, once three people have passed this many turns.
fn bid_row(day: u32, passes: Size, keys: Str, traveler: Str) -> Text? {
  var tester = Tester("3", day)
  rows = rows_of(tester.press(pass.repeat(passes) + keys))
  row = try rows.last_where(row => row.starts_with(traveler))
  row.trim_prefix("{traveler} ")
}

test "a row names the till that runs dry, however generous the rate" {
  expect bid_row(20, 12, each("c", "cb19"), "Baker")
    == "9 Doe Mira→ 12 Bee Mira→ 1 Ant Mira runs dry"
  expect bid_row(13, 3, "c", "Ferryman") == "11 Elk Mira→ 10 Ant Mira runs dry"
}

test "a row names the last till that runs dry, which may be a rival's" {
  expect bid_row(8, 3, "c", "Smuggler") == "9 Elk Mira→ 13 Bee Pia→ 15 Ant Pia runs dry"
  expect bid_row(51, 7, "c", "Knight") == "13 Elk Otto→ 14 Bee Pia→ 16 Ant Pia runs dry"
}

test "a dry till goes unnamed before the mover's last trade, or on a route that wins" {
  expect bid_row(4, 0, "c", "Shepherd") == "14 Elk Pia→ 30 Ant Mira→ 18 Cod Pia→ 15 Doe loses a tie"
  expect bid_row(6, 0, "c", "Drover") == "10 Ant Otto→ 5 Cod Mira→ 3 Elk too stingy"
  expect bid_row(1, 2, "c", "Shepherd") == "12 Cod Pia→ 13 Bee wins"
}
