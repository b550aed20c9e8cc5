// The slates and the queue of travelers. widths.tests checks that they fit, and line up.
import extra/tui { Run }
import ./samples { day_seven, open_loop_square }
import ./testers { Tester, pass }

test "the board shows each slate, each till and the travelers' routes" {
  var tester = Tester()
  screen = tester.press("p  ")
  expect screen.contains("Round 2 of 8, day 7") and screen.contains("Otto the wary · 787")
  expect screen.contains("[8]Ant→[7]Bee  30 116%")
  expect screen.contains(
    "▸ Smuggler needs Elk  12 Bee Mira→ 15 Ant Otto→ 13 Bee Otto→ 7 Elk       +11"
  )
  expect screen.contains("Otto chalks [8]Ant→[7]Bee (116%)")
  expect screen.contains("The Midwife trades 13 Doe Mira→ 15 Cod Pia→ 25 Ant")
}

fn red_words(rows: [List<Run>]) -> List<Text> {
  runs = rows.flat_map(row => row.filter(run => run.style.color == :red))
  runs.map(run => copy run.text.trim())
}

test "just the empty tills and the rates over 100% are red" {
  var tester = Tester.playing(day_seven(open_loop_square()))
  slates = tester.frame_after("").runs()[1..9]
  expect red_words(slates) == ["133%", "0"]
}

test "the mover's slate has the bright border" {
  var tester = Tester("3")
  passes = each(0..3)
  top_border = tester.frame_after(pass.repeat(passes)).runs()[1]
  corners = top_border.flat_map(run => List.filled(run.text.count("╭"), run.style))
  expect corners.map(style => style.color == :cyan) == List.filled_by(3, at => at == passes)
}

test "while a rival thinks, the travelers' marks are for the person who moves next" {
  var tester = Tester("2")
  expect tester.press(pass).contains("the marks it makes Otto")
  expect tester.press(pass).contains("the marks it makes Mira")
}
