// Between moves: the rivals' pauses, passing and the news.
import ./testers { Tester }

test "a rival moves after a pause, or at once when hurried" {
  var tester = Tester()
  expect tester.press("p").contains("Otto squints")
  expect tester.press("p").contains("Otto squints")  // It isn't the person's turn to pass.
  tester.session.advance(rival_delay)
  expect tester.press("").contains("Pia squints")
  expect tester.press(" ").contains("Your turn, Mira") and tester.app.game.turns.size == 3
}
