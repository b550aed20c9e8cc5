// Types the model's days in at the keyboard, and expects the screen to tell what the model says
// happened.
import random
import ./games { Game }
import ./model { ModelDay, model_of, outing_of, random_day }
import ./model_keys { chalk_keys, draft_keys, letters }
import ./model_rows {
  board, chalk_plan, closing_screen, in_the_square, lookout_answer, names, nudged, sure_warning,
  tally_rows, walk_plan,
}
import ./testers { Tester, escape, pass, rows_of }

// Three people share the keyboard, and have played this many of the day's turns.
fn market_after(day: ModelDay, turns: Size) -> Tester {
  var game = Game(day.deal)
  for turn in day.turns[..turns] { game.play(turn.move) }
  Tester.playing(game, "3", day.number)
}

// Leaves out the last row, which lists the keys.
fn expect_rows(shown: [Text], expected: [Text]) {
  for at, row in expected { expect shown.get(at) == row }
  expect shown.size == expected.size + 1
}

test "after every turn, the board and the news tell what happened" (seed: u32) {
  day = random_day(seed)
  var tester = market_after(day, 0)
  for at, turn in day.turns {
    screen = tester.press(draft_keys(turn).map(keys => keys + "\r") else pass)
    expect_rows(rows_of(screen), board(turn.after, day, at + 1) + in_the_square(day, at))
  }
}

test "before a move is made, the screen tells what it would do" (seed: u32) {
  day = random_day(seed)
  var tester = market_after(day, 0)
  for at, turn in day.turns {
    if draft_keys(turn) is some(keys) {
      expected = if turn.move is :walk(purse, route) {
        board(turn.before, day, at) + walk_plan(day.turns[at..], outing_of(purse, route))
      } else {
        board(turn.after_move, day, at) + chalk_plan(day.turns[at..])
      }

      expect_rows(rows_of(tester.press(keys)), expected)
      _ = tester.press(escape)
    }

    tester.app.game.play(turn.move)
  }
}

test "a warning that sounds sure is still true when that rival's turn comes" (seed: u32) {
  day = random_day(seed)
  var tester = market_after(day, 0)
  for at, turn in day.turns {
    screen = tester.press(draft_keys(turn) else "c")
    for later in day.turns[at + 1..].first_items(2) {
      rival = names[later.mover]
      guesses = ["{rival} may get ", "{rival} has no profitable loop yet."]
      if guesses.any(guess => screen.contains(guess)) { continue }
      expect screen.contains(sure_warning(later.before, later.mover, turn.mover))
    }

    tester.app.play(turn.move)
  }
}

test "after each nudge the screen tells what its tiles would do, and Enter posts them" (seed: u32) {
  day = random_day(seed)
  var rng = random.new(seed)
  for at, turn in day.turns {
    if turn.move is :chalk(changes) {
      var tester = market_after(day, at), coming = copy day.turns[at..], coin = rng.below(5)
      _ = tester.press(chalk_keys(changes))
      for _ in 0..4 {
        if rng.chance(0.4) { coin = rng.below(5) }
        (key, sign) = [("+", 1), ("=", 1), ("-", -1), ("-", -1)][rng.below(4)]
        var notice: Text? = none
        match nudged(coming[0], coin, sign) {
          :moved(new_turn) => coming[0] = new_turn
          :refused(reason) => notice = reason
        }

        expected = board(coming[0].after_move, day, at) + chalk_plan(coming, notice)
        expect_rows(rows_of(tester.press("{letters[coin]}{key}")), expected)
      }

      _ = tester.press("\r{escape}")
      is_move = coming[0].after_move != turn.before
      expect model_of(tester.app.game.square) == if is_move { coming[0].after } else { turn.before }
    }
  }
}

test "an ask opens the model's best loop while asks last, and changes nothing" (seed: u32) {
  day = random_day(seed)
  var tester = market_after(day, 0), rng = random.new(seed), left = [3, 3, 3]
  for turn in day.turns {
    if rng.chance(0.5) {
      answer = lookout_answer(turn, left[turn.mover])
      left[turn.mover] = max(left[turn.mover] - 1, 0)
      before = tester.app.game
      for _ in 0..rng.between(1, 2) {
        shown = rows_of(tester.press("l"))
        for row in answer { expect shown.has(row) }
        _ = tester.press(escape)
      }

      expect tester.app.game == before
    }

    expect tester.press("").contains("{names[turn.mover]}. Asks left: {left[turn.mover]}.")
    tester.app.play(turn.move)
  }
}

test "the closing screen tells the tills, the winners, and who missed what and when" (seed: u32) {
  day = random_day(seed)
  var tester = market_after(day, 24)
  expect_rows(rows_of(tester.press("\r")), closing_screen(day))
}

test "the tally splits each changer's gain as the model does" (seed: u32) {
  day = random_day(seed)
  var tester = market_after(day, 24)
  expect rows_of(tester.press("\rl"))[4..7] == tally_rows(day)
}
