// The rows that each screen should show, worked out from the model alone. A list named `coming`
// starts with the turn that's being played, and runs to the end of the day.
import ./model { Loop, Model, ModelDay, ModelTurn, Outing, every_route, outing_of, worths }
import ./model_keys { letters }
import ./travelers { Traveler }

pub const names = ["Mira", "Otto", "Pia"]
const coins = ["Ant", "Bee", "Cod", "Doe", "Elk"]

fn signed(marks: Int) -> Text {
  if marks > 0 { "+{marks}" } else { "{marks}" }
}

fn rate(model: Model, line: Int) -> Text {
  "[{model.takes[line]}]{coins[line % 5]}→[{model.pays[line]}]{coins[model.paid_in[line]]}"
}

fn percent(model: Model, line: Int) -> Int {
  100 * model.pays[line] * worths[model.paid_in[line]] / (model.takes[line] * worths[line % 5])
}

fn trip(traveler: Traveler, route: [Int]) -> Outing {
  Outing { count: traveler.purse.count, coin: Int(traveler.purse.coin), route }
}

fn journey(model: Model, outing: Outing) -> Text {
  var text = "{outing.count} {coins[outing.coin]}"
  for trade in model.trades(outing) {
    text.add(" {names[trade.stall]}→ {trade.paid} {coins[trade.paid_in]}")
  }

  text
}

// A row for each trade of the walk.
fn receipts(model: Model, outing: Outing) -> List<Text> {
  model.trades(outing).map(trade => {
    posted = rate(model, 5 * trade.stall + trade.coin)
    amounts = "{trade.count} {coins[trade.coin]} → {trade.paid} {coins[trade.paid_in]}"
    row = "{names[trade.stall]} {posted} {amounts}"
    if trade.paid == trade.owed { row } else { "{row} not {trade.owed}: the till runs dry" }
  })
}

// The board.

pub fn board(model: Model, day: ModelDay, at: Int) -> List<Text> {
  time = if at < 24 { "Round {at / 3 + 1} of 8" } else { "Closing time" }
  ["{time}, day {day.number} Worth in marks: Ant 3 Bee 4 Cod 5 Doe 6 Elk 7"]
    + slates(model)
    + queue(model, day.turns[at..], at % 3)
}

fn slates(model: Model) -> List<Text> {
  var rows: List<Text> = [
    [0, 1, 2].map(stall => "{names[stall]} · {model.worth(stall)}").join(" "),
    "takes pays has rate takes pays has rate takes pays has rate",
  ]

  for coin in 0..5 {
    cells = [0, 1, 2].map(stall => {
      line = 5 * stall + coin
      "{rate(model, line)} {model.tills[5 * stall + model.paid_in[line]]} {percent(model, line)}%"
    })

    rows.push(cells.join(" "))
  }

  rows
}

// What the next three travelers would do if everyone passed, and what that would make the viewer.
fn queue(model: Model, coming: [ModelTurn], viewer: Int) -> List<Text> {
  var rows: List<Text> = ["Travelers: the best route now, and the marks it makes {names[viewer]}"]
  if coming.is_empty() { rows.push("The road is empty.") }
  var future = model
  for at, turn in coming.first_items(3) {
    (before, traveler) = (future, turn.traveler)
    route = future.visit(traveler)
    who = "{if at == 0 { "▸ " } else { "" }}{traveler.title} needs {coins[Int(traveler.needs)]}"
    excuse = if route.is_empty() { ", but no route pays enough" } else { "" }
    gain = signed(future.worth(viewer) - before.worth(viewer))
    rows.push("{who} {journey(before, trip(traveler, route))}{excuse} {gain}")
  }

  rows
}

// Between moves.

// The panel once the turn at `at` has been played, if nobody has used an ask.
pub fn in_the_square(day: ModelDay, at: Int) -> List<Text> {
  latest = day.turns[..at + 1].last_items(3).flat_map(told => news(told))
  prompt = if at < 23 {
    "Your turn, {names[(at + 1) % 3]}. Asks left: 3."
  } else {
    "The closing bell rings."
  }

  ["In the square"] + latest + [prompt]
}

fn news(turn: ModelTurn) -> List<Text> {
  visit = if turn.route.is_empty() {
    "scoffs at the rates, and moves on"
  } else {
    "trades {journey(turn.after_move, trip(turn.traveler, turn.route))}"
  }

  ["{names[turn.mover]} {deed(turn)}", "The {turn.traveler.title} {visit}"]
}

fn deed(turn: ModelTurn) -> Text {
  if turn.move is :walk(purse, route) {
    verb = if turn.looped is none { "walks" } else { "loops" }
    gain = turn.after_move.worth(turn.mover) - turn.before.worth(turn.mover)
    return "{verb} {journey(turn.before, outing_of(purse, route))} {signed(gain)}"
  }

  after = turn.after_move
  lines =
    List.filled_by(15, line => line).filter(line => rate(after, line) != rate(turn.before, line))
  rates = lines.map(line => "{rate(after, line)} ({percent(after, line)}%)")
  if rates.is_empty() { "passes" } else { "chalks {rates.join(" and ")}" }
}

// Chalking.

pub fn chalk_plan(coming: [ModelTurn], notice: Str? = none) -> List<Text> {
  turn = coming[0]
  var future = turn.after_move
  var rows: List<Text> = [
    "Chalk your slate: arrows or a to e pick, 1 to 9 set, + (or =) and - nudge",
    "Each traveler's best route through your stall:",
  ]

  for later in coming.first_items(3) {
    before = future
    taken = future.visit(later.traveler)
    rows.push("{later.traveler.title} {bid(before, later.traveler, taken, turn.mover)}")
  }

  var status = "{future.tiles_changed(turn.before)} of 2 tiles changed."
  if notice is some(words) { status.add(" {words}") }
  rows + lookout(coming) + [status]
}

// The traveler's best route through the stall, and how that stands against the one they'd take.
fn bid(model: Model, traveler: Traveler, taken: [Int], stall: Int) -> Text {
  (count, coin) = (traveler.purse.count, Int(traveler.purse.coin))
  routes = every_route(3)
    .filter(route => route.has(stall) and model.quote(count, coin, route).1 == Int(traveler.needs))
  best = routes.min_by(route => -model.quote(count, coin, route).0) else return "has none"
  gap = model.quote(count, coin, taken).0 - model.quote(count, coin, best).0
  standing: Text = if taken == best {
    "wins"
  } else if dry_stall(model, trip(traveler, best), stall) is some(dry) {
    "{names[dry]} runs dry"
  } else if taken.is_empty() {
    "too stingy"
  } else if gap == 0 {
    "loses a tie"
  } else {
    "beaten by {gap}"
  }

  "{journey(model, trip(traveler, best))} {standing}"
}

// The last stall that pays less than it owes, from the mover's last trade on.
fn dry_stall(model: Model, outing: Outing, mover: Int) -> Int? {
  var dry: Int? = none
  for trade in model.trades(outing) {
    if trade.stall == mover { dry = none }
    if trade.paid < trade.owed { dry = trade.stall }
  }

  dry
}

// The turn as a nudge would have it, or the notice that refuses the nudge.
pub type Nudged = moved(ModelTurn) | refused(Text)

pub fn nudged(turn: ModelTurn, coin: Int, sign: Int) -> Nudged {
  (line, posted) = (5 * turn.mover + coin, turn.before)
  after_move = turn.after_move.after_nudge(line, sign, posted)
    else return :refused("This rate can go no further.")
  if after_move.tiles_changed(posted) > 2 {
    var others = copy after_move
    (others.takes[line], others.pays[line]) = (posted.takes[line], posted.pays[line])
    return if others.tiles_changed(posted) == 1 {
      :refused("That nudge needs both tiles. Type one instead.")
    } else {
      :refused("Put one back before you change another.")
    }
  }

  var after = after_move
  route = after.visit(turn.traveler)
  :moved(ModelTurn { ..turn, after_move, route, after })
}

// Planning a walk.

pub fn walk_plan(coming: [ModelTurn], outing: Outing) -> List<Text> {
  turn = coming[0]
  coin = coins[outing.coin]
  gain = turn.after_move.worth(turn.mover) - turn.before.worth(turn.mover)
  verdict: Text = match turn.looped {
    none => "Not a loop, so you'd tip 6 {coin}"
    some(_) if gain > 0 => "A profitable loop"
    some(_) => "A loop, but it doesn't pay"
  }

  summary = "Set out with {outing.count} {coin} {verdict}: {signed(gain)} in marks"
  ["Walk a purse: the arrows change its size", summary]
    + receipts(turn.before, outing)
    + [lookout(coming).join(" "), next_trades(turn, outing)]
}

fn next_trades(turn: ModelTurn, outing: Outing) -> Text {
  if outing.route.size == 4 { return "That's as far as a walk can go." }
  (_, in_hand) = turn.before.quote(outing.count, outing.coin, outing.route)
  var text = "Trade for:"
  for rival in [0, 1, 2].filter(stall => stall != turn.mover) {
    coin = turn.before.paid_in[5 * rival + in_hand]
    text.add(" {letters[coin]} {coins[coin]} at {names[rival]}'s")
  }

  text
}

// The lookout.

// What the lookout says of those who move next.
fn lookout(coming: [ModelTurn]) -> List<Text> {
  (model, mover) = (coming[0].after, coming[0].mover)
  next = coming.get(1) else return ["Lookout: No rival has a turn left."]
  var said: List<Text> = ["Lookout: {sure_warning(model, next.mover, mover)}"]
  if coming.get(2) is some(later) { said.push(guessed_warning(model, later.mover, mover)) }
  said
}

pub fn sure_warning(model: Model, rival: Int, mover: Int) -> Text {
  figures = threat(model, rival, mover) else return "{names[rival]} has no profitable loop."
  "{names[rival]}'s loop {figures}."
}

fn guessed_warning(model: Model, rival: Int, mover: Int) -> Text {
  figures = threat(model, rival, mover) else return "{names[rival]} has no profitable loop yet."
  "{names[rival]} may get {figures}."
}

// What the rival's best loop makes, and what it does to the mover's till.
fn threat(model: Model, rival: Int, mover: Int) -> Text? {
  best = try model.best_loop(rival)
  walked = model.after_walk(rival, best.outing) else panic("the model's loop is allowed")
  change = walked.worth(mover) - model.worth(mover)
  "+{best.profit}, {signed(change)} to {names[mover]}"
}

// The rows that answer a turn's asks, if the mover began it with `asks_left`.
pub fn lookout_answer(turn: ModelTurn, asks_left: Int) -> List<Text> {
  prompt = "Your turn, {names[turn.mover]}. Asks left:"
  if asks_left == 0 { return ["{prompt} 0. You have no asks left."] }
  Loop { outing, profit } = turn.before.best_loop(turn.mover)
    else return ["{prompt} {asks_left - 1}. The lookout sees no profitable loop."]

  ["Set out with {outing.count} {coins[outing.coin]} A profitable loop: +{profit} in marks"]
    + receipts(turn.before, outing)
}

// Closing.

pub fn closing_screen(day: ModelDay) -> List<Text> {
  rows = counted_tills(day) + ["The most profitable loop that anyone missed"]
  at = day.worst_turn() else return rows + ["Nobody missed a profitable loop today."]
  rows + missed_loop(day.turns[at], at / 3 + 1)
}

fn counted_tills(day: ModelDay) -> List<Text> {
  closed = day.turns[23].after
  var rows: List<Text> = ["The tills are counted", "Ant ×3 Bee ×4 Cod ×5 Doe ×6 Elk ×7 marks today"]
  for stall in [0, 1, 2].sorted_by(stall => -closed.worth(stall)) {
    counts = closed.tills[5 * stall..5 * stall + 5].map(count => "{count}").join(" ")
    worth = closed.worth(stall)
    rows.push("{names[stall]} {counts} {worth} {signed(worth - 750)}")
  }

  winners = day.winners().map(stall => names[stall])
  outcome = if winners.size == 1 { "wins the day" } else { "share the win" }
  rows + ["{winners.join(" and ")} {outcome}."]
}

fn missed_loop(turn: ModelTurn, round: Int) -> List<Text> {
  Loop { outing, profit } = turn.missed else panic("this turn missed a loop")
  (walker, coin) = (names[turn.mover], coins[outing.coin])
  var rows: List<Text> = [
    "In round {round}, {walker} could have set out with {outing.count} {coin}:",
  ]
  rows += receipts(turn.before, outing)
  rows.push("That's {profit / worths[outing.coin]} {coin} for nothing, or +{profit} in marks.")
  if turn.looped is some(made) {
    rows.push("The loop that {walker} walked instead made {signed(made)}.")
  }

  rows
}

pub fn tally_rows(day: ModelDay) -> List<Text> {
  [0, 1, 2]
    .sorted_by(stall => -day.turns[23].after.worth(stall))
    .map(stall => tally_row(day, stall))
}

fn tally_row(day: ModelDay, stall: Int) -> Text {
  var figures: List<Int> = [
    day.turns.sum(turn => turn.after.worth(stall) - turn.after_move.worth(stall)),
  ]
  for is_own in [true, false] {
    for is_loop in [true, false] {
      turns = day.turns.filter(
        turn => (turn.mover == stall) == is_own and (turn.looped is not none) == is_loop
      )
      figures.push(turns.sum(turn => turn.after_move.worth(stall) - turn.before.worth(stall)))
    }
  }

  figures.push(day.turns[23].after.worth(stall) - day.turns[0].before.worth(stall))
  "{names[stall]} {figures.map(marks => signed(marks)).join(" ")} 0"
}
