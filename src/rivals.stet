// The computer's changers. They see only what a player sees: the square and the queue.
import ./coins { Coin }
import ./forecasts { forecast }
import ./loops { best_loop, best_purse }
import ./moves { Move, with_rate }
import ./squares { Changer, Square, routes_up_to }
import ./stalls { all_rates }
import ./travelers { Traveler }

// A bold changer chases business and overlooks the longest walks. A wary one also asks what loops
// each move would leave open to the others.
pub table Temper | longest_walk: Size {
  bold           | 3
  wary           | 4
}

// How much each outcome counts, in tenths. The further off it is, the likelier it is to change.
const weight_of_move = 10
const weights_of_queue = [10, 5, 3]
const weight_of_loop = 7

// A search for loops is slow, so a wary changer does it for just this many of the best moves.
const shortlist_size = 20

pub fn choose_move(square: Square, queue: [Traveler], mover: Changer, temper: Temper) -> Move {
  options: List<Move> = [:pass] + walk_options(square, mover, temper) + chalk_options(square, mover)
  var ranked = options.map(move => (move, prospects(after(move, square, mover), queue, mover)))
  ranked.sort_by(((_, score)) => -score)

  match temper {
    :bold => {}
    :wary => {
      ranked.truncate(shortlist_size)
      for edit option in ranked {
        option.1 -= risk(after(option.0, square, mover), queue, mover)
      }

      ranked.sort_by(((_, score)) => -score)
    }
  }

  ranked[0].0
}

fn walk_options(square: Square, mover: Changer, temper: Temper) -> List<Move> {
  var options = List<Move>()
  for route in routes_up_to(temper.longest_walk) {
    for coin in Coin.all {
      if best_purse(square, mover, coin, route) is some(find) and find.profit > 0 {
        options.push(:walk(find.walk.purse, route))
      }
    }
  }

  options
}

// Every way to rewrite one rate. The fairest come first, so that they win a tie.
fn chalk_options(square: Square, mover: Changer) -> List<Move> {
  stall = square.stall(mover)
  var options = List<(Move, Int)>()
  for handed_in in Coin.all {
    for rate in all_rates(stall.rate(handed_in).paid_in) {
      changes = with_rate([], handed_in, rate, stall)
      if not changes.is_empty() {
        options.push((:chalk(changes), (rate.percent(handed_in) - 100).abs()))
      }
    }
  }

  options.sorted_by(((_, unfairness)) => unfairness).map(((move, _)) => move)
}

fn after(move: Move, square: Square, mover: Changer) -> Square {
  var moved = square
  move.make(edit moved, mover) catch _ { panic("a rival considers only moves that are allowed") }
  moved
}

// How far the changer is ahead of the two others, added together.
fn lead(square: Square, changer: Changer) -> Int {
  Changer.all.sum(other => square.worth(changer) - square.worth(other))
}

// The mover's lead, and what the queue would add to it if nobody touched a slate.
fn prospects(square: Square, queue: [Traveler], mover: Changer) -> Int {
  var score = weight_of_move * lead(square, mover)
  for at, visit in forecast(square, queue) {
    score += weights_of_queue[at] * (lead(visit.after, mover) - lead(visit.before, mover))
  }

  score
}

// How much of the mover's lead the others could take by walking their best loops.
fn risk(square: Square, queue: [Traveler], mover: Changer) -> Int {
  var future = square, hunter = mover, loss = 0
  _ = queue[0].visit(edit future)

  // Near closing the queue runs out, just as the others run out of turns.
  for _ in 1..queue.size {
    hunter = hunter.next()
    walk = best_loop(future, hunter)?.walk else continue
    loss += lead(future, mover) - lead(after(:walk(walk.purse, walk.route), future, hunter), mover)
  }

  weight_of_loop * loss
}
