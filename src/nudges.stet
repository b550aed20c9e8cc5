// The search for the next rate up or down that tiles can make.
import ./stalls { Rate }

pub type Direction = more_generous | stingier

// Whether `to` pays more for each coin taken than `from` does, or less, as the direction asks.
pub spec fn Direction.leads(self, from: Rate, to: Rate) -> Bool {
  match self {
    :more_generous => to.pays * from.takes > from.pays * to.takes
    :stingier => to.pays * from.takes < from.pays * to.takes
  }
}

pub spec fn tiles_kept(rate: Rate, posted: Rate) -> Int {
  (if rate.takes == posted.takes { 1 } else { 0 }) + (if rate.pays == posted.pays { 1 } else { 0 })
}

// `a` comes before `b`, or is the same rate and keeps more posted tiles, or as many and is no
// larger.
spec fn is_preferred(a: Rate, b: Rate, direction: Direction, posted: Rate) -> Bool {
  if a.pays * b.takes != b.pays * a.takes { return direction.leads(a, b) }
  (kept_by_a, kept_by_b) = (tiles_kept(a, posted), tiles_kept(b, posted))
  kept_by_a > kept_by_b or kept_by_a == kept_by_b and a.takes <= b.takes
}

// The rate that follows `shown`, or none if tiles can go no further.
pub fn next_rate(shown: Rate, direction: Direction, posted: Rate) -> Rate? {
  claim if result is some(next) {
    direction.leads(shown, next) and next.paid_in == shown.paid_in
  }

  claim every other: Rate {
    if other.paid_in == shown.paid_in and direction.leads(shown, other) {
      result is some(next) and is_preferred(next, other, direction, posted)
    }
  }

  prove every a: Rate {
    every b: Rate { is_ordered_exactly(a, b) }
  } by {
    nothing_is_rounded(a, b)
  }

  stalls.all_rates(shown.paid_in)
    .filter(rate => distance(shown, rate, direction) > 0)
    .min_by(rate => (distance(shown, rate, direction), tiles_replaced(rate, posted), rate.takes))
}

// Every tile divides this many coins, so no rate rounds what it owes for them.
const exact_purse = 2520

spec fn is_ordered_exactly(a: Rate, b: Rate) -> Bool {
  (a.owed_for(exact_purse) < b.owed_for(exact_purse)) == (a.pays * b.takes < b.pays * a.takes)
}

proof fn nothing_is_rounded(a: Rate, b: Rate) {
  claim is_ordered_exactly(a, b)

  // Neither division leaves a remainder.
  prove a.owed_for(exact_purse) * a.takes == exact_purse * a.pays by { cases a.takes }
  prove b.owed_for(exact_purse) * b.takes == exact_purse * b.pays by { cases b.takes }
}

// It's negative if `to` lies the other way.
fn distance(from: Rate, to: Rate, direction: Direction) -> Int {
  extra = to.owed_for(exact_purse) - from.owed_for(exact_purse)
  match direction {
    :more_generous => extra
    :stingier => -extra
  }
}

fn tiles_replaced(rate: Rate, posted: Rate) -> Int {
  [rate.takes != posted.takes, rate.pays != posted.pays].count(differs => differs)
}
