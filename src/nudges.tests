import ./stalls { Tile }

// A pair of tiles is written as what it takes, and then what it pays.
fn next_tiles(shown: (Tile, Tile), direction: Direction, posted: (Tile, Tile)) -> (Tile, Tile)? {
  next_rate(rate_of(shown), direction, rate_of(posted)).map(rate => (rate.takes, rate.pays))
}

fn rate_of(tiles: (Tile, Tile)) -> Rate { Rate { takes: tiles.0, pays: tiles.1, paid_in: :ant } }

test next_tiles {
  (5, 6), :more_generous, (5, 6) => (4, 5)
  (4, 5), :more_generous, (5, 6) => (7, 9)
  (4, 5), :stingier, (5, 6)      => (5, 6)
  (9, 4), :more_generous, (9, 9) => (2, 1)  // No pair keeps a tile.
  (9, 4), :more_generous, (8, 9) => (8, 4)
  (9, 4), :more_generous, (8, 3) => (6, 3)  // This and (8, 4) keep one each.
  (9, 4), :more_generous, (3, 6) => (2, 1)  // A tile that changes sides isn't kept.
  (1, 9), :more_generous, (5, 5) => none
  (9, 1), :stingier, (5, 5)      => none
}

test "nudges go from one end to the other through all 55 rates" {
  (first, direction, last) =
    each(((9, 1), Direction.more_generous, (1, 9)), ((1, 9), :stingier, (9, 1)))
  var rate = rate_of(first)
  for _ in 1..55 {
    rate = next_rate(rate, direction, rate_of(first)) else panic("it ended early")
  }

  expect rate == rate_of(last)
}

test "nudging away and back brings back the posted tiles" {
  (away, back) = each((Direction.more_generous, Direction.stingier), (:stingier, :more_generous))
  for posted in stalls.all_rates(:ant) {
    if next_rate(posted, away, posted) is some(next) {
      expect next_rate(next, back, posted) == posted
    }
  }
}
