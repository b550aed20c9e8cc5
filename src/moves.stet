// What a changer may do on a turn.
import ./coins { Coin, Purse }
import ./squares { Changer, Route, Square, same_slates }
import ./stalls { Rate, Stall, Tile }
import ./walks { Walk }

pub type Side = takes | pays

// Where a tile sits on a slate.
pub data Slot { handed_in: Coin, side: Side }

pub data Change { slot: Slot, tile: Tile }

pub const max_changes = 2
pub type Changes = List<Change> where it.size <= max_changes

pub type Move = chalk(Changes) | walk(Purse, Route) | pass

pub fn Slot.tile_at(self, stall: Stall) -> Tile {
  rate = stall.rate(@handed_in)
  match @side {
    :takes => rate.takes
    :pays => rate.pays
  }
}

// The changes with `tile` chosen for the slot. The tile that's posted there is no change. The
// result may have more changes than a move allows.
pub fn with_tile(changes: [Change], slot: Slot, tile: Tile, stall: Stall) -> List<Change> {
  claim every other: Slot {
    other.tile_after(stall, result)
      == if other == slot { tile } else { other.tile_after(stall, changes) }
  }

  var chosen = changes.filter(change => change.slot != slot)
  if tile != slot.tile_at(stall) { chosen.push(Change { slot, tile }) }
  chosen
}

// The same, for both tiles of a rate.
pub fn with_rate(changes: [Change], handed_in: Coin, rate: Rate, stall: Stall) -> List<Change> {
  with_takes = with_tile(changes, Slot { handed_in, side: :takes }, rate.takes, stall)
  with_tile(with_takes, Slot { handed_in, side: :pays }, rate.pays, stall)
}

// The tile that was last chosen for the slot, or else the one that was there.
spec fn Slot.tile_after(self, stall: Stall, changes: [Change]) -> Int {
  last = changes.last() else return @tile_at(stall)
  if last.slot == self { last.tile } else { @tile_after(stall, changes[..changes.size - 1]) }
}

// Whether `after` is just `before` with the chosen tiles posted.
spec fn posts(changes: [Change], before: Stall, after: Stall) -> Bool {
  after.till == before.till and every handed_in: Coin {
    rate = after.rate(handed_in)
    rate.takes == Slot { handed_in, side: :takes }.tile_after(before, changes)
      and rate.pays == Slot { handed_in, side: :pays }.tile_after(before, changes)
      and rate.paid_in == before.rate(handed_in).paid_in
  }
}

// The stall as it is with these tiles posted.
pub fn chalked(stall: Stall, changes: Changes) -> Stall {
  claim posts(changes, stall, result)
  claim tiles_changed(result, stall) <= 2

  var after = stall
  for done, change in changes {
    invariant posts(changes[..done], stall, after)
    invariant tiles_changed(after, stall) <= done

    edit rate = after.slate[Int(change.slot.handed_in)]
    match change.slot.side {
      :takes => rate.takes = change.tile
      :pays => rate.pays = change.tile
    }
  }

  after
}

spec fn tiles_changed_in_rate(a: Rate, b: Rate) -> Int {
  (if a.takes == b.takes { 0 } else { 1 }) + (if a.pays == b.pays { 0 } else { 1 })
}

pub spec fn tiles_changed(a: Stall, b: Stall) -> Int {
  Coin.all.sum(coin => tiles_changed_in_rate(a.rate(coin), b.rate(coin)))
}

pub spec fn Move.is_allowed(self, square: Square, mover: Changer) -> Bool {
  match self {
    :walk(purse, route) => Walk { walker: mover, purse, route }.is_allowed(square)
    :chalk(_) | :pass => true
  }
}

// Whether `after` is just `before` with this move made.
pub spec fn Move.leaves(self, before: Square, mover: Changer, after: Square) -> Bool {
  match self {
    :chalk(changes) => posts(changes, before.stall(mover), after.stall(mover))
      and every rival: Changer { rival == mover or after.stall(rival) == before.stall(rival) }
    :walk(purse, route) => Walk { walker: mover, purse, route }.leaves(before, after)
    :pass => after == before
  }
}

pub fn Move.make(self, edit square: Square, mover: Changer) {
  claim succeeds == @is_allowed(old square, mover)
  claim if fails { square == old square } else { @leaves(old square, mover, square) }

  // No coin appears or vanishes (rule 2 of NOTES.md).
  claim every coin: Coin { square.total(coin) == (old square).total(coin) }

  // At most two tiles change, and only on the mover's slate (rule 5).
  claim tiles_changed(square.stall(mover), (old square).stall(mover)) <= 2
  claim every rival: Changer {
    rival == mover or square.stall(rival).slate == (old square).stall(rival).slate
  }

  // A move changes tiles or tills, and never both (rule 5).
  claim same_slates(square, old square) or every changer: Changer {
    square.stall(changer).till == (old square).stall(changer).till
  }

  match self {
    :chalk(changes) => square.stall(mover) = chalked(square.stall(mover), changes)
    :walk(purse, route) => Walk { walker: mover, purse, route }.make(edit square)
    :pass => {}
  }
}
