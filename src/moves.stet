// What a changer may do on a turn.
import ./coins { Coin, Purse }
import ./squares { Changer, Route, Square, same_slates }
import ./stalls { Rate, Stall, Tile }
import ./walks { Walk }

pub type Side = takes | pays

// Where a tile sits on a slate.
pub data Slot { handed_in: Coin, side: Side }

pub data Change { slot: Slot, tile: Tile }

pub const max_changes = 2
pub type Changes = List<Change> where it.size <= max_changes

pub type Move = chalk(Changes) | walk(Purse, Route) | pass

pub fn Slot.tile_at(self, stall: Stall) -> Tile {
  rate = stall.rate(@handed_in)
  match @side {
    :takes => rate.takes
    :pays => rate.pays
  }
}

pub fn chalk(edit stall: Stall, changes: Changes) {
  claim stall.till == old stall.till
  claim tiles_changed(stall, old stall) <= 2
  claim every coin: Coin { stall.rate(coin).paid_in == (old stall).rate(coin).paid_in }

  for done, change in changes {
    invariant tiles_changed(stall, old stall) <= done

    edit rate = stall.slate[Int(change.slot.handed_in)]
    match change.slot.side {
      :takes => rate.takes = change.tile
      :pays => rate.pays = change.tile
    }
  }
}

spec fn tiles_changed_in_rate(a: Rate, b: Rate) -> Int {
  (if a.takes == b.takes { 0 } else { 1 }) + (if a.pays == b.pays { 0 } else { 1 })
}

pub spec fn tiles_changed(a: Stall, b: Stall) -> Int {
  Coin.all.sum(coin => tiles_changed_in_rate(a.rate(coin), b.rate(coin)))
}

pub fn Move.make(self, edit square: Square, mover: Changer) {
  claim if fails { square == old square }
  claim every coin: Coin { square.total(coin) == (old square).total(coin) }
  claim tiles_changed(square.stall(mover), (old square).stall(mover)) <= 2
  claim every rival: Changer {
    rival == mover or square.stall(rival).slate == (old square).stall(rival).slate
  }

  // A move changes tiles or tills, and never both.
  claim same_slates(square, old square) or every changer: Changer {
    square.stall(changer).till == (old square).stall(changer).till
  }

  match self {
    :chalk(changes) => chalk(edit square.stall(mover), changes)
    :walk(purse, route) => Walk { walker: mover, purse, route }.make(edit square)
    :pass => {}
  }
}
