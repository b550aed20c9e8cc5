// The tiles that a person is trying out, before they end their turn.
import ./coins { Coin }
import ./moves { Change, Changes, Side, Slot, chalked, max_changes, with_rate, with_tile }
import ./nudges { Direction, next_rate, tiles_kept }
import ./stalls { Stall, Tile }

pub data ChalkDraft { cursor: Slot = Slot { handed_in: :ant, side: :takes }, changes: Changes = [] }

// The stall as the screen shows it, with these tiles over the posted ones.
pub fn ChalkDraft.shown(self, stall: Stall) -> Stall { chalked(stall, @changes) }

// The cursor wraps from the last row to the first, and back.
pub fn ChalkDraft.move_by(edit self, rows: Int) {
  @cursor.handed_in = Coin.all[(Int(@cursor.handed_in) + rows).floor_mod(Coin.all.size)]
}

pub fn ChalkDraft.is_changed(self, slot: Slot) -> Bool {
  @changes.any(change => change.slot == slot)
}

fn ChalkDraft.changes_to_other_rates(self) -> Changes {
  @changes.filter(change => change.slot.handed_in != @cursor.handed_in)
}

// Puts back both tiles of the rate under the cursor.
pub fn ChalkDraft.restore_rate(edit self) { @changes = @changes_to_other_rates() }

// Sets the tile under the cursor, and moves to the rate's other tile, so that two digits type a
// whole rate. Returns false if that would be one change too many.
pub fn ChalkDraft.place(edit self, tile: Tile, stall: Stall) -> Bool {
  spec others = (old @changes).count(change => change.slot != old @cursor)
  claim result == (others < 2 or tile == (old @cursor).tile_at(stall))

  changes = with_tile(@changes, @cursor, tile, stall)
  if changes.size > max_changes { return false }

  @changes = changes
  @cursor.side = opposite(@cursor.side)
  true
}

table opposite(side: Side) -> Side {
  :takes => :pays
  :pays  => :takes
}

pub type Nudge = moved | at_the_end | needs_both_tiles | too_many_changes

// Sets both tiles of the rate under the cursor to those of the next rate, or else changes nothing.
pub fn ChalkDraft.nudge(edit self, direction: Direction, stall: Stall) -> Nudge {
  spec line = old @cursor.handed_in
  spec wanted = next_rate((old self).shown(stall).rate(line), direction, stall.rate(line))
  spec elsewhere = (old @changes).count(change => change.slot.handed_in != line)
  claim result == match wanted {
    none => Nudge.at_the_end
    some(rate) if elsewhere + (2 - tiles_kept(rate, stall.rate(line))) > 2 => if elsewhere == 1 {
      :needs_both_tiles
    } else {
      :too_many_changes
    }
    some(_) => :moved
  }

  claim if result is :moved { @shown(stall).rate(line) == wanted } else { self == old self }
  claim @cursor == old @cursor

  // The reason that's given is true. Nobody is told to put a tile back while they could still type
  // one in this rate.
  claim if result is :too_many_changes { elsewhere == 2 }
  claim if result is :needs_both_tiles {
    wanted is some(rate) and tiles_kept(rate, stall.rate(line)) == 0
  }

  // No rate goes the wrong way, and only the one under the cursor changes at all.
  claim every coin: Coin {
    (before, after) = ((old self).shown(stall).rate(coin), @shown(stall).rate(coin))
    after == before or coin == line and direction.leads(before, after)
  }

  shown = @shown(stall).rate(@cursor.handed_in)
  next = next_rate(shown, direction, stall.rate(@cursor.handed_in)) else return :at_the_end

  others = @changes_to_other_rates()
  changes = with_rate(others, @cursor.handed_in, next, stall)
  if changes.size > max_changes {
    return if others.size < max_changes { :needs_both_tiles } else { :too_many_changes }
  }

  @changes = changes
  :moved
}
