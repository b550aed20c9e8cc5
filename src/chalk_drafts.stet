// The tiles that a person is trying out, before they end their turn.
import ./coins { Coin }
import ./moves { Changes, Side, Slot, chalked, max_changes, with_rate, with_tile }
import ./nudges { Direction, next_rate, tiles_kept }
import ./stalls { Stall, Tile }

pub data ChalkDraft { cursor: Slot = Slot { handed_in: :ant, side: :takes }, changes: Changes = [] }

// What one key can do to the draft.
pub type ChalkEdit =
  | pick_rate(Coin)
  | pick_side(Side)
  | move_by(Int)
  | place(Tile)
  | nudge(Direction)
  | restore_rate

// Why a tile or a nudge is refused. Only a nudge can be refused for the first two.
pub type Refusal = at_the_end | needs_both_tiles | too_many_changes

// The stall as the screen shows it, with these tiles over the posted ones.
pub fn ChalkDraft.shown(self, stall: Stall) -> Stall { chalked(stall, @changes) }

pub fn ChalkDraft.is_changed(self, slot: Slot) -> Bool {
  @changes.any(change => change.slot == slot)
}

pub fn ChalkDraft.apply(edit self, step: ChalkEdit, stall: Stall) {
  match step {
    :pick_rate(handed_in) => @cursor = Slot { handed_in, side: :takes }
    :pick_side(side) => @cursor.side = side
    :move_by(rows) => @move_by(rows)
    :place(tile) => @place(tile, stall)
    :nudge(direction) => @nudge(direction, stall)
    :restore_rate => @restore_rate()
  }
}

// The cursor wraps from the last row to the first, and back.
fn ChalkDraft.move_by(edit self, rows: Int) {
  @cursor.handed_in = Coin.all[(Int(@cursor.handed_in) + rows).floor_mod(Coin.all.size)]
}

fn ChalkDraft.changes_to_other_rates(self) -> Changes {
  @changes.filter(change => change.slot.handed_in != @cursor.handed_in)
}

// Puts back both tiles of the rate under the cursor.
fn ChalkDraft.restore_rate(edit self) { @changes = @changes_to_other_rates() }

// Sets the tile under the cursor, and moves to the rate's other tile, so that two digits type a
// whole rate.
fn ChalkDraft.place(edit self, tile: Tile, stall: Stall) {
  spec others = (old @changes).count(change => change.slot != old @cursor)
  claim succeeds == (others < 2 or tile == (old @cursor).tile_at(stall))

  changes = with_tile(@changes, @cursor, tile, stall)
  if changes.size > max_changes { fail Refusal.too_many_changes }

  @changes = changes
  @cursor.side = opposite(@cursor.side)
}

table opposite(side: Side) -> Side {
  :takes => :pays
  :pays  => :takes
}

// Sets both tiles of the rate under the cursor to those of the next rate, or else changes nothing.
fn ChalkDraft.nudge(edit self, direction: Direction, stall: Stall) {
  spec handed_in = old @cursor.handed_in
  spec posted = stall.rate(handed_in)
  spec wanted = next_rate((old self).shown(stall).rate(handed_in), direction, posted)
  spec elsewhere = (old @changes).count(change => change.slot.handed_in != handed_in)
  claim match wanted {
    none => fails Refusal.at_the_end
    some(rate) if elsewhere + (2 - tiles_kept(rate, posted)) <= 2 => succeeds
    some(_) if elsewhere == 1 => fails Refusal.needs_both_tiles
    some(_) => fails Refusal.too_many_changes
  }

  claim if succeeds { @shown(stall).rate(handed_in) == wanted } else { self == old self }
  claim @cursor == old @cursor

  // The reason that's given is true. Nobody is told to put a tile back while they could still type
  // one in this rate.
  claim if fails Refusal.too_many_changes { elsewhere == 2 }
  claim if fails Refusal.needs_both_tiles { wanted is some(rate) and tiles_kept(rate, posted) == 0 }

  // No rate goes the wrong way, and only the one under the cursor changes at all.
  claim every coin: Coin {
    (before, after) = ((old self).shown(stall).rate(coin), @shown(stall).rate(coin))
    after == before or coin == handed_in and direction.leads(before, after)
  }

  shown = @shown(stall).rate(@cursor.handed_in)
  next = next_rate(shown, direction, stall.rate(@cursor.handed_in)) else fail Refusal.at_the_end

  others = @changes_to_other_rates()
  changes = with_rate(others, @cursor.handed_in, next, stall)
  if changes.size > max_changes {
    fail if others.size < max_changes { Refusal.needs_both_tiles } else { Refusal.too_many_changes }
  }

  @changes = changes
}
