// What the screen says when a key is refused, or finds nothing.
import ./chalk_drafts { Refusal }
import ./coins { Coin }

pub type Notice = refused(Refusal) | nothing_to_post | cannot_get(Coin) | no_loop | no_asks_left

pub fn Notice.message(self) -> Text {
  match self {
    :refused(:at_the_end) => "This rate can go no further."
    :refused(:needs_both_tiles) => "That nudge needs both tiles. Type one instead."
    :refused(:too_many_changes) => "Put one back before you change another."
    :nothing_to_post => "Change a tile first."
    :cannot_get(coin) => "You can't get {coin.title} next."
    :no_loop => "The lookout sees no profitable loop."
    :no_asks_left => "You have no asks left."
  }
}
