// Sets up a market day from a seed.
import random { Rng }
import ./coins { Coin, Purse, Till }
import ./squares { Square }
import ./stalls { Rate, Stall }
import ./travelers { Traveler }

const rounds = 8
pub const opening_till = Till.new(30)

const traveler_titles = [
  "Pilgrim", "Tinker", "Sailor", "Drover", "Scholar", "Juggler", "Weaver", "Courier",
  "Miller", "Fiddler", "Hermit", "Duchess", "Shepherd", "Mapmaker", "Potter", "Falconer",
  "Midwife", "Smuggler", "Poet", "Peddler", "Knight", "Baker", "Acrobat", "Ferryman",
]

// Each stall changes the five coins in a ring of its own. These are positions in a shuffled list of
// the coins. No two rings share a step, so a pair of coins names one stall. Each ring is the one
// before it with 0, 1 and 2 rotated, so every changer has the same shapes of loop to hunt.
const rings = [[3, 0, 1, 4, 2], [3, 1, 2, 4, 0], [3, 2, 0, 4, 1]]

// There's one traveler for each turn of the day.
pub data Deal { square: Square, travelers: List<Traveler> }

pub fn deal(seed: u64) -> Deal {
  var rng = random.new(seed), shuffled = Coin.all
  rng.shuffle(edit shuffled)
  dealt = rings.map(ring => deal_stall(edit rng, ring.map(at => shuffled[at])))
  square = Square { stalls: [dealt[0], dealt[1], dealt[2]] }
  titles = rng.sample(traveler_titles, rounds * square.stalls.size)
  Deal { square, travelers: titles.map(title => deal_traveler(edit rng, title)) }
}

fn deal_stall(edit rng: Rng, ring: [Coin]) -> Stall {
  var slate = [Rate { takes: 1, pays: 1, paid_in: :ant }; 5]
  for coin in Coin.all {
    at = ring.find(coin) else panic("a ring has every coin")
    rates = opening_rates(coin, ring[(at + 1) % ring.size])
    slate[Int(coin)] = rng.choice(rates) else panic("the two coins' worths make a fair rate")
  }

  Stall { slate, till: opening_till }
}

// The rates that pay from 85% to 100% of what they take, so that the day opens with no loop.
fn opening_rates(handed_in: Coin, paid_in: Coin) -> List<Rate> {
  stalls.all_rates(paid_in).filter(rate => 85 <= rate.percent(handed_in) <= 100)
}

fn deal_traveler(edit rng: Rng, title: Str) -> Traveler {
  pair = rng.sample(Coin.all, 2)
  Traveler { title, purse: Purse(rng.between(8, 14), pair[0]), needs: pair[1] }
}
