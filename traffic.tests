// Generated streams, with settings so small that symbols are dropped and counts halved all the
// time.

import random
import ./coder/model { Settings, SymbolBits }

type SmallCapacity = Int where 1 <= it <= 24
type ShortPeriod = Int where 1 <= it <= 100

pub data Traffic {
  symbol_bits: SymbolBits,
  capacity: SmallCapacity,
  halving_period: ShortPeriod,
  seed: u32,
}

pub fn Traffic.settings(self) -> Settings {
  Settings { symbol_bits: @symbol_bits, capacity: @capacity, halving_period: @halving_period }
}

// Some symbols are much commoner than others, and there may be up to three times as many as fit.
pub fn Traffic.symbols(self) -> List<u32> {
  var rng = random.new(@seed)
  alphabet = List.filled_by(1 + rng.below(3 * @capacity), _ => u32(rng.below(1 << @symbol_bits)))
  List.filled_by(rng.below(250), _ => alphabet[rng.below(1 + rng.below(alphabet.size))])
}
