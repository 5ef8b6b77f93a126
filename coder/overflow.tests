import random

// The overflow has a multiplier of its own, which this undoes.
fn symbol_with_overflow_hash(hash: u32) -> u32 { hash *% 0xa5cb_9243 }

expect symbol_with_overflow_hash(1) *% multiplier == 1

// The shift runs from hashes that differ only in their last bits to ones in different buckets.
test "it agrees with a plain list, even if every symbol is in one bucket" (seed: u32) {
  shift = each(0, 24, 27)
  alphabet = List.filled_by(32, hash => symbol_with_overflow_hash(u32(hash << shift)))
  var overflow = Overflow.new(14), plain: List<u32?> = List.filled(15, none)
  var rng = random.new(seed)
  for _ in 0..100 {
    freed = u32(1 + rng.below(14))
    symbol = alphabet[rng.below(32)]
    if plain[freed].take() is not none { overflow.remove(freed) }
    if not plain.has(symbol) {
      seat = overflow.insert(symbol)
      expect replace(edit plain[seat], symbol) is none
      expect overflow.symbol_at(seat) == symbol
    }

    for other in alphabet {
      expect overflow.seat_of(other).map(at => Int(at)) == plain.find(other)
    }
  }
}
