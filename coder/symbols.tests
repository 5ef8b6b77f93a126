import random

fn symbol_with_hash(hash: u32) -> u32 { hash *% 0x0e8b_2f51 }

expect symbol_with_hash(1) *% multiplier == 1

// The shift runs from hashes that differ only in their last bits to ones in different buckets.
test "it agrees with a plain list, even if every symbol is in one bucket" (seed: u32) {
  shift = each(0, 24, 27)
  alphabet = List.filled_by(32, hash => symbol_with_hash(u32(hash << shift)))
  var symbols = SymbolTable.new(15), plain: List<u32?> = List.filled(15, none)
  var rng = random.new(seed)
  for _ in 0..100 {
    leaf = u32(1 + rng.below(14))
    symbol = alphabet[rng.below(32)]
    if plain[leaf].take() is not none { symbols.remove(leaf) }
    if not plain.has(symbol) {
      symbols.insert(symbol, leaf)
      plain[leaf] = symbol
      expect symbols.symbol_at(leaf) == symbol
    }

    for other in alphabet {
      expect symbols.leaf_of(other).map(at => Int(at)) == plain.find(other)
    }
  }
}
