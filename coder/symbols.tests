import random
import ../tests/helpers/collisions { symbol_with_hash }

expect symbol_with_hash(1) *% multiplier == 1

// The shifts give symbols with one bucket and one tag, with one bucket, and with any bucket.
test "it agrees with a plain map, even if every symbol is in one bucket" (seed: u32) {
  shift = each(0, 23, 26)
  alphabet = List.filled_by(64, hash => symbol_with_hash(u32(hash << shift)))
  var symbols = SymbolTable.new(30), plain = Map<u32, Leaf>(), rng = random.new(seed)
  for _ in 0..120 {
    symbol = alphabet[rng.below(64)]
    if plain.swap_remove(symbol) is some(leaf) {
      symbols.remove(leaf)
    } else if plain.size < 30 {
      leaf = symbols.insert(symbol)
      expect first_symbol_leaf <= leaf < leaf_limit(30)
      plain[symbol] = leaf
    }

    for other in alphabet { expect symbols.leaf_of(other) == plain.get(other) }
    for other, leaf in plain { expect symbols.symbol_at(leaf) == other }
  }
}
