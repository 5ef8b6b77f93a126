// What the symbol table has to hold, for its claims.

part of symbols

pub spec fn SymbolTable.holding(self, leaf: Int) -> u32? {
  if 0 <= leaf < @held.size { @held[leaf] } else { none }
}

pub spec fn SymbolTable.lacks(self, symbol: u32) -> Bool {
  every leaf in 0..@held.size { @held[leaf] != some(symbol) }
}

pub spec fn SymbolTable.count(self) -> Int { @held.count(symbol => symbol is not none) }

pub spec fn SymbolTable.capacity(self) -> Int { @held.size - @symbols.size - 1 }

// A leaf's symbol can be read if it's in use, or below this.
pub spec fn SymbolTable.guess_limit(self) -> Int { @symbols.size }

spec fn hash_of(symbol: u32, buckets: Int) -> (Int, u8) {
  opaque

  claim result.1 != vacant and (buckets < 1 or 0 <= result.0 < buckets)

  scaled = Int(symbol *% multiplier) * max(buckets, 0)
  (scaled >> 32, max(u8.wrap(scaled >> 24), vacant + 1))
}

// A leaf's bucket and way.
spec fn place_of(leaf: Int, buckets: Int) -> (Int, Int) {
  opaque

  claim if first_symbol_leaf <= leaf < first_symbol_leaf + ways * buckets {
    0 <= result.0 < buckets
      and 0 <= result.1 < ways
      and leaf == first_symbol_leaf + result.1 * buckets + result.0
  }

  if buckets < 1 {
    (0, 0)
  } else {
    ((leaf - first_symbol_leaf) % buckets, (leaf - first_symbol_leaf) / buckets)
  }
}

spec fn SymbolTable.is_tagged(self, leaf: Int) -> Bool {
  if not (first_symbol_leaf <= leaf < first_symbol_leaf + ways * @tags.size == @symbols.size) {
    return false
  }

  (bucket, way) = place_of(leaf, @tags.size)
  if @holding(leaf) is some(symbol) {
    @symbols[leaf] == symbol and hash_of(symbol, @tags.size) == (bucket, @tags[bucket][way])
  } else {
    @tags[bucket][way] == vacant
  }
}

pub spec fn SymbolTable.is_sound(self) -> Bool {
  opaque

  claim if result {
    @holding(0) is none and @holding(1) is none and @guess_limit() < @held.size <= 1 << 32
  }

  @overflow.is_sound()
    and @overflow.seat_count() <= @capacity() + 1
    and @capacity() <= 1 << 30
    and @held.size <= 1 << 32
    and @holding(0) is none
    and @holding(1) is none
    and (every leaf in first_symbol_leaf..@symbols.size { @is_tagged(leaf) })
    and (every leaf in @symbols.size..@held.size {
      @held[leaf] == @overflow.holding(leaf - @symbols.size)
    })
    and every a in 0..@held.size {
      every b in 0..a { @held[a] is none or @held[a] != @held[b] }
    }
}

pub proof fn symbols_have_one_leaf(table: SymbolTable, a: Int, b: Int) {
  require table.is_sound(), table.holding(a) is not none, table.holding(a) == table.holding(b)
  claim a == b
}

spec fn nothing_held(size: Int) -> [u32?] {
  claim result.size == max(size, 0) and result.count(symbol => symbol is not none) == 0
  claim every leaf in 0..result.size { result[leaf] is none }

  if size <= 0 { [] } else { nothing_held(size - 1) + [none] }
}

proof fn held_leaves_count(held: [u32?], from: Int, to: Int) {
  require 0 <= from <= to <= held.size, every leaf in from..to { held[leaf] is not none }
  claim held.count(symbol => symbol is not none) >= to - from
}
