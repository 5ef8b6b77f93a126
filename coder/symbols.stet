// Gives each symbol a leaf, and finds either from the other, in a fixed amount of memory.
//
// It's a hash table, and a leaf's number is its symbol's place in it. A bucket has 16 ways, whose
// one-byte tags are searched all at once. The leaves are numbered way by way, and a symbol takes
// the first free way, so the symbols that came first, which tend to be the common ones, share cache
// lines.

part symbols_proofs

import masks
import ./overflow { Overflow }
import ./tree { Leaf }

// The leaves before this one are never given to a symbol.
pub const first_symbol_leaf: Leaf = 2

const ways = 16
const symbols_per_bucket = 10
const vacant: u8 = 0
const multiplier: u32 = 0x9e37_79b1

pub type SymbolTable {
  tags: List<[u8; ways]>,  // By bucket.
  symbols: List<u32>,      // By leaf. The overflow's leaves come after these.
  overflow: Overflow,
  pub readonly held: ProofOnly<List<u32?>>,  // For the proofs: each leaf's symbol.
} where 1 <= tags.size < 1 << 27 and symbols.size == first_symbol_leaf + ways * tags.size

pub fn SymbolTable.new(capacity: Size) -> SymbolTable {
  require 1 <= capacity <= 1 << 30
  claim never panics
  claim result.is_sound()
    and result.capacity() == capacity
    and result.held.size == leaf_limit(capacity)
  claim result.count() == 0 and every leaf in 0..result.held.size { result.held[leaf] is none }

  SymbolTable {
    tags: List.filled(bucket_count(capacity), [vacant; ways]),
    symbols: List.filled(first_symbol_leaf + ways * bucket_count(capacity), u32(0)),
    overflow: Overflow.new(capacity),
    held: proof_only(nothing_held(leaf_limit(capacity))),
  }
}

// In a table of this capacity, every leaf's number is below this.
pub fn leaf_limit(capacity: Size) -> Size {
  first_symbol_leaf + ways * bucket_count(capacity) + capacity + 1
}

fn bucket_count(capacity: Size) -> Size { capacity.ceil_div(symbols_per_bucket) }

pub inline fn SymbolTable.leaf_of(self, symbol: u32) -> Leaf? {
  proved require @is_sound()
  claim never panics
  claim never allocates
  claim if result is some(leaf) { @holding(leaf) == symbol } else { @lacks(symbol) }

  (bucket, tag) = @hash(symbol)
  var matches = @ways_with(bucket, tag)
  while matches != 0 {
    invariant every way in 0..ways { not has_bit(matches, way) or @tags[bucket][way] == tag }
    invariant every leaf in first_symbol_leaf..@symbols.size {
      @held[leaf] != some(symbol) or has_bit(matches, place_of(leaf, @tags.size).1)
    }

    decreases matches

    leaf = @leaf_at(bucket, matches.trailing_zeros())
    prove @is_tagged(leaf)
    if @symbols[leaf] == symbol { return leaf }
    matches &= matches - 1
  }

  @first_overflow_leaf() + (try @overflow.seat_of(symbol))
}

// Starts to fetch what `guess` reads.
pub inline fn SymbolTable.prefetch(self, symbol: u32) { @tags.prefetch(@hash(symbol).0) }

// Returns the first leaf with the symbol's tag, which is nearly always the symbol's if it has one,
// or else leaf 0. It takes no branches, and starts to fetch that leaf's symbol.
pub inline fn SymbolTable.guess(self, symbol: u32) -> Leaf {
  claim never panics
  claim result < @guess_limit()

  (bucket, tag) = @hash(symbol)
  matches = @ways_with(bucket, tag)
  leaf = @leaf_at(bucket, matches.trailing_zeros()) * u32(matches != 0)
  @symbols.prefetch(leaf)
  leaf
}

pub inline fn SymbolTable.symbol_at(self, leaf: Leaf) -> u32 {
  proved require @is_sound(), leaf < @guess_limit() or @holding(leaf) is not none
  claim never panics
  claim @holding(leaf) is none or @holding(leaf) == result

  if leaf < @symbols.size {
    @symbols[leaf]
  } else {
    @overflow.symbol_at(leaf - @first_overflow_leaf())
  }
}

// Gives a leaf to a symbol that has none.
pub inline fn SymbolTable.insert(edit self, symbol: u32) -> Leaf {
  proved require @is_sound(), @lacks(symbol), @count() < @capacity()
  claim never panics
  claim first_symbol_leaf <= result < (old @held).size and (old self).holding(result) is none
  claim @held == (old @held).with_item_at(result, symbol) and @count() == (old self).count() + 1

  // This includes that the overflow stays within the room that it reserved.
  claim @is_sound()

  (bucket, tag) = @hash(symbol)
  free = @ways_with(bucket, vacant)
  if free == 0 {
    spec first = @symbols.size
    leaf = @first_overflow_leaf() + @overflow.insert(symbol)
    proof if @overflow.seat_count() > (old @overflow).seat_count() {
      held_leaves_count(@held, first + 1, first + (old @overflow).seat_count())
    }

    @held = proof_only(@held.with_item_at(leaf, symbol))

    return leaf
  }

  way = free.trailing_zeros()
  leaf = @leaf_at(bucket, way)
  @tags[bucket][way] = tag
  @symbols[leaf] = symbol
  @held = proof_only(@held.with_item_at(leaf, symbol))

  leaf
}

// Takes a leaf's symbol away.
pub inline fn SymbolTable.remove(edit self, leaf: Leaf) {
  proved require @is_sound(), @holding(leaf) is not none
  claim never panics
  claim never allocates
  claim @is_sound()
    and @held == (old @held).with_item_at(leaf, none)
    and @count() == (old self).count() - 1

  if leaf >= @symbols.size {
    @overflow.remove(leaf - @first_overflow_leaf())
  } else {
    place = leaf - first_symbol_leaf
    buckets = u32(@tags.size)

    @tags[place % buckets][place / buckets] = vacant
  }

  @held = proof_only(@held.with_item_at(leaf, none))
}

// Returns the symbol's bucket and tag.
inline fn SymbolTable.hash(self, symbol: u32) -> (Int, u8) {
  claim never panics
  claim result == hash_of(symbol, @tags.size)

  scaled = u64(symbol *% multiplier) * u64(@tags.size)
  (Int(scaled >> 32), max(u8.wrap(scaled >> 24), vacant + 1))
}

inline fn SymbolTable.ways_with(self, bucket: Int, tag: u8) -> u16 {
  proved require 0 <= bucket < @tags.size
  claim never panics
  claim every way in 0..ways { has_bit(result, way) == (@tags[bucket][way] == tag) }

  tags = @tags[bucket]
  masks.bitmask_x16(way => tags[way] == tag)
}

inline fn SymbolTable.leaf_at(self, bucket: Int, way: Int) -> Leaf {
  u32(first_symbol_leaf + way * @tags.size + bucket)
}

fn SymbolTable.first_overflow_leaf(self) -> Leaf { u32(@symbols.size) }
