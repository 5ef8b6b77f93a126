// What the overflow's trees have to hold, for its claims.
//
// A slot's path is a 1, followed by the bits of a hash that lead there. So a child's path is twice
// its parent's or one more, and a symbol's key is the longest path that could lead to it.

part of overflow

// The symbol in a seat, unless it's free.
pub spec fn Overflow.holding(self, seat: Int) -> u32? {
  if 0 <= seat < @symbols.size and @path_of(seat) != 0 { @symbols[seat] } else { none }
}

pub spec fn Overflow.seat_count(self) -> Int { @symbols.size }

spec fn key_of(symbol: u32) -> Int { (1 << 32) + Int(symbol *% multiplier) }

spec fn leads_to(path: Int, longer: Int) -> Bool {
  claim if result { path <= longer }

  path == longer or (longer > max(path, 0) and leads_to(path, longer / 2))
}

spec fn Overflow.path_of(self, seat: Int) -> Int {
  if 0 <= seat < @paths.size { @paths[seat] } else { 0 }
}

spec fn Overflow.seat_at(self, path: Int) -> Int { @seats.get(path) else vacant }

spec fn Overflow.has_slot(self, slot: Slot) -> Bool {
  match slot {
    :bucket(index) => 0 <= index < @buckets.size
    :child(index) => 0 <= index < @children.size and @path_of(index / 2) != 0
  }
}

spec fn Overflow.path_to(self, slot: Slot) -> Int {
  match slot {
    :bucket(index) => @buckets.size + index
    :child(index) => 2 * @path_of(index / 2) + index % 2
  }
}

spec fn Overflow.is_linked(self) -> Bool {
  @buckets.size == 1 << @bucket_bits
    and 1 <= @paths.size == @symbols.size
    and @children.size == 2 * @symbols.size
    and @paths[vacant] == 0
    and (every index in 0..@buckets.size { @buckets[index] == @seat_at(@buckets.size + index) })
    and (every index in 0..@children.size {
      @children[index]
        == if @paths[index / 2] == 0 { vacant } else { @seat_at(2 * @paths[index / 2] + index % 2) }
    })
    and (every seat in 0..@paths.size {
      path = @paths[seat]
      path == 0
        or (@buckets.size <= path < 1 << 33
          and @seat_at(path) == seat
          and (path / 2 < @buckets.size or @seat_at(path / 2) != vacant))
    })
    and every path, seat in @seats { path != 0 and @path_of(seat) == path }
}

spec fn Overflow.has_keys(self) -> Bool {
  (every seat in 0..@symbols.size {
    @path_of(seat) == 0 or leads_to(@path_of(seat), key_of(@symbols[seat]))
  })
    and every a in 0..@symbols.size {
      every b in 0..a {
        @path_of(a) == 0 or @path_of(b) == 0 or @symbols[a] != @symbols[b]
      }
    }
}

// The freed seats are linked, from the last one back.
spec fn Overflow.has_free_list(self) -> Bool {
  @freed == (@free.last() else vacant)
    and (every seat in 1..@symbols.size { @path_of(seat) != 0 or @free.has(u32.wrap(seat)) })
    and (every later in 0..@free.size {
      every at in 0..later { @free[at] != @free[later] }
    })
    and every at in 0..@free.size {
      1 <= @free[at] < @symbols.size
        and @path_of(@free[at]) == 0
        and @symbols[@free[at]] == if at == 0 { vacant } else { @free[at - 1] }
    }
}

pub spec fn Overflow.is_sound(self) -> Bool {
  opaque

  claim if result { @seat_count() >= 1 and @holding(vacant) is none }

  @symbols.size < 1 << 31 and @is_linked() and @has_keys() and @has_free_list()
}

proof fn keys_differ(a: u32, b: u32) {
  require key_of(a) == key_of(b)
  claim a == b
}

proof fn paths_chain(a: Int, b: Int, c: Int) {
  require leads_to(b, c), a >= 0
  decreases max(c, 0)
  claim leads_to(a, b) == (a <= b and leads_to(a, c))

  if b != c { paths_chain(a, b, c / 2) }
}

// The path that's left when a key's last bits are cut off.
spec fn cut(key: Int, bits: Int) -> Int {
  if 0 <= bits <= 32 { key >> bits } else { 0 }
}

proof fn cuts_lead_to_the_key(key: Int, bits: Int) {
  require 1 << 32 <= key < 1 << 33, 0 <= bits <= 32
  decreases bits
  claim leads_to(cut(key, bits), key) and cut(key, bits) >= 1
  claim bits == 0 or cut(key, bits) == cut(key, bits - 1) / 2

  if bits > 0 {
    cuts_lead_to_the_key(key, bits - 1)
    prove cut(key, bits) == cut(key, bits - 1) / 2
    paths_chain(cut(key, bits), cut(key, bits - 1), key)
  }
}

proof fn a_hash_starts_with_its_bucket(hash: u32, bits: Int) {
  require 1 <= bits < 32
  claim ((1 << 32) + Int(hash)) >> (32 - bits) == (1 << bits) + (hash >> (32 - bits)) by bits
  claim hash >> (32 - bits) < 1 << bits by bits
}

proof fn a_hash_gives_its_next_bit(hash: u32, left: Int) {
  require 1 <= left < 32

  spec key = (1 << 32) + Int(hash)
  claim key >> (left - 1) == 2 * (key >> left) + ((hash <<% (32 - left)) >> 31) by bits
  claim left == 1 or (hash <<% (32 - left)) <<% 1 == hash <<% (33 - left) by bits
}

proof fn ancestors_are_seated(overflow: Overflow, path: Int, longer: Int) {
  require overflow.is_linked(),
    path >= overflow.buckets.size,
    leads_to(path, longer),
    overflow.seat_at(longer) != vacant
  decreases max(longer, 0)
  claim overflow.seat_at(path) != vacant

  if path != longer { ancestors_are_seated(overflow, path, longer / 2) }
}

// A search that has got as far as a path hasn't passed its symbol.
spec fn Overflow.is_ahead(self, symbol: u32, path: Int) -> Bool {
  every seat in 0..@symbols.size { @holding(seat) != some(symbol) or @path_of(seat) >= path }
}

proof fn a_search_moves_on(overflow: Overflow, symbol: u32, path: Int) {
  require overflow.is_linked(), overflow.has_keys(), leads_to(path, key_of(symbol)), path >= 2
  require path / 2 < overflow.buckets.size
    or (overflow.is_ahead(symbol, path / 2)
      and overflow.holding(overflow.seat_at(path / 2)) != some(symbol))
  claim overflow.is_ahead(symbol, path)

  prove every seat in 0..overflow.symbols.size {
    overflow.holding(seat) != some(symbol) or overflow.path_of(seat) >= path
  } by {
    paths_chain(overflow.path_of(seat), path, key_of(symbol))
  }
}

proof fn a_search_ends(overflow: Overflow, symbol: u32, path: Int) {
  require overflow.is_linked(), overflow.has_keys(), leads_to(path, key_of(symbol))
  require path >= overflow.buckets.size,
    overflow.is_ahead(symbol, path),
    overflow.seat_at(path) == vacant
  claim every seat in 0..overflow.symbols.size { overflow.holding(seat) != some(symbol) } by {
    paths_chain(path, overflow.path_of(seat), key_of(symbol))
    ancestors_are_seated(overflow, path, overflow.path_of(seat))
  }
}

proof fn slots_hold_their_paths(overflow: Overflow, slot: Slot) {
  require overflow.is_linked(), overflow.has_slot(slot)

  spec path = overflow.path_to(slot)
  spec seat = overflow.seat_at(path)
  claim path >= overflow.buckets.size and (slot is :bucket(_)) == (path / 2 < overflow.buckets.size)
  claim match slot {
    :bucket(index) => overflow.buckets[index] == seat
    :child(index) => overflow.children[index] == seat
      and overflow.seat_at(path / 2) == index / 2
      and index / 2 != vacant
  }

  claim seat == vacant or (1 <= seat < overflow.symbols.size and overflow.path_of(seat) == path)
}
