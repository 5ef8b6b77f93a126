// Holds the few symbols whose bucket in the symbol table was full.
//
// It's a hash table whose buckets are digital search trees. The top bits of a symbol's hash choose
// the bucket, and each further bit chooses a child. No two symbols have the same 32-bit hash, so
// even symbols that were picked to collide can't make a search longer than 32 steps.

part overflow_proofs

// Seats are numbered from 1. Room for all of them is reserved, but freed ones are used again, so
// little of that memory is ever touched.
pub type Seat = u32

const vacant: Seat = 0

// This has to be odd, or two symbols could have the same hash.
const multiplier: u32 = 0x85eb_ca6b

type BucketBits = Int where 1 <= it < 32

pub type Overflow {
  symbols: List<u32>,  // By seat. A freed seat has the next freed one here instead.
  buckets: List<Seat>,
  children: List<Seat>,  // Two for each seat.
  bucket_bits: BucketBits,
  freed: Seat = vacant,

  // For the proofs: each seat's path or else 0, each path's seat, and the freed seats.
  paths: ProofOnly<List<Int>> = proof_only([]),
  seats: ProofOnly<SpecMap<Int, Seat>> = proof_only(SpecMap<Int, Seat>()),
  free: ProofOnly<List<Seat>> = proof_only([]),
}

pub fn Overflow.new(capacity: Size) -> Overflow {
  require capacity <= 1 << 30
  claim never panics
  claim result.is_sound() and result.seat_count() == 1

  bucket_bits = u32(capacity / 16 + 1).bit_width()
  var overflow = Overflow {
    symbols: [],
    buckets: List.filled(1 << bucket_bits, vacant),
    children: [],
    bucket_bits,
  }

  overflow.symbols.reserve_exact(capacity + 1)
  overflow.children.reserve_exact(2 * (capacity + 1))
  _ = overflow.add_seat()  // This stands for vacant.
  overflow
}

fn Overflow.add_seat(edit self) -> Seat {
  @symbols.push(0)
  @children.grow_by(2, vacant)
  @paths = proof_only(@paths + [0])
  u32(@symbols.size - 1)
}

pub inline fn Overflow.seat_of(self, symbol: u32) -> Seat? {
  proved require @is_sound()
  claim never panics
  claim never allocates
  claim if result is some(seat) {
    @holding(seat) == symbol
  } else {
    every seat in 0..@seat_count() { @holding(seat) != some(symbol) }
  }

  slot = @slot_for(symbol)
  seat = @seat_in(slot)
  if seat == vacant { none } else { seat }
}

pub fn Overflow.symbol_at(self, seat: Seat) -> u32 {
  proved require @holding(seat) is not none
  claim never panics
  claim @holding(seat) == result

  @symbols[seat]
}

// Adds a symbol that has no seat.
pub fn Overflow.insert(edit self, symbol: u32) -> Seat {
  proved require @is_sound(), @seat_count() + 1 < 1 << 31
  proved require every seat in 0..@seat_count() { @holding(seat) != some(symbol) }
  claim never panics
  claim @is_sound() and @holding(result) == symbol and (old self).holding(result) is none
  claim every seat in 0..@seat_count() {
    seat == result or @holding(seat) == (old self).holding(seat)
  }

  // It only adds a seat when none is free.
  claim @seat_count() == (old self).seat_count()
    or (@seat_count() == (old self).seat_count() + 1
      and every seat in 1..@seat_count() - 1 { (old self).holding(seat) is not none })

  slot = @slot_for(symbol)
  proof slots_hold_their_paths(self, slot)
  spec path = @path_to(slot)
  if @seat_in(slot) != vacant { panic("a symbol only has one seat") }

  var seat = @freed
  if seat == vacant { seat = @add_seat() } else { @freed = @symbols[seat] }
  @seat_in(slot) = seat
  @symbols[seat] = symbol
  @paths = proof_only(@paths.with_item_at(seat, path))
  @seats = proof_only(@seats.with_entry(path, seat))
  @free = proof_only(@free[..max(@free.size - 1, 0)])
  prove @is_linked() and @has_keys() and @has_free_list()
  seat
}

pub fn Overflow.remove(edit self, seat: Seat) {
  proved require @is_sound(), @holding(seat) is not none
  claim never panics
  claim never allocates
  claim @is_sound() and @holding(seat) is none and @seat_count() == (old self).seat_count()
  claim every other in 0..@seat_count() {
    other == seat or @holding(other) == (old self).holding(other)
  }

  proof unfold @is_sound()
  slot = @slot_for(@symbols[seat])
  proof slots_hold_their_paths(self, slot)
  if @seat_in(slot) != seat { panic("only a seat that has a symbol is freed") }
  @symbols[seat] = replace(edit @freed, seat)
  @free = proof_only(@free + [seat])

  // Every descendant's hash leads through this slot, so any of them can move up into it.
  heir_slot = @childless_slot_under(slot)
  proof slots_hold_their_paths(self, heir_slot)
  spec path = @path_to(slot)
  spec heir_path = @path_to(heir_slot)
  heir = replace(edit @seat_in(heir_slot), vacant)
  @paths = proof_only(@paths.with_item_at(heir, 0))
  @seats = proof_only(@seats.without(heir_path))
  prove @is_linked()
  if heir != seat {
    prove every side in 0..2 { @children[child_index(heir, side)] == vacant }
    prove @path_of(seat) == path
      and if slot is :child(index) { index / 2 != seat and index / 2 != heir }
    @seat_in(slot) = heir
    for side in 0..2 {
      @children.swap(child_index(heir, side), child_index(seat, side))
    }

    @paths = proof_only(@paths.with_item_at(heir, path).with_item_at(seat, 0))
    @seats = proof_only(@seats.with_entry(path, heir))
    proof paths_chain(path, heir_path, key_of(@symbols[heir]))
    prove @is_linked()
  }

  prove @has_keys() and @has_free_list()
  proof unfold @is_sound()
}

type Slot = bucket(Int) | child(Int)

inline fn Overflow.seat_in(self, slot: Slot) -> edit Seat {
  match slot {
    :bucket(index) => @buckets[index]
    :child(index) => @children[index]
  }
}

// Returns the slot that has the symbol's seat, or else the vacant one where that belongs.
inline fn Overflow.slot_for(self, symbol: u32) -> Slot {
  proved require @is_linked(), @has_keys()
  claim never panics
  claim @has_slot(result) and leads_to(@path_to(result), key_of(symbol))
  claim if @seat_at(@path_to(result)) == vacant {
    every seat in 0..@symbols.size { @holding(seat) != some(symbol) }
  } else {
    @holding(@seat_at(@path_to(result))) == symbol
  }

  hash = symbol *% multiplier
  var slot = Slot.bucket(hash >> (32 - @bucket_bits)), rest = hash <<% @bucket_bits
  spec key = key_of(symbol)
  spec var bits_left = 32 - @bucket_bits
  proof {
    a_hash_starts_with_its_bucket(hash, @bucket_bits)
    cuts_lead_to_the_key(key, bits_left)
    a_search_moves_on(self, symbol, @path_to(slot))
  }

  while @seat_in(slot) != vacant and @symbols[@seat_in(slot)] != symbol {
    invariant @has_slot(slot)
      and @is_ahead(symbol, @path_to(slot))
      and leads_to(@path_to(slot), key)
    invariant 0 <= bits_left < 32 and @path_to(slot) == cut(key, bits_left)
    invariant bits_left == 0 or rest == hash <<% (32 - bits_left)
    decreases bits_left

    proof {
      slots_hold_their_paths(self, slot)
      if bits_left == 0 { keys_differ(symbol, @symbols[@seat_in(slot)]) }
      a_hash_gives_its_next_bit(hash, bits_left)
      cuts_lead_to_the_key(key, bits_left - 1)
      a_search_moves_on(self, symbol, cut(key, bits_left - 1))
    }

    slot = :child(child_index(@seat_in(slot), rest >> 31))
    rest = rest <<% 1
    spec bits_left -= 1
  }

  proof slots_hold_their_paths(self, slot)
  proof if @seat_in(slot) == vacant { a_search_ends(self, symbol, @path_to(slot)) }
  slot
}

fn Overflow.childless_slot_under(self, top: Slot) -> Slot {
  proved require @is_linked(), @has_slot(top), @seat_at(@path_to(top)) != vacant
  claim never panics
  claim @has_slot(result)
    and leads_to(@path_to(top), @path_to(result))
    and @seat_at(@path_to(result)) != vacant
  claim @seat_at(2 * @path_to(result)) == vacant and @seat_at(2 * @path_to(result) + 1) == vacant

  var slot = top
  loop {
    invariant @has_slot(slot)
      and leads_to(@path_to(top), @path_to(slot))
      and @seat_at(@path_to(slot)) != vacant
    decreases (1 << 34) - @path_to(slot)

    proof slots_hold_their_paths(self, slot)
    seat = @seat_in(slot)
    child = child_index(seat, Int(@children[child_index(seat, 0)] == vacant))
    if @children[child] == vacant { return slot }
    slot = :child(child)
  }
}

fn child_index(seat: Seat, side: Int) -> Int { 2 * Int(seat) + side }
