// Holds the few symbols whose bucket in the symbol table was full.
//
// It's a hash table whose buckets are digital search trees. The top bits of a symbol's hash choose
// the bucket, and each further bit chooses a child. No two symbols have the same 32-bit hash, so
// even symbols that were picked to collide can't make a search longer than 32 steps.

// Seats are numbered from 1. Room for all of them is reserved, but freed ones are used again, so
// little of that memory is ever touched.
pub type Seat = u32

const vacant: Seat = 0

// This has to be odd, or two symbols could have the same hash.
const multiplier: u32 = 0x85eb_ca6b

type BucketBits = Int where 1 <= it < 32

pub type Overflow {
  symbols: List<u32>,  // By seat. A freed seat has the next freed one here instead.
  buckets: List<Seat>,
  children: List<Seat>,  // Two for each seat.
  bucket_bits: BucketBits,
  freed: Seat = vacant,
}

pub fn Overflow.new(capacity: Size) -> Overflow {
  require capacity <= 1 << 30

  bucket_bits = u32(capacity / 16 + 1).bit_width()
  var overflow = Overflow {
    symbols: [],
    buckets: List.filled(1 << bucket_bits, vacant),
    children: [],
    bucket_bits,
  }

  overflow.symbols.reserve_exact(capacity + 1)
  overflow.children.reserve_exact(2 * (capacity + 1))
  _ = overflow.add_seat()  // This stands for vacant.
  overflow
}

fn Overflow.add_seat(edit self) -> Seat {
  @symbols.push(0)
  @children.grow_by(2, vacant)
  u32(@symbols.size - 1)
}

pub inline fn Overflow.seat_of(self, symbol: u32) -> Seat? {
  seat = @seat_in(@slot_for(symbol))
  if seat == vacant { none } else { seat }
}

pub fn Overflow.symbol_at(self, seat: Seat) -> u32 { @symbols[seat] }

// Adds a symbol that has no seat.
pub fn Overflow.insert(edit self, symbol: u32) -> Seat {
  slot = @slot_for(symbol)
  if @seat_in(slot) != vacant { panic("a symbol only has one seat") }

  var seat = @freed
  if seat == vacant { seat = @add_seat() } else { @freed = @symbols[seat] }
  @seat_in(slot) = seat
  @symbols[seat] = symbol
  seat
}

pub fn Overflow.remove(edit self, seat: Seat) {
  slot = @slot_for(@symbols[seat])
  if @seat_in(slot) != seat { panic("only a seat that has a symbol is freed") }
  @symbols[seat] = replace(edit @freed, seat)

  // Every descendant's hash leads through this slot, so any of them can move up into it.
  heir_slot = @childless_slot_under(slot)
  heir = replace(edit @seat_in(heir_slot), vacant)
  if heir == seat { return }
  @seat_in(slot) = heir
  for side in 0..2 {
    @children.swap(child_index(heir, side), child_index(seat, side))
  }
}

type Slot = bucket(Int) | child(Int)

inline fn Overflow.seat_in(self, slot: Slot) -> edit Seat {
  match slot {
    :bucket(index) => @buckets[index]
    :child(index) => @children[index]
  }
}

// Returns the slot that has the symbol's seat, or else the vacant one where that belongs.
inline fn Overflow.slot_for(self, symbol: u32) -> Slot {
  hash = symbol *% multiplier
  var slot = Slot.bucket(hash >> (32 - @bucket_bits)), rest = hash <<% @bucket_bits
  while @seat_in(slot) != vacant and @symbols[@seat_in(slot)] != symbol {
    slot = :child(child_index(@seat_in(slot), rest >> 31))
    rest = rest <<% 1
  }

  slot
}

fn Overflow.childless_slot_under(self, top: Slot) -> Slot {
  var slot = top
  loop {
    seat = @seat_in(slot)
    child = child_index(seat, Int(@children[child_index(seat, 0)] == vacant))
    if @children[child] == vacant { return slot }
    slot = :child(child)
  }
}

fn child_index(seat: Seat, side: Int) -> Int { 2 * Int(seat) + side }
