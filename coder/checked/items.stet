// What was salvaged from a checked message, by position.

import ./block { Position }

pub type Item = symbol(u32) | lost

// Lost items take no room of their own, since a few bytes can report a gap of nearly 2^63.
pub type Items {
  pub readonly size: Int = 0,
  symbols: List<u32> = [],
  holes: List<Hole> = [],

  // For the proofs: every item, as a plain list.
  plain: ProofOnly<List<Item>> = proof_only([]),
}
  claim @size == @plain.size and @size - @symbols.size == @plain.count(item => item is :lost)
  claim every hole in @holes { hole.start <= hole.end <= @size }
  claim @symbol_index(@holes.size, @size) == @symbols.size
  claim every started in 0..=@holes.size {
    every position in 0..@size {
      not @have_started(started, position) or @finds(started, position)
    }
  }

// The positions from `start` up to `end` are lost, and this many symbols come before them.
type Hole { start: Position, end: Position, symbols_before: Size }

pub spec fn list_of(items: Items) -> [Item] { items.plain }

pub fn Items.lost_count(self) -> Int {
  claim result == list_of(self).count(item => item is :lost)
  claim never panics

  @size - @symbols.size
}

// Returns none if the position is negative, or isn't below `size`.
pub fn Items.get(self, position: Int) -> Item? {
  claim result == list_of(self).get(position)
  claim never panics

  if not (0 <= position < @size) { return none }

  started = @holes.partition_point(hole => hole.start <= position)
  prove @have_started(started, position) and @finds(started, position)
  hole = @holes[..started].last() else return :symbol(@symbols[position])
  if position < hole.end {
    :lost
  } else {
    :symbol(@symbols[hole.symbols_before + (position - hole.end)])
  }
}

internal fn Items.new() -> Items {
  claim list_of(result) == []

  Items {}
}

internal fn Items.add_symbol(edit self, symbol: u32) {
  proved require @size < Int.max_value()
  claim list_of(self) == list_of(old self) + [:symbol(symbol)]
  claim never panics

  @symbols.push(symbol)
  @size += 1
  @plain = proof_only(@plain + [:symbol(symbol)])
}

internal fn Items.add_lost(edit self, count: Position) {
  proved require @size + count <= Int.max_value()
  claim list_of(self) == list_of(old self) + all_lost(count)
  claim never panics

  @holes.push(Hole { start: @size, end: @size + count, symbols_before: @symbols.size })
  @size += count
  @plain = proof_only(@plain + all_lost(count))
}

spec fn all_lost(count: Int) -> [Item] {
  claim result.size == max(count, 0) and result.count(item => item is :lost) == result.size
  claim every item in result { item is :lost }

  if count <= 0 { [] } else { all_lost(count - 1) + [:lost] }
}

// The last hole that starts at or before the position is the last of the first `started`.
spec fn Items.have_started(self, started: Int, position: Int) -> Bool {
  0 <= started <= @holes.size
    and (started == 0 or @holes[started - 1].start <= position)
    and (started == @holes.size or position < @holes[started].start)
}

// Where a position's symbol is kept, if just that many holes come before it.
spec fn Items.symbol_index(self, started: Int, position: Int) -> Int {
  hole = @holes.get(started - 1) else return position
  hole.symbols_before + position - hole.end
}

spec fn Items.finds(self, started: Int, position: Int) -> Bool {
  index = @symbol_index(started, position)
  if @holes.get(started - 1) is some(hole) and position < hole.end {
    @plain.get(position) == some(:lost)
  } else {
    0 <= index < @symbols.size and @plain.get(position) == some(:symbol(@symbols[index]))
  }
}
