// What was salvaged from a checked message, by position.

import ./block { Position }

pub type Item = symbol(u32) | lost

// Lost items take no room of their own, since a few bytes can report a gap of nearly 2^63.
pub type Items { pub readonly size: Int = 0, symbols: List<u32> = [], holes: List<Hole> = [] }

// The positions from `start` up to `end` are lost, and this many symbols come before them.
type Hole { start: Position, end: Position, symbols_before: Size }

pub fn Items.lost_count(self) -> Int { @size - @symbols.size }

// Returns none if the position is negative, or isn't below `size`.
pub fn Items.get(self, position: Int) -> Item? {
  if not (0 <= position < @size) { return none }

  started = @holes.partition_point(hole => hole.start <= position)
  hole = @holes[..started].last() else return :symbol(@symbols[position])
  if position < hole.end {
    :lost
  } else {
    :symbol(@symbols[hole.symbols_before + (position - hole.end)])
  }
}

internal fn Items.new() -> Items { Items {} }

internal fn Items.add_symbol(edit self, symbol: u32) {
  @symbols.push(symbol)
  @size += 1
}

internal fn Items.add_lost(edit self, count: Position) {
  @holes.push(Hole { start: @size, end: @size + count, symbols_before: @symbols.size })
  @size += count
}
