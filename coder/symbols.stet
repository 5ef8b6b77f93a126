// Finds a symbol's leaf and a leaf's symbol, in a fixed amount of memory.
//
// It's a hash table whose buckets are digital search trees. The top bits of a symbol's hash choose
// the bucket, and each further bit chooses a child. No two symbols have the same 32-bit hash, so
// even symbols that were picked to collide can't make a search longer than 32 steps.

import ./tree { Leaf }

// Leaf 0 can't be given a symbol.
const vacant: Leaf = 0

// This has to be odd, or two symbols could have the same hash.
const multiplier: u32 = 0x9e37_79b1

pub type SymbolTable {
  symbols: List<u32>,  // By leaf.
  slots: List<Leaf>,   // Two children for each leaf, and then the buckets.
  bucket_bits: Int,
}

pub fn SymbolTable.new(max_leaves: Size) -> SymbolTable {
  require 1 <= max_leaves < 1 << 31

  bucket_bits = u32(max_leaves).bit_width()
  SymbolTable {
    symbols: List.filled(max_leaves, u32(0)),
    slots: List.filled(2 * max_leaves + (1 << bucket_bits), vacant),
    bucket_bits,
  }
}

pub inline fn SymbolTable.leaf_of(self, symbol: u32) -> Leaf? {
  leaf = @slots[@slot_for(symbol)]
  if leaf == vacant { none } else { leaf }
}

pub fn SymbolTable.symbol_at(self, leaf: Leaf) -> u32 { @symbols[leaf] }

// Gives a symbol to a leaf that has none.
pub fn SymbolTable.insert(edit self, symbol: u32, leaf: Leaf) {
  require leaf != vacant

  slot = @slot_for(symbol)
  if @slots[slot] != vacant { panic("a symbol only has one leaf") }
  @slots[slot] = leaf
  @symbols[leaf] = symbol
}

// Takes a leaf's symbol away.
pub fn SymbolTable.remove(edit self, leaf: Leaf) {
  slot = @slot_for(@symbols[leaf])
  if @slots[slot] != leaf { panic("only a leaf that has a symbol is removed") }

  // Every descendant's hash leads through this slot, so any of them can move up into it.
  heir = replace(edit @slots[@childless_slot_under(slot)], vacant)
  if heir == leaf { return }
  @slots[slot] = heir
  for side in 0..2 { @slots.swap(child_slot(heir, side), child_slot(leaf, side)) }
}

// Returns the slot that has the symbol's leaf, or else the vacant one where that belongs.
inline fn SymbolTable.slot_for(self, symbol: u32) -> Int {
  hash = symbol *% multiplier
  var slot = 2 * @symbols.size + Int(hash >> (32 - @bucket_bits)), rest = hash <<% @bucket_bits
  while @slots[slot] != vacant and @symbols[@slots[slot]] != symbol {
    slot = child_slot(@slots[slot], rest >> 31)
    rest = rest <<% 1
  }

  slot
}

fn SymbolTable.childless_slot_under(self, top: Int) -> Int {
  var slot = top
  loop {
    leaf = @slots[slot]
    child = child_slot(leaf, Int(@slots[child_slot(leaf, 0)] == vacant))
    if @slots[child] == vacant { return slot }
    slot = child
  }
}

fn child_slot(leaf: Leaf, side: Int) -> Int { 2 * Int(leaf) + side }
