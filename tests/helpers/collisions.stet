// Picks symbols by their hash in a SymbolTable, so that a test can make them collide. The top bits
// of a hash choose its bucket, so small hashes all share one.

// This undoes the table's multiplier, as coder/symbols.tests checks.
const inverse_multiplier: u32 = 0x0e8b_2f51

pub fn symbol_with_hash(hash: u32) -> u32 { hash *% inverse_multiplier }
