// An adaptive Huffman coder for large alphabets, such as word numbers or event codes.
//
// Both ends start with the same tree and repair it after every symbol, so the stream needs no code
// table, and the sender doesn't have to see its symbols in advance. README.md has the format.

pub module

import ./coder/encoder
import ./coder/model

pub type Settings = model.Settings
pub type SymbolBits = model.SymbolBits
pub type Capacity = model.Capacity
pub type HalvingPeriod = model.HalvingPeriod

pub type Entry = model.Entry
pub type Token = model.Token

pub type Encoder = encoder.Encoder
pub type SymbolTooWide = encoder.SymbolTooWide

// Returns a whole stream. To send symbols as they come, use an Encoder.
pub fn encode(symbols: [u32], settings: Settings = Settings {}) -> List<u8> fails SymbolTooWide {
  claim fails == symbols.any(symbol => symbol >= 1 << settings.symbol_bits)

  var sender = Encoder.new(settings)
  for symbol in symbols { sender.put(symbol) }
  sender.finish()
}
