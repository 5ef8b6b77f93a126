// An adaptive Huffman coder for large alphabets, such as word numbers or event codes.
//
// Both ends start with the same tree and repair it after every symbol, so the stream needs no code
// table, and the sender doesn't have to see its symbols in advance. FORMAT.md has the format.

pub module

import ./coder/decoder
import ./coder/encoder
import ./coder/model

pub type Settings = model.Settings
pub type SymbolBits = model.SymbolBits
pub type Capacity = model.Capacity
pub type HalvingPeriod = model.HalvingPeriod

pub type Entry = model.Entry
pub type Token = model.Token

pub type Encoder = encoder.Encoder
pub type SymbolTooWide = encoder.SymbolTooWide

pub type Decoder = decoder.Decoder
pub type Decoded = decoder.Decoded
pub type Damage = decoder.Damage

// The bytes are less than one whole stream, or more by this many.
pub type WrongSize = truncated | trailing_bytes(Int)

WrongSize is Shown {
  fn text(self) -> Text {
    match self {
      :truncated => "the bytes stop before the end of the stream"
      :trailing_bytes(count) => "the stream is followed by {count.with_noun("byte", "bytes")}"
    }
  }
}

// Returns a whole stream. To send symbols as they come, use an Encoder.
pub fn encode(symbols: [u32], settings: Settings = Settings {}) -> List<u8> fails SymbolTooWide {
  claim fails == symbols.any(symbol => symbol >= 1 << settings.symbol_bits)

  var sender = Encoder.new(settings)
  for symbol in symbols { sender.put(symbol) }
  sender.finish()
}

// Returns the symbols of exactly one whole stream, of which there are at most 8 for each byte. To
// read symbols as they arrive, use a Decoder.
pub fn decode(bytes: [u8], settings: Settings = Settings {}) -> List<u32> fails Damage | WrongSize {
  var receiver = Decoder.new(settings), symbols = List<u32>()
  receiver.push(bytes)
  loop {
    match receiver.next() {
      :symbol(symbol) => symbols.push(symbol)
      :needs_input => fail WrongSize.truncated
      :end => break
    }
  }

  if not receiver.unread().is_empty() { fail WrongSize.trailing_bytes(receiver.unread().size) }
  symbols
}
