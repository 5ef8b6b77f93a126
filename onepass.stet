// An adaptive Huffman coder for large alphabets, such as word numbers or event codes.
//
// Both ends start with the same tree and repair it after every symbol, so the stream needs no code
// table, and the sender doesn't have to see its symbols in advance. FORMAT.md has the format.

pub module

import ./coder/decoder
import ./coder/encoder
import ./coder/format
import ./coder/model

pub type Settings = model.Settings
pub type SymbolBits = model.SymbolBits
pub type Capacity = model.Capacity
pub type HalvingPeriod = model.HalvingPeriod

pub type Entry = model.Entry
pub type Token = model.Token

// This is only for claims, which describe a stream as a list of these.
pub type Event = format.Event

pub type Encoder = encoder.Encoder
pub type SymbolTooWide = encoder.SymbolTooWide

pub type Decoder = decoder.Decoder
pub type Decoded = decoder.Decoded
pub type Damage = decoder.Damage

// The bytes are less than one whole stream, or more by this many.
pub type WrongSize = truncated | trailing_bytes(Int)

WrongSize is Shown {
  fn text(self) -> Text {
    match self {
      :truncated => "the bytes stop before the end of the stream"
      :trailing_bytes(count) => "the stream is followed by {count.with_noun("byte", "bytes")}"
    }
  }
}

// Returns a whole stream. To send symbols as they come, use an Encoder.
pub fn encode(symbols: [u32], settings: Settings = Settings {}) -> List<u8> fails SymbolTooWide {
  claim fails == symbols.any(symbol => symbol >= 1 << settings.symbol_bits)

  var sender = Encoder.new(fitted(settings, new_symbols: symbols.size, tokens: symbols.size))
  for symbol in symbols { sender.put(symbol) }
  sender.finish()
}

// Returns the symbols of exactly one whole stream, of which there are at most 8 for each byte. To
// read symbols as they arrive, use a Decoder.
pub fn decode(bytes: [u8], settings: Settings = Settings {}) -> List<u32> fails Damage | WrongSize {
  // A code is at least a bit long.
  bits = 8 * bytes.size
  var receiver = Decoder.new(fitted(settings, bits / (1 + settings.symbol_bits), tokens: bits))
  var symbols = List<u32>()
  receiver.push(bytes)
  loop {
    match receiver.next() {
      :symbol(symbol) => symbols.push(symbol)
      :needs_input => fail WrongSize.truncated
      :end => break
    }
  }

  if not receiver.unread().is_empty() { fail WrongSize.trailing_bytes(receiver.unread().size) }
  symbols
}

// Leaves out the room that a stream with at most this many new symbols and tokens can't use, so
// that a short message doesn't pay for a large tree. The stream's bits stay the same.
fn fitted(settings: Settings, new_symbols: Int, tokens: Int) -> Settings {
  require new_symbols >= 0, tokens >= 0

  Settings {
    ..settings,
    capacity: min(settings.capacity - 1, new_symbols) + 1,
    halving_period: min(settings.halving_period - 1, tokens) + 1,
  }
}
