// An adaptive Huffman coder for large alphabets, such as word numbers or event codes.
//
// Both ends start with the same tree and repair it after every symbol, so the stream needs no code
// table, and the sender doesn't have to see its symbols in advance. FORMAT.md has the format, and
// CHECKED.md has that of checked streams, which survive damage and can be joined late.

pub module

import ./coder/checked/block
import ./coder/checked/items
import ./coder/checked/receiving { backlog_of }
import ./coder/checked/salvaging { is_salvage_of }
import ./coder/checked/sending { too_many_symbols }
import ./coder/decoder { decoders_follow_the_format, decoders_read_good_streams }
import ./coder/encoder
import ./coder/format { Stream, are_sendable, events_of, has_end, stream_of, symbols_of, unpacked }
import ./coder/lemmas/limits { short_streams_are_alike, spare_room_is_unseen, streams_are_long }
import ./coder/model { fitted, fitted_to_bits }
import ./coder/reader

pub type Settings = model.Settings
pub type SymbolBits = model.SymbolBits
pub type Capacity = model.Capacity
pub type HalvingPeriod = model.HalvingPeriod

pub type Entry = model.Entry
pub type Token = model.Token

// This is only for claims, which describe a stream as a list of these.
pub type Event = format.Event

pub type Encoder = encoder.Encoder
pub type SymbolTooWide = encoder.SymbolTooWide

pub type Decoder = decoder.Decoder
pub type Decoded = decoder.Decoded
pub type Damage = reader.Damage

pub type Framing = block.Framing
pub type BlockSize = block.BlockSize
pub type RestartInterval = block.RestartInterval

pub type CheckedEncoder = sending.CheckedEncoder

pub type CheckedDecoder = receiving.CheckedDecoder
pub type Received = receiving.Received
pub type Gap = receiving.Gap
pub type CapacityTooLarge = receiving.CapacityTooLarge

pub type Salvaged = salvaging.Salvaged
pub type SalvageStop = salvaging.SalvageStop
pub type Items = items.Items
pub type Item = items.Item

// The bytes are less than one whole stream, or more by this many.
pub type WrongSize = truncated | trailing_bytes(Int)

WrongSize is Shown {
  fn text(self) -> Text {
    match self {
      :truncated => "the bytes stop before the end of the stream"
      :trailing_bytes(count) => "the stream is followed by {count.with_noun("byte", "bytes")}"
    }
  }
}

// Returns a whole stream. To send symbols as they come, use an Encoder.
pub fn encode(symbols: [u32], settings: Settings = Settings {}) -> List<u8> fails SymbolTooWide {
  claim fails == symbols.any(symbol => symbol >= 1 << settings.symbol_bits)
  claim if succeeds {
    unpacked(result) == stream_of(events_of(symbols) + [:end], settings)
  }

  claim terminates
  claim never panics except ["deep recursion"]

  var sender = Encoder.new(fitted(settings, new_symbols: symbols.size, tokens: symbols.size))
  spec small = sender.settings()
  for done, symbol in symbols {
    invariant sender.events() == events_of(symbols[..done])
      and sender.sent() == []
      and sender.settings() == small

    sender.put(symbol)
  }

  proof {
    streams_are_long(events_of(symbols), small)
    spare_room_is_unseen(events_of(symbols), small, settings)
  }

  sender.finish()
}

// Returns the symbols of exactly one whole stream, of which there are at most 8 for each byte. To
// read symbols as they arrive, use a Decoder.
pub fn decode(bytes: [u8], settings: Settings = Settings {}) -> List<u32> fails Damage | WrongSize {
  // A whole stream comes back, and one that's cut short is reported as that.
  claim every sent: Stream {
    if starts(bytes, sent, settings) {
      if is_whole(bytes, sent, settings) {
        succeeds and result == symbols_of(sent.events)
      } else {
        fails WrongSize.truncated
      }
    }
  }

  // Nothing else is accepted.
  claim if succeeds {
    any sent: Stream { is_whole(bytes, sent, settings) }
  }

  claim if succeeds { result.size <= 8 * bytes.size }
  claim terminates
  claim never panics except ["deep recursion"]

  bits = 8 * bytes.size
  var receiver = Decoder.new(fitted_to_bits(settings, bits))
  var symbols = List<u32>()
  spec small = receiver.settings()
  receiver.push(bytes)
  loop {
    invariant symbols == symbols_of(receiver.events)
      and receiver.settings() == small
      and receiver.received == bytes
    invariant symbols.size <= receiver.events.size <= bits

    spec left = bits - receiver.events.size

    decreases left

    decoded = receiver.next() catch damage {
      prove every sent: Stream { not starts(bytes, sent, settings) } by {
        decoders_read_good_streams(receiver, sent.events, settings)
      }

      fail damage
    }

    proof decoders_follow_the_format(receiver)
    proof streams_are_long(receiver.events, small)
    prove every sent: Stream {
      if starts(bytes, sent, settings) {
        if decoded is :end {
          receiver.events == sent.events and receiver.unread() == []
        } else {
          decoded is :symbol(_) or unpacked(bytes) != stream_of(sent.events, settings)
        }
      }
    } by {
      decoders_read_good_streams(receiver, sent.events, settings)
    }

    match decoded {
      :symbol(symbol) => symbols.push(symbol)
      :needs_input => fail WrongSize.truncated
      :end => break
    }
  }

  if not receiver.unread().is_empty() { fail WrongSize.trailing_bytes(receiver.unread().size) }
  proof short_streams_are_alike(receiver.events, small, settings, bits)
  spec read_stream = Stream { events: receiver.events }
  prove is_whole(bytes, read_stream, settings)
  symbols
}

// Returns a whole checked stream. To send symbols as they come, use a CheckedEncoder.
pub fn encode_checked(
  symbols: [u32],
  settings: Settings = Settings {},
  framing: Framing = Framing {},
) -> List<u8> fails SymbolTooWide {
  claim fails == symbols.any(symbol => symbol >= 1 << settings.symbol_bits)
  claim terminates
  claim never panics except ["deep recursion", too_many_symbols]

  room = fitted(settings, new_symbols: symbols.size, tokens: symbols.size)
  var sender = sending.with_room(settings, framing, room)
  for symbol in symbols { sender.put(symbol) }
  sender.finish()
}

// Returns the symbols of one checked stream, if none was lost and the bytes stop at its end. To
// read symbols as they arrive, use a CheckedDecoder. To carry on after a gap, use salvage_checked.
pub fn decode_checked(bytes: [u8], max_capacity: Capacity = 1 << 16) -> List<u32>
    fails Gap | WrongSize | CapacityTooLarge {
  claim terminates
  claim never panics except ["deep recursion"]

  var receiver = receiving.with_room(max_capacity, max_bits: 8 * bytes.size), symbols = List<u32>()
  receiver.push(bytes)
  loop {
    decreases backlog_of(receiver)

    match receiver.next() {
      :symbol(symbol) => symbols.push(symbol)
      :gap(gap) => fail gap
      :needs_input | :cut_short => fail WrongSize.truncated
      :end => break
    }
  }

  if not receiver.unread().is_empty() { fail WrongSize.trailing_bytes(receiver.unread().size) }
  symbols
}

// Returns what's left of one checked stream, with an item for each position that a CheckedDecoder
// would report. The result's `unread` is a part of `bytes`, where the next stream can be salvaged.
pub fn salvage_checked(bytes: [u8], max_capacity: Capacity = 1 << 16) -> Salvaged
    fails CapacityTooLarge {
  claim if succeeds { is_salvage_of(result, bytes) }
  claim terminates
  claim never panics except ["deep recursion"]

  salvaging.salvage(bytes, max_capacity)
}

// These events make a whole stream, and the bytes are some or all of it.
spec fn starts(bytes: [u8], sent: Stream, settings: Settings) -> Bool {
  are_sendable(sent.events, settings)
    and has_end(sent.events)
    and unpacked(bytes).is_prefix_of(stream_of(sent.events, settings))
}

spec fn is_whole(bytes: [u8], sent: Stream, settings: Settings) -> Bool {
  starts(bytes, sent, settings) and unpacked(bytes) == stream_of(sent.events, settings)
}
