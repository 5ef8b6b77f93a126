// Whole plain streams, and the ways in which one can fail.

import onepass { Damage, Decoder, Encoder, Settings, SymbolTooWide, WrongSize, decode, encode }
import sim
import ../helpers/traffic { Traffic }

// These were worked out by hand. The escape starts as 0, and the mark as 1.
test "the format's bytes" {
  expect encode([]) == [0b1_1_000000]

  // The new symbol splits the mark's node, so the mark becomes 10 and the symbol 11.
  expect encode([9], Settings { symbol_bits: 4 }) == [0b0_1001_10_1]
}

test "a symbol that's too wide is refused, and the stream goes on without it" {
  settings = Settings { symbol_bits: 4 }
  var sender = Encoder.new(settings)
  sender.put(15)
  expect sender.put(16) fails SymbolTooWide { symbol: 16, symbol_bits: 4 }
  sender.put(0)
  expect sender.finish() == encode([15, 0], settings)
}

test "a run of one symbol costs a bit each" {
  expect 1000 < encode(List.filled(8000, u32(7))).size <= 1006
}

test "the narrowest and widest symbols come back" {
  settings = Settings { symbol_bits: each(1..=32), capacity: each(1, 4), halving_period: 3 }
  top = u32((1 << settings.symbol_bits) - 1)
  symbols = [top, 0, 0, top, top / 2, top]
  expect decode(encode(symbols, settings), settings) == symbols
}

test "any stream comes back" (traffic: Traffic) {
  symbols = traffic.symbols()
  expect decode(encode(symbols, traffic.settings()), traffic.settings()) == symbols
}

test "a symbol that was dropped can be sent again" {
  settings = Settings { capacity: 2 }
  var sender = Encoder.new(settings)
  for symbol in [u32(7), 7, 7, 8, 9] { sender.put(symbol) }
  expect not sender.codebook().any(entry => entry.token == :symbol(8))
  sender.put(8)
  expect decode(sender.finish(), settings) == [7, 7, 7, 8, 9, 8]
}

test "a stream that's cut anywhere is reported as cut" (traffic: Traffic) {
  bytes = encode(traffic.symbols().first_items(40), traffic.settings())
  for size in 0..bytes.size {
    expect decode(bytes[..size], traffic.settings()) fails WrongSize.truncated
  }
}

test "what follows a stream is left for the caller" {
  bytes = concat([encode([5]), "next"])
  expect decode(bytes) fails WrongSize.trailing_bytes(4)

  var receiver = Decoder.new()
  receiver.push(bytes)
  expect receiver.next() == :symbol(5)
  expect receiver.next() == :end and receiver.next() == :end
  expect receiver.unread() == "next".bytes
}

test "damage is reported with its position, again at each call" {
  expect decode([0b1_1_000001]) fails Damage.bad_padding(0)

  // This escapes 9 twice. The first byte has been dropped by the time of the failure.
  var receiver = Decoder.new(Settings { symbol_bits: 7 })
  receiver.push([0b0_0001001])
  expect receiver.next() == :symbol(9) and receiver.next() == :needs_input
  receiver.push([0b0_0001001])
  for _ in 0..2 { expect receiver.next() fails :known_symbol_escaped(8) }
}

test "each failure says what's wrong" {
  too_wide = SymbolTooWide { symbol: 16, symbol_bits: 4 }
  expect "{too_wide}" == "symbol 16 doesn't fit in symbol_bits, which is 4"
  expect "{WrongSize.truncated}" == "the bytes stop before the end of the stream"
  expect "{WrongSize.trailing_bytes(1)}" == "the stream is followed by 1 byte"

  causes = "so the stream is damaged or was written with other settings"
  expect "{Damage.bad_padding(3)}" == "the mark at bit 3 isn't padded with zeros, {causes}"
  expect "{Damage.known_symbol_escaped(8)}"
    == "the escape at bit 8 has a symbol that isn't new, {causes}"
}

test "a whole message has the bytes that an Encoder gives it" (traffic: Traffic, size: u8) {
  symbols = traffic.symbols().first_items(size % 40)
  var sender = Encoder.new(traffic.settings())
  for symbol in symbols { sender.put(symbol) }
  bytes = sender.finish()
  expect encode(symbols, traffic.settings()) == bytes
  expect decode(bytes, traffic.settings()) == symbols
}

test "a short message needs little memory, whatever the settings allow" {
  settings = Settings { capacity: 1 << 30, halving_period: 1 << 29 }
  allocated = sim.bytes_allocated(() => {
    expect decode(encode([1, 2, 1], settings), settings) == [1, 2, 1]
  })

  expect allocated < 40_000
}
