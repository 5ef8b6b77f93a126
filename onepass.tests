// These were worked out by hand. The escape starts as 0, and the mark as 1.
test "the format's bytes" {
  expect encode([]) == [0b1_1_000000]

  // The new symbol splits the mark's node, so the mark becomes 10 and the symbol 11.
  expect encode([9], Settings { symbol_bits: 4 }) == [0b0_1001_10_1]
}

test "a symbol that's too wide is refused, and the stream goes on without it" {
  settings = Settings { symbol_bits: 4 }
  var sender = Encoder.new(settings)
  sender.put(15)
  expect sender.put(16) fails SymbolTooWide { symbol: 16, symbol_bits: 4 }
  sender.put(0)
  expect sender.finish() == encode([15, 0], settings)
}

test "a run of one symbol costs a bit each" {
  expect 1000 < encode(List.filled(8000, u32(7))).size <= 1006
}
