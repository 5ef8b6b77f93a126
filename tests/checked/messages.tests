// Whole checked messages, through `encode_checked` and `decode_checked`.

import onepass {
  CapacityTooLarge, Framing, Gap, Settings, SymbolTooWide, WrongSize, decode_checked,
  encode_checked,
}
import sim
import ../helpers/faults { flipped }
import ../helpers/samples { blocks, send_checked, ten_from }
import ../helpers/traffic { Traffic }

test "a whole message is read, unless it has a gap, no end or bytes after the end" {
  sent = ten_from(10)
  expect decode_checked(blocks(each("ABCDEZ", "ABBCDAEZ"))) == sent
  expect decode_checked(encode_checked([])) == []

  expect decode_checked(blocks(each("", "ABCDE"))) fails WrongSize.truncated
  expect decode_checked(blocks("AB") + encode_checked([5])) fails WrongSize.truncated
  expect decode_checked(blocks("ABCDZ")) fails Gap { position: 8, count: 2 }
  expect decode_checked(blocks("ABCDEZ") + [1, 2, 3]) fails WrongSize.trailing_bytes(3)
}

test "a whole message fails with any bit flipped, or with any start or end cut off" {
  bytes = blocks("ABCDEZ")
  for bit in 0..8 * bytes.size { expect decode_checked(flipped(bytes, bit)) fails _ }
  for at in 1..bytes.size {
    expect decode_checked(bytes[..at]) fails WrongSize.truncated
    expect decode_checked(bytes[at..]) fails _
  }
}

test "a whole message has the bytes that a CheckedEncoder gives it" (traffic: Traffic, size: u8) {
  sent = traffic.symbols().first_items(size)
  bytes = encode_checked(sent, traffic.settings(), traffic.framing())
  expect bytes == send_checked(sent, traffic.settings(), traffic.framing())
  expect decode_checked(bytes) == sent
}

test "a short checked message needs little memory, whatever the settings allow" {
  settings = Settings { capacity: 1 << 30, halving_period: 1 << 29 }
  framing = Framing { block_size: 1 << 16, restart_interval: 1 << 30 }
  allocated = sim.bytes_allocated(() => {
    bytes = encode_checked([1, 2, 1], settings, framing)
    expect decode_checked(bytes) fails CapacityTooLarge { settings, max_capacity: 65_536 }
    expect decode_checked(bytes, max_capacity: 1 << 30) == [1, 2, 1]
  })

  expect allocated < 80_000
}

test "each failure of a checked stream says what's wrong" {
  expect encode_checked([16], Settings { symbol_bits: 4 }) fails SymbolTooWide { symbol: 16, .. }
  expect "{Gap { position: 2, count: 1 }}" == "the stream lacks 1 symbol from position 2"

  too_large = CapacityTooLarge { settings: Settings { capacity: 9 }, max_capacity: 8 }
  expect "{too_large}" == "the stream's capacity is 9, and max_capacity is 8"
}

test "a whole message fails on its gap before its end, and skips the noise before its start" {
  expect decode_checked(blocks("AC")) fails Gap { position: 2, count: 2 }
  expect decode_checked(blocks("ACDEZ") + [1, 2, 3]) fails Gap { position: 2, count: 2 }
  expect decode_checked([1, 2, 3] + blocks("ABCDEZ")) == ten_from(10)
}
