// Small checked streams, whose blocks a test can pick by name.

import onepass { CheckedEncoder, Framing, Settings }

pub const stream_7 = Framing { stream_number: 7, block_size: 2, restart_interval: 4 }

// Puts the symbols through a CheckedEncoder.
pub fn send_checked(
  sent: [u32],
  settings: Settings = Settings {},
  framing: Framing = stream_7,
) -> List<u8> {
  var sender = CheckedEncoder.new(settings, framing)
  for symbol in sent { sender.put(symbol) }
  sender.finish()
}

// Cuts an undamaged stream before each pair of zeros.
pub fn blocks_in(bytes: [u8]) -> List<List<u8>> {
  starts = bytes.find_all_bytes([0, 0]) + [bytes.size]
  List.filled_by(starts.size - 1, at => copy bytes[starts[at]..starts[at + 1]])
}

pub fn ten_from(first: u32) -> List<u32> { List.filled_by(10, at => first + u32(at)) }

// Stream 7 has the symbols 10 to 19 in the blocks A to E, and then the end, Z. Its entry points are
// A, C, E and Z.
pub fn blocks(names: Str) -> List<u8> {
  all = blocks_in(send_checked(ten_from(10)))
  expect all.size == 6
  names.bytes.map(name => all["ABCDEZ".find(name) else panic("no block has that name")]).join([])
}

// This is framed as stream 7 is, and has the symbols 20 to 29.
pub fn stream_8() -> List<u8> {
  send_checked(ten_from(20), framing: Framing { ..stream_7, stream_number: 8 })
}
