// One fault in a block whose symbols were picked so that the damage would mislead.

import onepass { Decoder, Framing, Gap, Received, decode_checked, encode_checked }
import ../helpers/faults { flipped }
import ../helpers/reports { expect_salvaged, gap, received_from }
import ../helpers/samples { blocks_in }
import ../models/checked_receiver { body_at }

fn expect_all_lost(bytes: [u8], count: Int) {
  expect received_from(bytes, bytes.size) == gap(0, count) + [:end]
  expect decode_checked(bytes) fails Gap { position: 0, count }
  expect_salvaged(bytes, List.filled(count, "-").join(" "), :end)
}

fn expect_flips_are_noticed(sent: [u32]) {
  [block, end] = blocks_in(encode_checked(sent)) else panic("there are two")
  expect decode_checked(block + end) == sent
  for bit in 0..8 * block.size { expect_all_lost(flipped(block, bit) + end, sent.size) }
}

fn expect_runs_are_noticed(sent: [u32]) {
  [block, end] = blocks_in(encode_checked(sent)) else panic("there are two")
  expect decode_checked(block + end) == sent
  for from in 0..block.size {
    var zeroed = copy block
    for to in from + 1..=block.size {
      expect_all_lost(block[..from] + block[to..] + end, sent.size)
      zeroed[to - 1] = 0
      if zeroed != block { expect_all_lost(zeroed + end, sent.size) }
    }
  }
}

// A flipped code moves the body's zeros, and these give the moved body the same check.
test "a flipped bit doesn't give other symbols" {
  expect_flips_are_noticed(
    each([2, 3, 3, 1, 659910886, 3707756981], [5, 2, 2, 1, 3446915690, 1086521137])
  )
}

// These spell the codes and runs of an entry point with fourteen 669s.
test "zeroed or lost bytes don't let symbols pass for a block" {
  expect_runs_are_noticed([
    5, 1141376004, 134744072, 269488144, 538984864, 2281717888, 2155905284, 67047169, 67240450,
    268778384, 681256540, 538984864, 4283782485, 0,
  ])
}

test "symbols that spell a frame, all but its zeros, don't pass for one after one fault" {
  inner = blocks_in(encode_checked(each([669, 669], [])))[0]
  spelled = inner.map(byte => max(byte, 1))
  sent = symbols_that_spell(spelled)
  expect_flips_are_noticed(sent)
  expect_runs_are_noticed(sent)

  // They come as near as they can, since a second run of zeros is enough.
  var bytes = encode_checked(sent)
  start = bytes.find_bytes(spelled) else panic("the block holds it unchanged")
  bytes[start..start + 2].fill(0)
  bytes[start + inner.size - 2] = 0
  expect received_from(bytes, 1).first() == received_from(inner, 1).first()
}

test "symbols that spell a whole block don't pass for one, whichever byte is damaged" {
  inner = encode_checked([], framing: Framing { stream_number: 9 })

  // The second choice lacks only the zeros, so a frame holds it unchanged.
  sent = symbols_that_spell(each(inner, [1] + inner[2..].map(byte => max(byte, 1))))
  outer = encode_checked(sent)

  lost: List<Received> = [:gap(Gap { position: 0, count: sent.size }), :end]
  for at in 0..blocks_in(outer)[0].size {
    if at > 0 { expect received_from(outer[at..], 1000) == lost }
    for byte in [u8(0), 1, 255] {
      var damaged = copy outer
      damaged[at] = byte
      if damaged != outer { expect received_from(damaged, 1000) == lost }
    }
  }
}

// Reads the bytes as codes, with one tree after another until they don't lead to the mark.
fn symbols_that_spell(bytes: [u8]) -> List<u32> {
  for alphabet in 5..100 {
    start = onepass.encode(List.filled_by(alphabet, turn => u32(turn)))
    var receiver = Decoder.new(), symbols = List<u32>()
    receiver.push(start[..start.size - 4] + bytes + [1; 8])
    while (receiver.next() catch _ { break }) is :symbol(symbol) { symbols.push(symbol) }
    if (body_at(encode_checked(symbols)) else []).contains(bytes) { return symbols }
  }

  panic("no symbols spell those bytes")
}
