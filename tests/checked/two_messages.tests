// One message after another, with the same number and settings.

import onepass { CheckedDecoder, WrongSize, decode_checked, encode_checked, salvage_checked }
import random
import ../helpers/faults { damage, flipped }
import ../helpers/forging { contents_of, forged_frame }
import ../helpers/reports { expect_received, expect_salvaged, gap, receive, received_from, symbols }
import ../helpers/samples { blocks, blocks_in, send_checked, ten_from }
import ../helpers/traffic { Traffic }
import ../models/checked_receiver { plain_receive }
import ../models/checked_sender { plain_crc }

test "a message that breaks off isn't finished by the next one" {
  first = blocks_in(encode_checked(List.filled(70_000, u32(1))))
  second = encode_checked(List.filled(70_000, u32(2)))
  bytes = first[..16].join([]) + first[16][..10] + second

  var receiver = CheckedDecoder.new()
  reports = receive(edit receiver, bytes)
  expect reports.size == 65_537 and reports.last() == some(:cut_short)
  expect reports.count(report => report == :symbol(1)) == 65_536 and receiver.unread() == second
  expect decode_checked(bytes) fails WrongSize.truncated

  expect_salvaged(bytes, List.filled(65_536, "1").join(" "), :another_stream, unread: second)
  expect_salvaged(salvage_checked(bytes).unread, List.filled(70_000, "2").join(" "), :end)
}

test "a flipped bit in a message's end doesn't hide the next one" {
  [block, end] = blocks_in(encode_checked([1, 2, 3])) else panic("there are two")
  (second, items) = each((encode_checked([4, 5, 6]), "4 5 6"), (encode_checked([]), ""))
  for bit in 0..8 * end.size {
    bytes = block + flipped(end, bit) + second
    expect_salvaged(bytes, "1 2 3", :another_stream, unread: second)
    expect_salvaged(salvage_checked(bytes).unread, items, :end)
  }
}

test "a first block that's repeated or late is skipped" {
  expect_received(blocks("ABBCDAEZ"), symbols(10, 19) + [:end])
  expect_received(blocks("CADEZ"), gap(0, 4) + symbols(14, 19) + [:end])
}

// The second message has some of the first one's symbols, and may differ in as little as a bit.
test "nothing from another first block on is read as part of a message" (
  traffic: Traffic,
  seed: u32,
) {
  var rng = random.new(seed), sent = traffic.symbols()
  first = blocks_in(encode_checked(sent, traffic.settings(), traffic.framing()))
  if rng.below(2) == 0 { sent.truncate(rng.below(traffic.framing().block_size)) }
  if not sent.is_empty() {
    sent[rng.below(1 + rng.below(sent.size))] ^= u32(rng.below(2))
  }

  second = encode_checked(sent, traffic.settings(), traffic.framing())
  if first.size == 1 or second.starts_with(first[0]) { return }

  var rest = first[1..].join([])
  rest.truncate(rest.size - 1 - rng.below(rest.size))
  if not rest.is_empty() { damage(edit rest, edit rng) }

  var expected = received_from(first[0] + rest, 1000), receiver = CheckedDecoder.new()
  if expected.pop() == some(:end) { return }
  expected.push(:cut_short)

  bytes = first[0] + rest + second
  expect receive(edit receiver, bytes) == expected and receiver.unread() == second
  expect received_from(bytes, 1 + rng.below(100)) == expected and plain_receive(bytes) == expected
  expect salvage_checked(bytes).unread == second
}

test "a first block with the same check and other codes isn't taken for a copy" {
  original = contents_of(blocks("A"))
  var changed = copy original

  // Adding the check's polynomial leaves the check as it was.
  polynomial = [u8(0xf1), 0x76, 0xec, 0x05, 0x01]
  for offset, byte in polynomial { changed[changed.size - polynomial.size + offset] ^= byte }
  expect plain_crc(changed) == plain_crc(original) and forged_frame(original) == blocks("A")

  bytes = blocks("A") + forged_frame(changed) + blocks("BCDEZ")
  expect_received(bytes, symbols(10, 11) + [:cut_short])
}

test "two messages mix if their first blocks are identical, or the first one's is lost" {
  same_start = send_checked([10, 11, 52, 53, 54, 55, 56, 57, 58, 59])
  expect_received(blocks("AB") + same_start, symbols(10, 13) + symbols(54, 59) + [:end])

  expect_received(
    blocks("CD") + send_checked(ten_from(20)),
    gap(0, 4) + symbols(14, 17) + symbols(28, 29) + [:end],
  )
}
