// One message after another, with the same number and settings.

import ./checked { blocks, expect_received, flipped, gap, symbols }
import ./onepass {
  CheckedDecoder, Received, WrongSize, decode_checked, encode_checked, salvage_checked,
}
import ./receipts { blocks_in, receive }
import ./salvage { expect_salvaged }

test "a message that breaks off isn't finished by the next one" {
  first = blocks_in(encode_checked(List.filled(70_000, u32(1))))
  second = encode_checked(List.filled(70_000, u32(2)))
  bytes = first[..16].join([]) + first[16][..10] + second

  var receiver = CheckedDecoder.new()
  reports = receive(edit receiver, bytes)
  expect reports.size == 65_537 and reports.last() == some(:cut_short)
  expect reports.count(report => report == :symbol(1)) == 65_536 and receiver.unread() == second
  expect decode_checked(bytes) fails WrongSize.truncated

  expect_salvaged(bytes, List.filled(65_536, "1").join(" "), :another_stream, unread: second)
  expect_salvaged(salvage_checked(bytes).unread, List.filled(70_000, "2").join(" "), :end)
}

test "a flipped bit in a message's end doesn't hide the next one" {
  [block, end] = blocks_in(encode_checked([1, 2, 3])) else panic("there are two")
  (second, items) = each((encode_checked([4, 5, 6]), "4 5 6"), (encode_checked([]), ""))
  for bit in 0..8 * end.size {
    bytes = block + flipped(end, bit) + second
    expect_salvaged(bytes, "1 2 3", :another_stream, unread: second)
    expect_salvaged(salvage_checked(bytes).unread, items, :end)
  }
}

test "a first block that's repeated or late is skipped" {
  expect_received(blocks("ABBCDAEZ"), symbols(10, 19) + [:end])
  expect_received(blocks("CADEZ"), gap(0, 4) + symbols(14, 19) + [:end])
}
