// What a CheckedDecoder reports, for the blocks of stream 7 and others like it.

import onepass { CapacityTooLarge, CheckedDecoder, Framing, Settings, encode_checked }
import random
import sim
import ../helpers/faults { flipped }
import ../helpers/forging { contents_of, forged_frame }
import ../helpers/reports { expect_received, gap, receive, symbols }
import ../helpers/samples { blocks, blocks_in, send_checked, stream_7 }

test "a whole stream gives its symbols and the end" {
  expect_received(blocks("ABCDEZ"), symbols(10, 19) + [:end])
  expect_received(blocks("ABCDE"), symbols(10, 19) + [:needs_input])
}

test "a block's symbols come with its last byte" {
  var receiver = CheckedDecoder.new()
  for index, name in ["A", "B", "C"] {
    bytes = blocks(name)
    for byte in bytes[..bytes.size - 1] { expect receive(edit receiver, [byte]) == [:needs_input] }
    expect receive(edit receiver, bytes.last_items(1))
      == symbols(u32(10 + 2 * index), u32(11 + 2 * index)) + [:needs_input]
  }
}

test "a damaged block costs the symbols up to the next entry point" {
  (a, b, rest) = (blocks("A"), blocks("B"), blocks("CDEZ"))
  without_b = symbols(10, 11) + gap(2, 2) + symbols(14, 19) + [:end]
  for bit in 0..8 * b.size { expect_received(a + flipped(b, bit) + rest, without_b) }
  for size in 0..b.size { expect_received(a + b[..size] + rest, without_b) }
}

test "a damaged first block or a late join is a gap from 0" {
  (a, b, rest) = (blocks("A"), blocks("B"), blocks("CDEZ"))
  from_c = gap(0, 4) + symbols(14, 19) + [:end]
  for bit in 0..8 * a.size { expect_received(flipped(a, bit) + b + rest, from_c) }
  for start in 1..a.size + b.size { expect_received((a + b)[start..] + rest, from_c) }
}

test "lost blocks make one gap" {
  expect_received(blocks("ADEZ"), symbols(10, 11) + gap(2, 6) + symbols(18, 19) + [:end])
  expect_received(blocks("ABCDZ"), symbols(10, 17) + gap(8, 2) + [:end])
  expect_received(blocks("Z"), gap(0, 10) + [:end])
}

test "noise, repeats and late blocks are skipped" {
  set_time_limit(120s)
  var rng = random.new(1)
  noise = List.filled_by(1_000_000, _ => u8(rng.below(256)))
  expect_received(blocks("ABB") + noise + blocks("CDAEZ"), symbols(10, 19) + [:end])
  expect_received(blocks("ACBDEZ"), symbols(10, 11) + gap(2, 2) + symbols(14, 19) + [:end])
}

test "another stream cuts this one short, and is handed back" {
  other = each(
    send_checked([5], framing: Framing { ..stream_7, stream_number: 8 }),
    send_checked([5], framing: Framing { ..stream_7, block_size: 3 }),
    send_checked([5], framing: Framing { ..stream_7, restart_interval: 5 }),
    send_checked([5], Settings { symbol_bits: 31 }),
    send_checked([5], Settings { capacity: 9 }),
    send_checked([5], Settings { halving_period: 9 }),
  )
  bytes = blocks("AB") + blocks("C")[..blocks("C").size / 2] + other
  expect_received(bytes, symbols(10, 13) + [:cut_short])

  var receiver = CheckedDecoder.new()
  for piece in bytes.chunks(each(1, 1000)) { _ = receive(edit receiver, piece) }
  expect receiver.unread() == other
  expect_received(receiver.unread(), [:symbol(5), :end])
  expect receive(edit receiver, blocks("CDEZ")) == [:cut_short]
}

test "a stream that's too large to read still cuts this one short" {
  other = send_checked([], Settings { capacity: 65_537 })
  expect_received(blocks("A") + other, symbols(10, 11) + [:cut_short])
}

test "another stream's block doesn't follow one of this stream's, even with the same number" {
  other = blocks_in(send_checked([1, 2, 3, 4], framing: Framing {
    ..stream_7,
    stream_number: each(7, 8),
  }))

  expect_received(blocks("A") + other[1] + blocks("BCDEZ"), symbols(10, 19) + [:end])
}

test "the bytes after the end are handed back, and the end is repeated" {
  var receiver = CheckedDecoder.new()
  for piece in (blocks("ABCDEZ") + [1, 2, 3]).chunks(each(1, 1000)) {
    _ = receive(edit receiver, piece)
  }

  expect receiver.unread() == [1, 2, 3]
  expect receive(edit receiver, blocks("ABCDEZ")) == [:end]
}

test "a capacity that's too large is refused before the room is reserved" {
  settings = Settings { symbol_bits: 10, capacity: 65_537, halving_period: 100 }
  bytes = send_checked([1, 2, 3], settings)
  var receiver = CheckedDecoder.new()
  receiver.push(bytes)
  allocated = sim.bytes_allocated(() => {
    for _ in 0..2 {
      expect receiver.next() fails CapacityTooLarge { settings, max_capacity: 65_536 }
    }
  })

  expect allocated < 1000 and receiver.unread() == bytes

  var larger = CheckedDecoder.new(max_capacity: 65_537)
  expect receive(edit larger, bytes) == symbols(1, 3) + [:end]
}

test "a capacity that's too large is refused at an end too, before any gap" {
  settings = Settings { capacity: 65_537 }
  [_, end] = blocks_in(encode_checked([1, 2, 3], settings)) else panic("there are two")
  var receiver = CheckedDecoder.new()
  receiver.push([1, 2, 3] + end + [4, 5])
  expect receiver.next() fails CapacityTooLarge { settings, max_capacity: 65_536 }
  expect receiver.unread() == end + [4, 5] and receiver.unread().size == 48
}

// Each zero after the codes adds one byte to the frame.
fn first_block_of_size(size: Int) -> List<u8> {
  frame = forged_frame(contents_of(blocks("A")) + List.filled(size - blocks("A").size, u8(0)))
  expect frame.size == size
  frame
}

test "a frame of 1 MiB is read, and a longer one is skipped" {
  set_time_limit(120s)
  from_c = symbols(14, 19) + [:end]
  longest = first_block_of_size(1 << 20) + blocks("CDEZ")
  expect_received(longest, symbols(10, 11) + gap(2, 2) + from_c)
  expect_received(first_block_of_size((1 << 20) + 1) + blocks("CDEZ"), gap(0, 4) + from_c)
}
