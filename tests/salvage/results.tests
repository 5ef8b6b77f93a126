// What a salvage returns, for the blocks of stream 7 and others like it.

import onepass {
  Capacity, CapacityTooLarge, Framing, Gap, SalvageStop, Settings, decode_checked, encode_checked,
  salvage_checked,
}
import sim
import ../helpers/faults { flipped }
import ../helpers/reports { expect_salvaged, text_of }
import ../helpers/samples { blocks, blocks_in, send_checked, stream_7, stream_8 }

// Each result is a stream number, the items and the reason for stopping.
fn salvaged_in_turn(
  bytes: [u8],
  max_capacity: Capacity = 1 << 16,
) -> List<(u32?, Text, SalvageStop)> {
  var rest = bytes, results = List<(u32?, Text, SalvageStop)>()
  while not rest.is_empty() {
    salvaged = salvage_checked(rest, max_capacity)
    results.push((salvaged.stream_number, text_of(salvaged.items), salvaged.stop))
    rest = salvaged.unread
  }

  results
}

test "a whole message is salvaged whole, and the bytes after its end are handed back" {
  all = "10 11 12 13 14 15 16 17 18 19"
  expect_salvaged(blocks(each("ABCDEZ", "ABBCDAEZ")), all, :end)
  expect_salvaged(blocks("ABCDEZ") + [1, 2, 3], all, :end, unread: [1, 2, 3])
}

test "a flipped bit loses items, and the rest keep their positions" {
  (a, b, rest) = (blocks("A"), blocks("B"), blocks("CDEZ"))
  for bit in 0..8 * b.size {
    bytes = a + flipped(b, bit) + rest
    expect_salvaged(bytes, "10 11 - - 14 15 16 17 18 19", :end)
    expect decode_checked(bytes) fails Gap { position: 2, count: 2 }
  }
}

test "items are lost at the start, in the middle and at the end" {
  bytes = blocks("BCDEZ")
  for start in 0..blocks("B").size {
    expect_salvaged(bytes[start..], "- - - - 14 15 16 17 18 19", :end)
  }

  expect_salvaged(blocks("ACZ"), "10 11 - - 14 15 - - - -", :end)
  expect_salvaged(blocks("Z"), "- - - - - - - - - -", :end)
}

test "when the bytes run out, the items stop at the last that's known of" {
  half_of_e = blocks("E").first_items(blocks("E").size / 2)
  expect_salvaged(blocks("ACD") + half_of_e, "10 11 - - 14 15 16 17", :out_of_bytes)
  expect_salvaged(blocks("ABD"), "10 11 12 13", :out_of_bytes)
}

test "no bytes and no symbols both give no items" {
  expect_salvaged([], "", :out_of_bytes)
  expect_salvaged(send_checked([]), "", :end)
}

test "another stream stops a salvage, and can be salvaged next" {
  other = each(
    send_checked([5], framing: Framing { ..stream_7, stream_number: 8 }),
    send_checked([5], framing: Framing { ..stream_7, block_size: 3 }),
    send_checked([5], framing: Framing { ..stream_7, restart_interval: 5 }),
  )
  bytes = blocks("AC") + other
  expect_salvaged(bytes, "10 11 - - 14 15", :another_stream, unread: other)
  expect_salvaged(salvage_checked(bytes).unread, "5", :end)
}

test "a salvage says which stream it read, so a repeated end isn't taken for the next" {
  eighth = stream_8()
  (end, bytes) = (blocks("Z"), blocks("ABCDEZZ") + eighth)
  expect_salvaged(bytes, "10 11 12 13 14 15 16 17 18 19", :end, unread: end + eighth)
  expect_salvaged(end + eighth, "- - - - - - - - - -", :end, unread: eighth)
  expect_salvaged(eighth, "20 21 22 23 24 25 26 27 28 29", :end)
  expect salvaged_in_turn(bytes).map(result => result.0) == [7, 7, 8]

  expect_salvaged(blocks("AC") + eighth, "10 11 - - 14 15", :another_stream, unread: eighth)
  expect salvaged_in_turn(blocks("AC") + eighth).map(result => result.0) == [7, 8]
}

test "a repeated first block splits the next message over two results" {
  eighth = blocks_in(stream_8())
  expect salvaged_in_turn(blocks("ABCDEZ") + eighth[0] + blocks("A") + eighth[1..].join([])) == [
    (7, "10 11 12 13 14 15 16 17 18 19", :end),
    (8, "20 21", :another_stream),
    (7, "10 11", :another_stream),
    (8, "- - - - 24 25 26 27 28 29", :end),
  ]
}

test "a salvage that used no entry point has no number, and no number stands for that" {
  expect salvage_checked(blocks(each("", "B"))).stream_number is none

  expect salvage_checked(encode_checked([])).stream_number == some(0)
  expect_salvaged(encode_checked([]), "", :end)

  last = encode_checked([5], framing: Framing { stream_number: u32.max_value() })
  expect salvage_checked(last).stream_number == some(4_294_967_295)
  expect_salvaged(last, "5", :end)
}

test "no symbol's value stands for a lost item" {
  top = u32.max_value()
  [first, _, third, end] =
    blocks_in(send_checked([0, top, 0, 0, 0, top])) else panic("there are four")
  expect_salvaged(first + third + end, "0 4294967295 - - 0 4294967295", :end)
}

test "a salvage refuses a capacity that's too large" {
  settings = Settings { symbol_bits: 10, capacity: 65_537, halving_period: 100 }
  bytes = send_checked([1], settings)
  expect salvage_checked(bytes) fails CapacityTooLarge { settings, max_capacity: 65_536 }

  salvaged = salvage_checked(bytes, max_capacity: 65_537)
  expect salvaged.items.size == 1 and salvaged.items.get(0) == some(:symbol(1))
  expect salvaged.stop == :end
}

test "a message whose capacity is too large blocks the next, until that capacity is accepted" {
  settings = Settings { capacity: 65_537 }
  bytes = encode_checked([1, 2, 3], settings) + stream_8()
  expect salvage_checked(bytes) fails CapacityTooLarge { settings, max_capacity: 65_536 }
  expect salvaged_in_turn(bytes, max_capacity: 65_537)
    == [(0, "1 2 3", :end), (8, "20 21 22 23 24 25 26 27 28 29", :end)]
}

test "salvaging a short message needs little memory, whatever its settings and what follows it" {
  settings = Settings { capacity: 1 << 30, halving_period: 1 << 29 }
  after = List.filled(each(0, 1_000_000), u8(1))
  bytes = encode_checked([1, 2, 1], settings) + after
  allocated = sim.bytes_allocated(() => {
    expect salvage_checked(bytes) fails CapacityTooLarge { settings, max_capacity: 65_536 }
    salvaged = salvage_checked(bytes, max_capacity: 1 << 30)
    expect salvaged.items.size == 3 and salvaged.unread.size == after.size
  })

  expect allocated < 80_000
}
