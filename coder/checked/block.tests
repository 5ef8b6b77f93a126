const setup = Setup { settings: Settings {}, framing: Framing { stream_number: 7 } }

fn sample(is_entry_point: Bool) -> Block {
  Block { setup, is_entry_point, position: 2, count: 2, codes: [0, 1, 255] }
}

// Changes some bytes, and mends the check.
fn forged(body: [u8], at: Int, bytes: [u8]) -> List<u8> {
  var changed = copy body[..body.size - check_size]
  changed[at..at + bytes.size].copy_from(bytes)
  changed.put_le32(crc.crc32c(0, changed))
  changed
}

test "any block comes back" (block: Block, last_check: u32) {
  (body, check) = block.write(last_check)
  expect Block.read(body, Link { setup: block.setup, check: last_check }) == (block, check)
}

test "only an entry point can be read without the block before it" {
  other_stream = Setup { ..setup, framing: Framing { stream_number: 8 } }
  link: Link? = each(none, Link { setup, check: 6 }, Link { setup: other_stream, check: 5 })
  expect Block.read(sample(is_entry_point: false).write(5).0, link) is none

  (body, check) = sample(is_entry_point: true).write(5)
  expect Block.read(body, link) == (sample(is_entry_point: true), check)
}

test "a body that's cut or has a flipped bit is refused" {
  (body, _) = sample(each(true, false)).write(5)
  link = Link { setup, check: 5 }
  for at in 0..body.size {
    expect Block.read(body[..at], link) is none
    for bit in 0..8 {
      var flipped = copy body
      flipped[at] ^= u8(1) << bit
      expect Block.read(flipped, link) is none
    }
  }
}

test "a field that's out of range is refused, even if the check is right" {
  (body, _) = sample(is_entry_point: true).write(0)
  largest_position = u64(Int.max_value() - 2)
  expect Block.read(forged(body, 5, largest_position.le_bytes()), none) is not none
  expect Block.read(forged(body, 5, (largest_position + 1).le_bytes()), none) is none
  expect Block.read(forged(body, 5, u64.max_value().le_bytes()), none) is none
  expect Block.read(forged(body, 0, [3]), none) is none
  expect Block.read(forged(body, 15, [each(0, 33)]), none) is none
  expect Block.read(forged(body, each(16, 20, 26), u32(each(0, (1 << 30) + 1)).le_bytes()), none)
    is none
}
