import ../../tests/helpers/forging { contents_of, forged_body, overwritten }
import ../../tests/models/layout
import ./frames { framed }

const setup = Setup { settings: Settings {}, framing: Framing { stream_number: 7 } }

fn sample(is_entry_point: Bool) -> Block {
  Block { setup, is_entry_point, position: 2, count: 2, codes: [0, 1, 255] }
}

test "any block comes back" (block: Block, last_check: u32) {
  (body, check) = block.write(last_check)
  expect Block.read(body, Link { setup: block.setup, check: last_check }) == (block, check)
}

test "only an entry point can be read without the block before it" {
  other_stream = Setup { ..setup, framing: Framing { stream_number: 8 } }
  link: Link? = each(none, Link { setup, check: 6 }, Link { setup: other_stream, check: 5 })
  expect Block.read(sample(is_entry_point: false).write(5).0, link) is none

  (body, check) = sample(is_entry_point: true).write(5)
  expect Block.read(body, link) == (sample(is_entry_point: true), check)
}

test "a body that's cut or has a flipped bit is refused" {
  (body, _) = sample(each(true, false)).write(5)
  link = Link { setup, check: 5 }
  for at in 0..body.size {
    expect Block.read(body[..at], link) is none
    for bit in 0..8 {
      var flipped = copy body
      flipped[at] ^= u8(1) << bit
      expect Block.read(flipped, link) is none
    }
  }
}

// Reads an entry point that has another value in one field, and a check to match.
fn read_with(at: Int, field: [u8]) -> (Block, u32)? {
  contents = contents_of(framed(sample(is_entry_point: true).write(0).0))
  Block.read(forged_body(overwritten(contents, at, field)), none)
}

test "a field that's out of range is refused, even if the check is right" {
  largest_position = u64(Int.max_value() - 2)
  expect read_with(layout.position_at, largest_position.le_bytes()) is not none
  expect read_with(layout.position_at, (largest_position + 1).le_bytes()) is none
  expect read_with(layout.position_at, u64.max_value().le_bytes()) is none
  expect read_with(layout.kind_at, [layout.end_kind + 1]) is none
  expect read_with(layout.symbol_bits_at, [each(0, 33)]) is none

  setting_at = each(layout.capacity_at, layout.halving_period_at, layout.restart_interval_at)
  expect read_with(setting_at, u32(each(0, (1 << 30) + 1)).le_bytes()) is none
}
