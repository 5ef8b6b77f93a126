// What a salvage costs mustn't depend on the bytes after the point where it stops.

import onepass { Framing, Settings, encode_checked, salvage_checked }
import random
import sim
import ../helpers/faults { damage }
import ../helpers/samples { blocks_in }
import ../helpers/traffic { Traffic }

// At these settings the tables are as large as the bytes could need, so any extra shows.
const roomy = Settings { capacity: 1 << 29, halving_period: 1 << 29 }

fn allocated_for(bytes: [u8]) -> Int {
  sim.bytes_allocated(() => {
    _ = salvage_checked(bytes, max_capacity: roomy.capacity) catch _ {}
  })
}

test "the bytes after any stop cost next to nothing" (traffic: Traffic, seed: u32) {
  var rng = random.new(seed)
  (sent, framing) = (traffic.symbols() + [1], traffic.framing())
  blocks = blocks_in(encode_checked(sent, roomy, framing))

  var rest = blocks[1..].join([])
  if rng.below(2) == 0 { rest.truncate(1 + rng.below(rest.size)) }
  damage(edit rest, edit rng)
  bytes = match rng.below(5) {
    0 => blocks[0] + rest + blocks[blocks.size - 1]
    1 => blocks[0] + rest + blocks_in(encode_checked([sent[0] ^ 1] + sent, roomy, framing))[0]
    2 => blocks[0] + rest + blocks_in(encode_checked([1], Settings {}, framing))[0]
    3 => rest + blocks[blocks.size - 1]
    else => blocks_in(encode_checked(sent, Settings { capacity: 1 << 30 }, framing))[0]
  }

  // These are noise, or more of the message without its end.
  piece = if rng.below(2) == 0 { [u8(1)][..] } else { blocks[rng.below(blocks.size - 1)][..] }
  after = List.filled(1 + rng.below(1 << rng.below(19)) / piece.size, piece).join([])
  expect allocated_for(bytes + after) <= allocated_for(bytes) + 4096
}

test "an end that's skipped doesn't make a salvage pay for all that follows" {
  framing = Framing { block_size: 2, restart_interval: 4 }
  blocks = blocks_in(encode_checked(List.filled(each(10, 100, 1000), u32(5)), roomy, framing))
  early_end = blocks_in(encode_checked([5], roomy, framing))[1]
  bytes = blocks[0] + early_end + blocks[1..].join([])
  after = List.filled(each(100, 10_000, 1_000_000), u8(1))

  salvaged = salvage_checked(bytes + after, max_capacity: roomy.capacity)
  expect salvaged.items.lost_count() == 0 and salvaged.unread.size == after.size
  expect allocated_for(bytes + after) <= 2 * allocated_for(bytes)
}
