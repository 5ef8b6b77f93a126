// Checked streams on a channel that flips, loses, repeats and reorders bytes.

import onepass { Framing, Gap, Received, Settings, encode_checked }
import random
import ../helpers/faults { damage, with_damage_that_passes }
import ../helpers/forging { contents_of, forged_frame, is_entry_point, position_in }
import ../helpers/reports { received_from }
import ../helpers/samples { blocks_in }
import ../helpers/traffic { Traffic }
import ../models/checked_receiver { plain_receive }
import ../models/layout

// Returns what arrived at each position, with none for a symbol in a gap.
fn by_position(reports: [Received]) -> List<u32?> {
  var arrived = List<u32?>()
  for report in reports {
    if report is :symbol(symbol) { arrived.push(symbol) }
    if report is :gap(gap) {
      expect gap.position == arrived.size and gap.count > 0
      arrived.grow_by(gap.count, none)
    }
  }

  arrived
}

test "whatever the damage, each symbol is right or in one gap" (traffic: Traffic, seed: u32) {
  var bytes = traffic.checked_bytes(), rng = random.new(seed)
  for _ in 0..=rng.below(8) { damage(edit bytes, edit rng) }
  reports = received_from(bytes, 1 + rng.below(1 << rng.below(12)))
  expect reports == plain_receive(bytes)

  (sent, arrived) = (traffic.symbols(), by_position(reports))
  for position, symbol in arrived { expect symbol is none or symbol == sent[position] }
  expect reports.last() == some(:needs_input) or arrived.size == sent.size
}

test "a damaged block costs nothing before it, or from the next entry point" (
  traffic: Traffic,
  seed: u32,
) {
  var blocks = blocks_in(traffic.checked_bytes()), rng = random.new(seed)
  contents = blocks.map(frame => contents_of(frame))
  if blocks.size == 1 { return }

  hit = rng.below(blocks.size - 1)
  damage(edit blocks[hit], edit rng)
  entry =
    contents[hit + 1..].first_where(later => is_entry_point(later)) else panic("the end is one")
  (first_at_risk, next_safe) = (position_in(contents[hit]), position_in(entry))

  reports = received_from(blocks.join([]), 1 + rng.below(100))
  arrived = by_position(reports)
  expect reports.last() == some(:end)
  for position, symbol in traffic.symbols() {
    expect arrived[position] == symbol or first_at_risk <= position < next_safe
  }
}

test "the two receivers agree on damage that passes the check" (traffic: Traffic, seed: u32) {
  var rng = random.new(seed)
  bytes = with_damage_that_passes(traffic.checked_bytes(), edit rng)
  expect received_from(bytes, 1 + rng.below(100)) == plain_receive(bytes)
}

test "a block with unreadable codes costs only its rest, up to the next entry point" {
  framing = Framing { block_size: 2, restart_interval: 4 }
  var blocks = blocks_in(encode_checked([1, 2, 3, 4, 5], Settings { symbol_bits: 7 }, framing))
  header = contents_of(blocks[0])[..layout.entry_header_size]

  // After the escape of 1 come no bits, the same escape again, or the mark of a flush or the end.
  codes: List<u8> = each([1], [1, 1], [1, 0b10_0_00000], [1, 0b10_1_00000])
  blocks[0] = forged_frame(header + codes)
  expect received_from(blocks.join([]), 1)
    == [:symbol(1), :gap(Gap { position: 1, count: 3 }), :symbol(5), :end]
}
