// Checked streams on a channel that flips, loses, repeats and reorders bytes.

import onepass { CheckedDecoder, CheckedEncoder, Framing, Gap, Received, Settings, encode_checked }
import random
import ../helpers/faults { damage, symbols_that_spell, with_damage_that_passes }
import ../helpers/forging { blocks_in, contents_of, forged_frame, is_entry_point, position_in }
import ../helpers/reports { received_from }
import ../helpers/traffic { Traffic, make_call }
import ../models/checked_receiver { plain_receive }
import ../models/huffman { is_optimal_prefix_code }
import ../models/layout

// Returns what arrived at each position, with none for a symbol in a gap.
fn by_position(reports: [Received]) -> List<u32?> {
  var arrived = List<u32?>()
  for report in reports {
    if report is :symbol(symbol) { arrived.push(symbol) }
    if report is :gap(gap) {
      expect gap.position == arrived.size and gap.count > 0
      arrived.grow_by(gap.count, none)
    }
  }

  arrived
}

test "after every symbol, both ends hold the same optimal tree" (traffic: Traffic) {
  var sender = CheckedEncoder.new(traffic.settings(), traffic.framing())
  var receiver = CheckedDecoder.new()
  receiver.push(traffic.checked_bytes())
  for call in traffic.calls() {
    _ = make_call(edit sender, call)
    if call is :put(symbol) { expect receiver.next() == :symbol(symbol) }

    codebook = sender.codebook()
    expect receiver.codebook() == codebook and codebook.size <= traffic.capacity + 2
    expect is_optimal_prefix_code(codebook.map(entry => (entry.count, entry.code)))
  }

  expect receiver.next() == :end
}

test "whatever the damage, each symbol is right or in one gap" (traffic: Traffic, seed: u32) {
  var bytes = traffic.checked_bytes(), rng = random.new(seed)
  for _ in 0..=rng.below(8) { damage(edit bytes, edit rng) }
  reports = received_from(bytes, 1 + rng.below(1 << rng.below(12)))
  expect reports == plain_receive(bytes)

  (sent, arrived) = (traffic.symbols(), by_position(reports))
  for position, symbol in arrived { expect symbol is none or symbol == sent[position] }
  expect reports.last() == some(:needs_input) or arrived.size == sent.size
}

test "a damaged block costs nothing before it, or from the next entry point" (
  traffic: Traffic,
  seed: u32,
) {
  var blocks = blocks_in(traffic.checked_bytes()), rng = random.new(seed)
  contents = blocks.map(frame => contents_of(frame))
  if blocks.size == 1 { return }

  hit = rng.below(blocks.size - 1)
  damage(edit blocks[hit], edit rng)
  entry =
    contents[hit + 1..].first_where(later => is_entry_point(later)) else panic("the end is one")
  (first_at_risk, next_safe) = (position_in(contents[hit]), position_in(entry))

  reports = received_from(blocks.join([]), 1 + rng.below(100))
  arrived = by_position(reports)
  expect reports.last() == some(:end)
  for position, symbol in traffic.symbols() {
    expect arrived[position] == symbol or first_at_risk <= position < next_safe
  }
}

test "the two receivers agree on damage that passes the check" (traffic: Traffic, seed: u32) {
  var rng = random.new(seed)
  bytes = with_damage_that_passes(traffic.checked_bytes(), edit rng)
  expect received_from(bytes, 1 + rng.below(100)) == plain_receive(bytes)
}

test "a block with unreadable codes costs only its rest, up to the next entry point" {
  framing = Framing { block_size: 2, restart_interval: 4 }
  var blocks = blocks_in(encode_checked([1, 2, 3, 4, 5], Settings { symbol_bits: 7 }, framing))
  header = contents_of(blocks[0])[..layout.entry_header_size]

  // After the escape of 1 come no bits, the same escape again, or the mark of a flush or the end.
  codes: List<u8> = each([1], [1, 1], [1, 0b10_0_00000], [1, 0b10_1_00000])
  blocks[0] = forged_frame(header + codes)
  expect received_from(blocks.join([]), 1)
    == [:symbol(1), :gap(Gap { position: 1, count: 3 }), :symbol(5), :end]
}

test "symbols that spell a whole block don't pass for one, whichever byte is damaged" {
  inner = encode_checked([], framing: Framing { stream_number: 9 })

  // The second choice lacks only the zeros, so a frame holds it unchanged.
  sent = symbols_that_spell(each(inner, [1] + inner[2..].map(byte => max(byte, 1))))
  outer = encode_checked(sent)

  lost: List<Received> = [:gap(Gap { position: 0, count: sent.size }), :end]
  for at in 0..blocks_in(outer)[0].size {
    if at > 0 { expect received_from(outer[at..], 1000) == lost }
    for byte in [u8(0), 1, 255] {
      var damaged = copy outer
      damaged[at] = byte
      if damaged != outer { expect received_from(damaged, 1000) == lost }
    }
  }
}
