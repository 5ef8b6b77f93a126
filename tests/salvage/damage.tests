// A salvage against what was sent, and against a receiver that's given the same bytes.

import onepass { CheckedDecoder, Framing, Salvaged, Settings, encode_checked, salvage_checked }
import random
import ../../coder/checked/salvaging { piece_size }
import ../helpers/faults { damage, with_damage_that_passes }
import ../helpers/reports { receive }
import ../helpers/samples { blocks_in }
import ../helpers/traffic { Traffic }
import ../models/checked_receiver { plain_stream_number }

// A gap can be far too long to go through, so only its first, middle and last items are read.
fn salvage_as_receiver(bytes: [u8]) -> Salvaged {
  salvaged = salvage_checked(bytes)
  var receiver = CheckedDecoder.new(), position = 0, lost = 0
  for report in receive(edit receiver, bytes) {
    match report {
      :symbol(symbol) => {
        expect salvaged.items.get(position) == some(:symbol(symbol))
        position += 1
      }
      :gap(gap) => {
        for offset in [0, gap.count / 2, gap.count - 1] {
          expect salvaged.items.get(position + offset) == some(:lost)
        }

        position += gap.count
        lost += gap.count
      }
      :end => expect salvaged.stop == :end and salvaged.unread == receiver.unread()
      :cut_short => expect salvaged.stop == :another_stream and salvaged.unread == receiver.unread()
      :needs_input => expect salvaged.stop == :out_of_bytes and salvaged.unread.is_empty()
    }
  }

  expect salvaged.items.size == position and salvaged.items.lost_count() == lost
  expect salvaged.stream_number == plain_stream_number(bytes)
  salvaged
}

test "whatever the damage, each item is right or lost" (traffic: Traffic, seed: u32) {
  var bytes = traffic.checked_bytes(), rng = random.new(seed)
  for _ in 0..=rng.below(8) { damage(edit bytes, edit rng) }

  // What follows a message must make no difference to its items.
  bytes.grow_by(rng.below(1 << rng.below(19)), u8(1))

  (sent, salvaged) = (traffic.symbols(), salvage_as_receiver(bytes))
  for position in 0..salvaged.items.size {
    item = salvaged.items.get(position)
    expect item == some(:lost) or item == some(:symbol(sent[position]))
  }

  expect salvaged.stop == :out_of_bytes or salvaged.items.size == sent.size
}

test "a salvage agrees with a receiver on damage that passes" (traffic: Traffic, seed: u32) {
  var rng = random.new(seed)
  _ = salvage_as_receiver(with_damage_that_passes(traffic.checked_bytes(), edit rng))
}

test "damaged messages are salvaged in turn, as receivers would read them" (
  traffic: Traffic,
  seed: u32,
) {
  var bytes = List<u8>(), rng = random.new(seed)
  for _ in 0..8 {
    var message = Traffic { ..traffic, seed: u32(rng.below(1 << 32)) }.checked_bytes()
    if rng.below(2) == 0 { message.truncate(1 + rng.below(message.size)) }
    damage(edit message, edit rng)
    bytes.append(message)
  }

  var rest = bytes[..]
  while not rest.is_empty() {
    unread = salvage_as_receiver(rest).unread
    expect unread.size < rest.size
    rest = unread
  }
}

test "it makes no difference where in a message the search for its stop takes a new piece" {
  framing = Framing { block_size: 2, restart_interval: 4 }
  [a, b, c, end] =
    blocks_in(encode_checked([1, 2, 3, 4, 5], framing: framing)) else panic("there are four")
  message = a + b[1..] + c + each(end, encode_checked([6]))
  for size in 0..=message.size {
    bytes = List.filled(piece_size - size, u8(1)) + message + List.filled(4096, u8(1))
    expect salvage_as_receiver(bytes).items.lost_count() == 2
  }
}

// A salvage has smaller tables than a receiver, which must still hold all that its bytes can.
test "the densest messages are salvaged whole" {
  (alphabet, symbol_bits) = each((1, 1), (2, 1), (1 << 12, 12))
  sent = List.filled_by(each(1500, 30_000), turn => u32(turn % alphabet))
  bytes = encode_checked(sent, Settings { symbol_bits }, Framing { block_size: 1 << 16 })
  items = salvage_as_receiver(bytes + List.filled(each(0, 70_000), u8(1))).items
  expect items.size == sent.size and items.lost_count() == 0
}
