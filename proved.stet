// The rules of NOTES.md that are about several calls, or about both ends, stated on the real calls.

import ./coder/checked/frames {
  Fault, Frame, are_frames, bytes_of, damaged_frames_hold_none, frames_stay_apart, has_frame_at,
  max_frame_size, whole_frames_hold_no_others,
}
import ./coder/checked/receiving { blocks_used_by, has_room, is_reading, settings_learned_by }
import ./coder/checked/salvaging { receiver_of }
import ./coder/checked/sending { blocks_of, sent_by }
import ./coder/decoder { decoders_read_good_streams }
import ./coder/encoder { encoders_follow_the_format }
import ./coder/format { state_after, stream_of, symbols_of, unpacked }
import ./coder/lemmas/optimal { is_optimal_beside, sound_trees_are_optimal }
import ./coder/lemmas/spelling { unpacking_joins }
import ./coder/lemmas/streams { every_state_is_sound, more_symbols }
import ./coder/lemmas/tokens { may_leave, tokens_keep_it_sound }
import ./coder/reader { too_long }
import ./onepass {
  Capacity, CheckedDecoder, CheckedEncoder, Decoder, Encoder, Event, Settings, WrongSize, decode,
  encode, salvage_checked,
}

// Rule 1, for a whole message. And rule 6: no part of it passes for a whole one.
pub proof fn messages_come_back(symbols: [u32], settings: Settings, cut: Size) {
  claim if encode(symbols, settings) returns bytes { decode(bytes, settings) == symbols }
  claim if encode(symbols, settings) returns bytes and cut < bytes.size {
    decode(bytes[..cut], settings) fails WrongSize.truncated
  }

  if encode(symbols, settings) returns bytes {
    more_symbols([], symbols, settings)
    if cut < bytes.size { unpacking_joins(bytes[..cut], bytes[cut..]) }
  }
}

// What either end, or the wire between them, can do next.
pub type Step = put(u32) | take_bytes | flush | deliver(Size) | next

// Rule 1, for a stream: whatever the order of the calls, and however the bytes are split, what
// comes out is exactly what went in.
pub fn streams_come_back(steps: [Step], settings: Settings) -> Bool {
  claim succeeds and result
  claim terminates
  claim never panics except ["deep recursion", too_long]

  var sender = Encoder.new(settings), receiver = Decoder.new(settings)
  var wire = List<u8>(), put = List<u32>(), got = List<u32>()
  for step in steps {
    invariant sender.settings() == settings and receiver.settings() == settings
    invariant sender.sent() == receiver.received + wire
    invariant put == symbols_of(sender.events()) and got == symbols_of(receiver.events)

    match step {
      :put(symbol) => {
        sender.put(symbol) catch _ { continue }
        put.push(symbol)
      }
      :take_bytes => wire.append(sender.take_bytes())
      :flush => wire.append(sender.flush())
      :deliver(most) => {
        size = min(most, wire.size)
        receiver.push(wire[..size])
        wire.remove_range(0, size)
      }
      :next => {
        decoded = receiver.next() catch _ {
          proof both_ends_hold_one_tree(sender, receiver)
          return false
        }

        if decoded is :symbol(symbol) { got.push(symbol) }
      }
    }
  }

  spec sent = sender.events() + [Event.end]
  receiver.push(wire + sender.finish())
  proof decoders_read_good_streams(receiver, sent, settings)
  loop {
    invariant receiver.settings() == settings and got == symbols_of(receiver.events)

    spec left = sent.size - receiver.events.size

    decreases left

    decoded = receiver.next() catch _ {
      proof decoders_read_good_streams(receiver, sent, settings)
      return false
    }

    proof decoders_read_good_streams(receiver, sent, settings)
    match decoded {
      :symbol(symbol) => got.push(symbol)
      :needs_input => return false
      :end => return got == put
    }
  }
}

// Rule 2. Each end's type claims that its tree is `state_after` its events. So once a receiver has
// read some of the sender's events, it holds the tree that the sender had after those.
pub proof fn both_ends_hold_one_tree(sender: Encoder, receiver: Decoder) {
  require receiver.settings() == sender.settings(), receiver.received.is_prefix_of(sender.sent())
  claim receiver.events.is_prefix_of(sender.events()) and not receiver.has_damage()
  claim receiver.has_tree_after(sender.events()[..receiver.events.size])

  // After a flush, it doesn't wait for anything that has been put.
  claim if receiver.is_waiting()
      and unpacked(receiver.received) == stream_of(sender.events(), sender.settings()) {
    receiver.events == sender.events()
  }

  encoders_follow_the_format(sender)
  decoders_read_good_streams(receiver, sender.events(), sender.settings())
}

// Rule 3: no prefix code for the same counts is cheaper.
pub proof fn every_tree_is_optimal(events: [Event], settings: Settings, rival: [List<Bool>]) {
  claim is_optimal_beside(state_after(events, settings).tree, rival)

  every_state_is_sound(events, settings)
  sound_trees_are_optimal(state_after(events, settings).tree, rival)
}

// Rule 4.
pub proof fn only_the_rarest_leaves(events: [Event], next: Event, settings: Settings, symbol: u32) {
  spec before = state_after(events, settings).tree
  spec after = state_after(events + [next], settings).tree
  claim after.leaf_count() <= settings.capacity + 2
  claim if before.has(:symbol(symbol)) and not after.has(:symbol(symbol)) {
    not before.has(next.token()) and may_leave(before, :symbol(symbol), settings.capacity)
  }

  every_state_is_sound(events, settings)
  tokens_keep_it_sound(state_after(events, settings), next.token(), settings)
}

// Rule 7, and rule 2 for a checked stream. The receiver may have been given any bytes at all. If
// none that passed the check differ from the sender's, it meets the condition under which
// `CheckedDecoder.next` claims to give the symbol that was sent at its position.
// `receivers_have_room` says why a receiver has room.
pub proof fn only_damage_that_passes_misleads(sender: CheckedEncoder, receiver: CheckedDecoder) {
  require every used in blocks_used_by(receiver) { blocks_of(sender).has(used) }
  require settings_learned_by(receiver) == sent_by(sender).settings, has_room(receiver)
  claim is_reading(receiver, sent_by(sender))
}

// Rule 8. `framed` claims to write a frame, and `Scanner.find_body` only to return the body of one
// that's in its bytes. After one fault in any frame, the only frames are the undamaged ones. So a
// receiver never sees a body that wasn't sent, and the check plays no part.
pub proof fn one_fault_makes_no_frame(
  earlier: [Frame],
  hit: Frame,
  later: [Frame],
  fault: Fault,
  damaged: [u8],
  start: Int,
  end: Int,
) {
  require are_frames(earlier), are_frames([hit]), are_frames(later)
  require hit.bytes.size <= max_frame_size, fault.turns(hit.bytes, damaged)

  spec bytes = bytes_of(earlier) + damaged + bytes_of(later)
  claim if has_frame_at(bytes, start, end) {
    (earlier + later).has(Frame { bytes: bytes[start..end] })
  }

  if has_frame_at(bytes, start, end) {
    (hit_start, hit_end) = (bytes_of(earlier).size, bytes_of(earlier).size + damaged.size)
    whole_frames_hold_no_others(earlier, start, end)
    whole_frames_hold_no_others(later, start - hit_end, end - hit_end)
    damaged_frames_hold_none(hit.bytes, fault, damaged, start - hit_start, end - hit_start)
    frames_stay_apart(bytes_of(earlier) + damaged, bytes_of(later), start, end)
  }
}

// Rule 7 for a salvage of any bytes at all, on the same condition.
pub proof fn salvaged_items_are_right_or_lost(
  sender: CheckedEncoder,
  bytes: [u8],
  max_capacity: Capacity,
  position: Int,
) {
  spec sent = sent_by(sender)
  claim if salvage_checked(bytes, max_capacity) returns salvaged
      and every used in blocks_used_by(receiver_of(salvaged)) { blocks_of(sender).has(used) }
      and settings_learned_by(receiver_of(salvaged)) == sent.settings
      and salvaged.items.get(position) is some(:symbol(symbol)) {
    position < sent.puts.size and symbol == sent.puts[position].symbol
  }

  if salvage_checked(bytes, max_capacity) returns salvaged {
    receiver = receiver_of(salvaged)
    if every used in blocks_used_by(receiver) { blocks_of(sender).has(used) }
        and settings_learned_by(receiver) == sent.settings {
      only_damage_that_passes_misleads(sender, receiver)
    }
  }
}
