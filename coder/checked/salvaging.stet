// Reads what's left of one checked message, through a receiver.

import ../model { Capacity }
import ./block { Block }
import ./frames { Scanner }
import ./history { History }
import ./items { Items, list_of }
import ./receiving {
  CapacityTooLarge, CheckedDecoder, backlog_of, bits_held_by, has_room, is_reading, max_bits_of,
  position_of, receivers_have_room, stream_number_of, verdict_on,
}

// It met the message's end or another stream's entry point, or else the bytes ran out.
pub type SalvageStop = end | another_stream | out_of_bytes

pub type Salvaged {
  pub stream_number: u32?,  // It's none if no entry point was used.
  pub items: Items,
  pub stop: SalvageStop,
  pub unread: [u8],  // What followed the end, or the other stream. It's empty if the bytes ran out.

  // For the proofs: the receiver that gave the items, as it was when it stopped.
  receiver: ProofOnly<CheckedDecoder>,
}

pub spec fn receiver_of(salvaged: Salvaged) -> CheckedDecoder { salvaged.receiver }

// There's an item for each position that the receiver reported. Unless damage passed the check,
// it's the symbol that was sent there, or is lost.
spec fn are_faithful(items: Items, receiver: CheckedDecoder) -> Bool {
  items.size == position_of(receiver) and every sent: History {
    not is_reading(receiver, sent) or every position, item in list_of(items) {
      item is :lost or (position < sent.puts.size and item == :symbol(sent.puts[position].symbol))
    }
  }
}

pub spec fn is_salvage_of(salvaged: Salvaged, bytes: [u8]) -> Bool {
  are_faithful(salvaged.items, salvaged.receiver)
    and has_room(salvaged.receiver)
    and bytes.ends_with(salvaged.unread)
    and (salvaged.stop is not :out_of_bytes or salvaged.unread == [])
}

// A receiver copies its bytes and reserves room for them all, and many messages may follow this
// one. So it's only given those up to the earliest place where it could stop.
//
// If it goes on from there, its bytes run out, and its tables are too small to be given more. So a
// new one starts over with twice as many, which keeps the work in proportion to the real stop.
pub fn salvage(bytes: [u8], max_capacity: Capacity) -> Salvaged fails CapacityTooLarge {
  claim if succeeds { is_salvage_of(result, bytes) }
  claim terminates
  claim never panics except ["deep recursion"]

  var size = earliest_stop(bytes, max_capacity)
  loop {
    decreases bytes.size - size

    salvaged = salvage_within(bytes, size, max_capacity)
    if salvaged.stop is not :out_of_bytes or size == bytes.size { return salvaged }
    size = min(2 * size, bytes.size)
  }
}

// A Scanner copies what it's given, so the search hands it a piece at a time, and copies less than
// this beyond the stop. A larger piece would save a few pushes, and cost each short message more.
pub const piece_size = 512

// Counts the bytes up to and including the first block that could stop a receiver, or else all of
// them. Only an entry point can, so this needs no link.
//
// It follows the receiver's own rule, but reads no symbols, so it can't know the receiver's
// position and takes that to be 0. The two then differ in just one case: an end at a position that
// the receiver has passed, such as a stray one from a shorter message. That stops this search, and
// the receiver skips it.
fn earliest_stop(bytes: [u8], max_capacity: Capacity) -> Size {
  claim result == bytes.size or 1 <= result <= bytes.size
  claim terminates
  claim never panics

  var scanner = Scanner.new(), pushed = 0, first: Block? = none
  while pushed < bytes.size {
    invariant scanner.unread().size <= pushed <= bytes.size
    decreases bytes.size - pushed

    piece = bytes[pushed..].first_items(piece_size)
    scanner.push(piece)
    pushed += piece.size
    while scanner.find_body() is some(body) {
      invariant scanner.unread().size <= pushed
      decreases scanner.unread().size

      scanner.pass_frame()
      (found, _) = Block.read(body, link: none) else continue
      match verdict_on(found, first, position: 0, max_capacity) {
        :stop_before(_) | :stop_after => return pushed - scanner.unread().size
        :read => if first is none { first = found }
        :skip => {}
      }
    }
  }

  bytes.size
}

// It only reads the first `size` bytes, and hands back the others with any that it didn't use.
fn salvage_within(bytes: [u8], size: Size, max_capacity: Capacity) -> Salvaged
    fails CapacityTooLarge {
  proved require size <= bytes.size
  claim if succeeds { is_salvage_of(result, bytes) }
  claim terminates
  claim never panics except ["deep recursion"]

  var receiver = receiving.with_room(max_capacity, max_bits: 8 * size), items = Items.new()
  receiver.push(bytes[..size])
  loop {
    invariant are_faithful(items, receiver)
    invariant bits_held_by(receiver) <= 8 * size and max_bits_of(receiver) == 8 * size
    decreases backlog_of(receiver)

    received = receiver.next()
    proof receivers_have_room(receiver)
    stop: SalvageStop = match received {
      :symbol(symbol) => {
        items.add_symbol(symbol)
        continue
      }
      :gap(gap) => {
        items.add_lost(gap.count)
        continue
      }
      :end => :end
      :cut_short => :another_stream
      :needs_input => :out_of_bytes
    }

    unread_start = if stop is :out_of_bytes { bytes.size } else { size - receiver.unread().size }
    return Salvaged {
      stream_number: stream_number_of(receiver),
      items,
      stop,
      unread: bytes[unread_start..],
      receiver: proof_only(receiver),
    }
  }
}
