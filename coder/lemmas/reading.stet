// What a receiver can conclude from the bits in front of it.

import ../format {
  Event, PlainTree, are_sendable, has_end, place_of, spelled, state_after, stream_of,
}
import ../model { Settings, Token }
import ./spelling { agree, spellings_differ }
import ./streams { one_event_fits, one_leaf_fits, streams_read_one_way, the_next_event_follows }

// No event's bits are all there.
pub spec fn is_short(tree: PlainTree, settings: Settings, offset: Int, bits: [Bool]) -> Bool {
  opaque

  every event: Event {
    not event.fits(settings) or not tree.bits_for(event, settings, offset).is_prefix_of(bits)
  }
}

// No event starts this way, whatever follows.
pub spec fn is_damaged(tree: PlainTree, settings: Settings, offset: Int, bits: [Bool]) -> Bool {
  opaque

  every event: Event {
    not event.fits(settings) or not agree(tree.bits_for(event, settings, offset), bits)
  }
}

// The bits lead to a token's leaf, for as far as they go.
pub spec fn leads_to(tree: PlainTree, settings: Settings, token: Token, bits: [Bool]) -> Bool {
  tree.can_send(settings.capacity) and tree.has(token) and agree(tree.code_for(token), bits)
}

// How many bits follow a token's code.
pub spec fn tail_size(token: Token, settings: Settings, offset: Int) -> Int {
  match token {
    :symbol(_) => 0
    :escape => settings.symbol_bits
    :mark => 8 - offset % 8
  }
}

proof fn only_one_leaf(
  tree: PlainTree,
  settings: Settings,
  token: Token,
  offset: Int,
  bits: [Bool],
  event: Event,
) {
  spec whole = tree.bits_for(event, settings, offset)
  spec length = tree.code_for(token).size

  require leads_to(tree, settings, token, bits),
    offset >= 0,
    agree(whole, bits),
    min(length, whole.size) <= bits.size

  spec tail = tree.tail_for(event, settings, offset + length)
  claim tree.leaf_for(event) == token and tail.size == tail_size(token, settings, offset + length)
  claim whole.size == length + tail.size and length <= bits.size and agree(tail, bits[length..])

  one_leaf_fits(
    tree,
    place_of(tree.contents, :leaf(token)),
    place_of(tree.contents, :leaf(tree.leaf_for(event))),
    bits,
  )
}

pub proof fn too_few_bits(
  tree: PlainTree,
  settings: Settings,
  token: Token,
  offset: Int,
  bits: [Bool],
) {
  spec length = tree.code_for(token).size

  require leads_to(tree, settings, token, bits), offset >= 0
  require length + tail_size(token, settings, offset + length) > bits.size

  claim is_short(tree, settings, offset, bits)

  prove every event: Event {
    not tree.bits_for(event, settings, offset).is_prefix_of(bits)
  } by {
    only_one_leaf(tree, settings, token, offset, bits, event)
  }
}

pub proof fn known_symbols_are_not_escaped(
  tree: PlainTree,
  settings: Settings,
  symbol: u32,
  offset: Int,
  bits: [Bool],
) {
  spec length = tree.code_for(:escape).size

  require leads_to(tree, settings, :escape, bits), offset >= 0, tree.has(:symbol(symbol))
  require length + settings.symbol_bits <= bits.size, symbol < 1 << settings.symbol_bits
  require bits[length..length + settings.symbol_bits] == spelled(symbol, settings.symbol_bits)

  claim is_damaged(tree, settings, offset, bits)

  prove every event: Event {
    not event.fits(settings) or not agree(tree.bits_for(event, settings, offset), bits)
  } by {
    only_one_leaf(tree, settings, :escape, offset, bits, event)
    if event is :symbol(other) { spellings_differ(symbol, other, settings.symbol_bits) }
  }
}

pub proof fn marks_end_in_a_flag(is_end: Bool, zeros: Int) {
  require 0 <= zeros < 8

  spec tail = spelled(u64(is_end) <<% zeros, zeros + 1)
  claim tail == [is_end] + spelled(0, zeros)
}

pub proof fn marks_are_padded(
  tree: PlainTree,
  settings: Settings,
  tail: u32,
  offset: Int,
  bits: [Bool],
) {
  spec length = tree.code_for(:mark).size
  spec zeros = 7 - (offset + length) % 8

  require leads_to(tree, settings, :mark, bits), offset >= 0
  require length + zeros < bits.size, tail < 1 << (zeros + 1), tail != 0, tail != 1 << zeros
  require bits[length..length + zeros + 1] == spelled(tail, zeros + 1)

  claim is_damaged(tree, settings, offset, bits)

  prove every event: Event { not agree(tree.bits_for(event, settings, offset), bits) } by {
    only_one_leaf(tree, settings, :mark, offset, bits, event)

    spellings_differ(tail, u64(event is :end) <<% zeros, zeros + 1)
  }
}

pub proof fn an_event_is_taken(code: [Bool], tail: [Bool], bits: [Bool]) {
  require agree(code, bits),
    code.size + tail.size <= bits.size,
    bits[code.size..code.size + tail.size] == tail
  claim bits == (code + tail) + bits[code.size + tail.size..]
}

pub spec fn starts_with_symbol(
  tree: PlainTree,
  settings: Settings,
  symbol: u32,
  bits: [Bool],
) -> Bool {
  symbol < 1 << settings.symbol_bits
    and tree.bits_for(:symbol(symbol), settings, 0).is_prefix_of(bits)
}

// Bits that start with a symbol's can't be taken for anything else.
pub proof fn only_a_symbol_fits(
  tree: PlainTree,
  settings: Settings,
  symbol: u32,
  offset: Int,
  bits: [Bool],
  other: Event,
) {
  require tree.can_send(settings.capacity),
    offset >= 0,
    starts_with_symbol(tree, settings, symbol, bits)
  require other.fits(settings), tree.bits_for(other, settings, offset).is_prefix_of(bits)
  claim other == :symbol(symbol)
  claim not is_short(tree, settings, offset, bits) and not is_damaged(tree, settings, offset, bits)

  one_event_fits(tree, :symbol(symbol), other, settings, offset)
}

// A receiver has read these events, and `rest` is the bits after them. If its bits are from a real
// stream, it has read the start of that, it finds no damage, and it only waits for bits to come.
pub proof fn good_streams_are_read(read: [Event], rest: [Bool], sent: [Event], settings: Settings) {
  spec before = stream_of(read, settings)
  spec tree = state_after(read, settings).tree

  require are_sendable(read, settings),
    are_sendable(sent, settings),
    (before + rest).is_prefix_of(stream_of(sent, settings))

  claim read.size <= sent.size and read == sent[..read.size]
  claim if read.size == sent.size { rest == [] } else { not has_end(read) }
  claim not is_damaged(tree, settings, before.size % 8, rest)
  claim if read.size < sent.size and before + rest == stream_of(sent, settings) {
    not is_short(tree, settings, before.size % 8, rest)
  }

  streams_read_one_way(read, sent, settings)
  if read.size != sent.size { the_next_event_follows(sent, read.size, settings) }
}
