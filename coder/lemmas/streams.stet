// A stream can only be read in one way.

import ../format {
  Event, PlainTree, are_sendable, code_of, events_of, place_of, state_after, stream_of, symbols_of,
}
import ../model { Settings }
import ./codes { no_code_starts_with_a_leafs }
import ./spelling { agree, spellings_differ }
import ./tokens { tokens_keep_it_sound }

pub proof fn one_more(events: [Event], event: Event, settings: Settings) {
  spec state = state_after(events, settings)
  spec stream = stream_of(events, settings)
  claim state_after(events + [event], settings)
    == if event is :end { state } else { state.after(event.token(), settings) }
  claim stream_of(events + [event], settings)
    == stream + state.tree.bits_for(event, settings, stream.size % 8)
  claim symbols_of(events + [event])
    == symbols_of(events) + if event is :symbol(symbol) { [symbol] } else { [] }
}

pub proof fn every_state_is_sound(events: [Event], settings: Settings) {
  decreases events.size
  claim state_after(events, settings).is_sound(settings)

  if events.last() is some(last) {
    earlier = events[..events.size - 1]
    every_state_is_sound(earlier, settings)
    tokens_keep_it_sound(state_after(earlier, settings), last.token(), settings)
  }
}

pub proof fn a_symbol_gets_a_leaf(events: [Event], symbol: u32, settings: Settings) {
  claim state_after(events + [:symbol(symbol)], settings).tree.has(:symbol(symbol))

  every_state_is_sound(events, settings)
  tokens_keep_it_sound(state_after(events, settings), :symbol(symbol), settings)
}

pub spec fn symbols_fit(tree: PlainTree, settings: Settings) -> Bool {
  every symbol: u32 {
    not tree.has(:symbol(symbol)) or symbol < 1 << settings.symbol_bits
  }
}

pub proof fn only_sent_symbols_have_leaves(events: [Event], settings: Settings) {
  require are_sendable(events, settings)
  decreases events.size
  claim symbols_fit(state_after(events, settings).tree, settings)

  if events.last() is some(last) {
    earlier = events[..events.size - 1]
    only_sent_symbols_have_leaves(earlier, settings)
    every_state_is_sound(earlier, settings)
    tokens_keep_it_sound(state_after(earlier, settings), last.token(), settings)
  }
}

pub proof fn more_symbols(events: [Event], symbols: [u32], settings: Settings) {
  decreases symbols.size
  claim state_after(events + events_of(symbols), settings)
    == state_after(events, settings).after_all(symbols, settings)
  claim symbols_of(events + events_of(symbols)) == symbols_of(events) + symbols

  if symbols.last() is some(last) {
    earlier = symbols[..symbols.size - 1]
    more_symbols(events, earlier, settings)
  }
}

pub proof fn streams_grow(events: [Event], count: Int, settings: Settings) {
  require 0 <= count <= events.size
  decreases events.size
  claim stream_of(events[..count], settings).is_prefix_of(stream_of(events, settings))
  claim symbols_of(events[..count]).is_prefix_of(symbols_of(events))

  if count != events.size {
    earlier = events[..events.size - 1]
    streams_grow(earlier, count, settings)
  }
}

// Two leaves can't both start the same bits, if one of their codes is all there.
pub proof fn one_leaf_fits(tree: PlainTree, a: Int, b: Int, bits: [Bool]) {
  require tree.is_sound(), 1 <= a < tree.size(), 1 <= b < tree.size()
  require tree.contents[a] is :leaf(_), tree.contents[b] is :leaf(_)

  spec a_code = code_of(tree.contents, a)
  spec b_code = code_of(tree.contents, b)

  require agree(a_code, bits), agree(b_code, bits), min(a_code.size, b_code.size) <= bits.size

  claim a == b

  if a_code.size <= b_code.size {
    no_code_starts_with_a_leafs(tree.contents, a, b)
  } else {
    no_code_starts_with_a_leafs(tree.contents, b, a)
  }
}

// If an event's bits agree with some others, so do its code and its tail.
pub proof fn events_have_two_parts(
  tree: PlainTree,
  event: Event,
  settings: Settings,
  offset: Int,
  bits: [Bool],
) {
  require tree.can_send(settings.capacity)

  spec at = place_of(tree.contents, :leaf(tree.leaf_for(event)))
  spec code = code_of(tree.contents, at)
  spec tail = tree.tail_for(event, settings, offset + code.size)
  spec whole = tree.bits_for(event, settings, offset)
  claim 2 <= at < tree.size()
    and tree.contents[at] == :leaf(tree.leaf_for(event))
    and code.size >= 1
  claim whole == code + tail
  claim if agree(whole, bits) {
    agree(code, bits) and (code.size > bits.size or agree(tail, bits[code.size..]))
  }
}

pub proof fn one_event_fits(tree: PlainTree, a: Event, b: Event, settings: Settings, offset: Int) {
  require tree.can_send(settings.capacity), a.fits(settings), b.fits(settings), offset >= 0

  spec bits = tree.bits_for(a, settings, offset)

  require agree(tree.bits_for(b, settings, offset), bits)

  claim a == b

  one_leaf_fits(
    tree,
    place_of(tree.contents, :leaf(tree.leaf_for(a))),
    place_of(tree.contents, :leaf(tree.leaf_for(b))),
    bits,
  )
  if a is :symbol(x) and b is :symbol(y) {
    if not tree.has(:symbol(x)) { spellings_differ(x, y, settings.symbol_bits) }
  }
}

// The stream of `sent` has its next event's bits where `read` stops.
pub proof fn the_next_event_follows(sent: [Event], count: Int, settings: Settings) {
  require 0 <= count < sent.size

  spec before = stream_of(sent[..count], settings)
  spec next =
    state_after(sent[..count], settings).tree.bits_for(sent[count], settings, before.size % 8)
  claim next.size >= 1 and (before + next).is_prefix_of(stream_of(sent, settings))

  every_state_is_sound(sent[..count], settings)
}

// Events whose bits start another stream are the first events of that stream.
pub proof fn streams_read_one_way(read: [Event], sent: [Event], settings: Settings) {
  require are_sendable(read, settings), are_sendable(sent, settings)
  require stream_of(read, settings).is_prefix_of(stream_of(sent, settings))
  decreases read.size
  claim read.size <= sent.size and read == sent[..read.size]

  if read.size > 0 {
    count = read.size - 1
    earlier = read[..count]
    the_next_event_follows(read, count, settings)
    before = stream_of(earlier, settings)
    streams_read_one_way(earlier, sent, settings)

    the_next_event_follows(sent, count, settings)
    every_state_is_sound(earlier, settings)
    tree = state_after(earlier, settings).tree
    one_event_fits(tree, read[count], sent[count], settings, before.size % 8)
  }
}
