// A stream can only be read in one way.

import ../format {
  Event, PlainTree, State, are_sendable, code_of, events_of, has_end, place_of, spelled,
  state_after, stream_of, symbols_of,
}
import ../model { Settings }
import ./codes { code_extends_parents, no_code_starts_with_a_leafs }
import ./growing { first_tree_is_sound }
import ./spelling { agree, spellings_differ }
import ./tokens { first_state_is_sound, tokens_keep_it_sound }

pub proof fn no_events(settings: Settings) {
  claim stream_of([], settings) == [] and state_after([], settings) == format.first_state(settings)

  unfold stream_of([], settings)
  unfold state_after([], settings)
}

pub proof fn one_more(events: [Event], event: Event, settings: Settings) {
  spec state = state_after(events, settings)
  spec stream = stream_of(events, settings)
  claim state_after(events + [event], settings)
    == if event is :end { state } else { state.after(event.token(), settings) }
  claim stream_of(events + [event], settings)
    == stream + state.tree.bits_for(event, settings, stream.size % 8)
  claim symbols_of(events + [event])
    == symbols_of(events) + if event is :symbol(symbol) { [symbol] } else { [] }

  prove (events + [event])[..events.size] == events
  unfold state_after(events + [event], settings)
  unfold stream_of(events + [event], settings)
}

pub proof fn every_state_is_sound(events: [Event], settings: Settings) {
  decreases events.size
  claim state_after(events, settings).is_sound(settings)

  if events.last() is some(last) {
    earlier = events[..events.size - 1]
    prove events == earlier + [last]
    every_state_is_sound(earlier, settings)
    one_more(earlier, last, settings)
    tokens_keep_it_sound(state_after(earlier, settings), last.token(), settings)
  } else {
    no_events(settings)
    first_state_is_sound(settings)
  }
}

pub proof fn a_symbol_gets_a_leaf(events: [Event], symbol: u32, settings: Settings) {
  claim state_after(events + [:symbol(symbol)], settings).tree.has(:symbol(symbol))

  every_state_is_sound(events, settings)
  one_more(events, :symbol(symbol), settings)
  tokens_keep_it_sound(state_after(events, settings), :symbol(symbol), settings)
}

pub spec fn symbols_fit(tree: PlainTree, settings: Settings) -> Bool {
  every symbol: u32 {
    not tree.has(:symbol(symbol)) or symbol < 1 << settings.symbol_bits
  }
}

pub proof fn only_sent_symbols_have_leaves(events: [Event], settings: Settings) {
  require are_sendable(events, settings)
  decreases events.size
  claim symbols_fit(state_after(events, settings).tree, settings)

  if events.last() is some(last) {
    earlier = events[..events.size - 1]
    prove events == earlier + [last]
    only_sent_symbols_have_leaves(earlier, settings)
    every_state_is_sound(earlier, settings)
    one_more(earlier, last, settings)
    tokens_keep_it_sound(state_after(earlier, settings), last.token(), settings)
  } else {
    no_events(settings)
    first_tree_is_sound()
  }
}

pub proof fn more_symbols(events: [Event], symbols: [u32], settings: Settings) {
  decreases symbols.size
  claim state_after(events + events_of(symbols), settings)
    == state_after(events, settings).after_all(symbols, settings)
  claim symbols_of(events + events_of(symbols)) == symbols_of(events) + symbols

  if symbols.last() is some(last) {
    earlier = symbols[..symbols.size - 1]
    prove events + events_of(symbols) == (events + events_of(earlier)) + [:symbol(last)]
    more_symbols(events, earlier, settings)
    one_more(events + events_of(earlier), :symbol(last), settings)
  } else {
    prove events + events_of(symbols) == events
  }
}

pub proof fn streams_grow(events: [Event], count: Int, settings: Settings) {
  require 0 <= count <= events.size
  decreases events.size
  claim stream_of(events[..count], settings).is_prefix_of(stream_of(events, settings))
  claim symbols_of(events[..count]).is_prefix_of(symbols_of(events))

  if count == events.size {
    prove events[..count] == events
  } else {
    earlier = events[..events.size - 1]
    prove events == earlier + [events[earlier.size]] and earlier[..count] == events[..count]
    streams_grow(earlier, count, settings)
    one_more(earlier, events[earlier.size], settings)
  }
}

// Two leaves can't both start the same bits, if one of their codes is all there.
pub proof fn one_leaf_fits(tree: PlainTree, a: Int, b: Int, bits: [Bool]) {
  require tree.is_sound(), 1 <= a < tree.size(), 1 <= b < tree.size()
  require tree.contents[a] is :leaf(_), tree.contents[b] is :leaf(_)

  spec a_code = code_of(tree.contents, a)
  spec b_code = code_of(tree.contents, b)

  require agree(a_code, bits), agree(b_code, bits), min(a_code.size, b_code.size) <= bits.size

  claim a == b

  if a_code.size <= b_code.size {
    no_code_starts_with_a_leafs(tree.contents, a, b)
  } else {
    no_code_starts_with_a_leafs(tree.contents, b, a)
  }
}

// If an event's bits agree with some others, so do its code and its tail.
pub proof fn events_have_two_parts(
  tree: PlainTree,
  event: Event,
  settings: Settings,
  offset: Int,
  bits: [Bool],
) {
  require tree.can_send(settings.capacity)

  spec at = place_of(tree.contents, :leaf(tree.leaf_for(event)))
  spec code = code_of(tree.contents, at)
  spec tail = tree.tail_for(event, settings, offset + code.size)
  spec whole = tree.bits_for(event, settings, offset)
  claim 2 <= at < tree.size()
    and tree.contents[at] == :leaf(tree.leaf_for(event))
    and code.size >= 1
  claim whole == code + tail
  claim if agree(whole, bits) {
    agree(code, bits) and (code.size > bits.size or agree(tail, bits[code.size..]))
  }

  code_extends_parents(tree.contents, at)
  prove every i in 0..code.size { whole[i] == code[i] }
  prove every i in 0..tail.size { whole[code.size + i] == tail[i] }
}

pub proof fn one_event_fits(tree: PlainTree, a: Event, b: Event, settings: Settings, offset: Int) {
  require tree.can_send(settings.capacity), a.fits(settings), b.fits(settings), offset >= 0

  spec bits = tree.bits_for(a, settings, offset)

  require agree(tree.bits_for(b, settings, offset), bits)

  claim a == b

  events_have_two_parts(tree, a, settings, offset, bits)
  events_have_two_parts(tree, b, settings, offset, bits)
  one_leaf_fits(
    tree,
    place_of(tree.contents, :leaf(tree.leaf_for(a))),
    place_of(tree.contents, :leaf(tree.leaf_for(b))),
    bits,
  )
  length = tree.code_for(tree.leaf_for(a)).size
  a_tail = tree.tail_for(a, settings, offset + length)
  b_tail = tree.tail_for(b, settings, offset + length)
  prove bits[length..] == a_tail and a_tail.size == b_tail.size
  prove a_tail == b_tail
  if a is :symbol(x) and b is :symbol(y) {
    if not tree.has(:symbol(x)) { spellings_differ(x, y, settings.symbol_bits) }
  } else {
    prove a_tail[0] == b_tail[0]
  }
}

// The stream of `sent` has its next event's bits where `read` stops.
pub proof fn the_next_event_follows(sent: [Event], count: Int, settings: Settings) {
  require 0 <= count < sent.size

  spec before = stream_of(sent[..count], settings)
  spec next =
    state_after(sent[..count], settings).tree.bits_for(sent[count], settings, before.size % 8)
  claim next.size >= 1 and (before + next).is_prefix_of(stream_of(sent, settings))

  prove sent[..count + 1] == sent[..count] + [sent[count]]
  one_more(sent[..count], sent[count], settings)
  streams_grow(sent, count + 1, settings)
  every_state_is_sound(sent[..count], settings)
  events_have_two_parts(
    state_after(sent[..count], settings).tree,
    sent[count],
    settings,
    before.size % 8,
    [],
  )
}

// Events whose bits start another stream are the first events of that stream.
pub proof fn streams_read_one_way(read: [Event], sent: [Event], settings: Settings) {
  require are_sendable(read, settings), are_sendable(sent, settings)
  require stream_of(read, settings).is_prefix_of(stream_of(sent, settings))
  decreases read.size
  claim read.size <= sent.size and read == sent[..read.size]

  if read.size > 0 {
    count = read.size - 1
    earlier = read[..count]
    prove read == earlier + [read[count]]
    one_more(earlier, read[count], settings)
    the_next_event_follows(read, count, settings)
    before = stream_of(earlier, settings)
    prove before.is_prefix_of(stream_of(sent, settings))
    streams_read_one_way(earlier, sent, settings)
    prove count < sent.size by {
      if count == sent.size { prove earlier == sent }
    }

    the_next_event_follows(sent, count, settings)
    every_state_is_sound(earlier, settings)
    tree = state_after(earlier, settings).tree
    a = tree.bits_for(read[count], settings, before.size % 8)
    b = tree.bits_for(sent[count], settings, before.size % 8)
    prefixes_agree(before, b, a, stream_of(sent, settings))
    one_event_fits(tree, read[count], sent[count], settings, before.size % 8)
  }
}

pub proof fn prefixes_agree(start: [Bool], a: [Bool], b: [Bool], whole: [Bool]) {
  require (start + a).is_prefix_of(whole), (start + b).is_prefix_of(whole)
  claim agree(a, b)

  prove every i in 0..min(a.size, b.size) { a[i] == b[i] } by {
    prove (start + a)[start.size + i] == whole[start.size + i]
      and (start + b)[start.size + i] == whole[start.size + i]
  }
}
