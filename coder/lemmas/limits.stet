// A capacity or a period that a stream never reaches makes no difference to it.

import ../format { Event, PlainTree, state_after, stream_of }
import ../model { Settings }
import ./reading { is_damaged, is_short }
import ./streams { events_have_two_parts, every_state_is_sound, one_more }
import ./tokens { spare_capacity_is_unseen, tokens_keep_it_sound }

// They only differ in limits that are beyond this many new symbols and tokens.
pub spec fn are_alike(a: Settings, b: Settings, new_symbols: Int, tokens: Int) -> Bool {
  a.symbol_bits == b.symbol_bits
    and (a.capacity == b.capacity or min(a.capacity, b.capacity) > new_symbols)
    and (a.halving_period == b.halving_period or min(a.halving_period, b.halving_period) > tokens)
}

spec fn symbol_count(events: [Event], settings: Settings) -> Int {
  state_after(events, settings).tree.leaf_count() - 2
}

pub proof fn streams_are_long(events: [Event], settings: Settings) {
  decreases events.size

  spec size = stream_of(events, settings).size
  claim symbol_count(events, settings) <= events.size <= size
  claim symbol_count(events, settings) * (1 + settings.symbol_bits) <= size

  if events.last() is some(last) {
    earlier = events[..events.size - 1]
    state = state_after(earlier, settings)
    streams_are_long(earlier, settings)
    every_state_is_sound(earlier, settings)
    tokens_keep_it_sound(state, last.token(), settings)
    events_have_two_parts(state.tree, last, settings, stream_of(earlier, settings).size % 8, [])
  }
}

pub proof fn spare_room_is_unseen(events: [Event], a: Settings, b: Settings) {
  require are_alike(a, b, symbol_count(events, a), events.size)
  decreases events.size

  spec a_state = state_after(events, a)
  spec b_state = state_after(events, b)
  claim stream_of(events, a) == stream_of(events, b) and a_state.tree == b_state.tree
  claim a.halving_period != b.halving_period or a_state.until_halving == b_state.until_halving
  claim a_state.until_halving >= a.halving_period - events.size
    and b_state.until_halving >= b.halving_period - events.size

  if events.last() is some(last) {
    earlier = events[..events.size - 1]
    state = state_after(earlier, a)
    prove events == earlier + [last]
    every_state_is_sound(earlier, a)
    one_more(earlier, last, a)
    one_more(earlier, last, b)
    tokens_keep_it_sound(state, last.token(), a)
    spare_room_is_unseen(earlier, a, b)
    spare_capacity_is_unseen(state.tree, last.token(), a.capacity, b.capacity)
  }
}

// They're alike for any stream of this many bits.
pub spec fn are_alike_within(a: Settings, b: Settings, bits: Int) -> Bool {
  are_alike(a, b, bits / (1 + a.symbol_bits), bits)
}

pub proof fn short_streams_are_alike(events: [Event], a: Settings, b: Settings, bits: Int) {
  require are_alike_within(a, b, bits), stream_of(events, a).size <= bits
  claim stream_of(events, a) == stream_of(events, b)
    and state_after(events, a).tree == state_after(events, b).tree

  streams_are_long(events, a)
  spare_room_is_unseen(events, a, b)
}

pub proof fn only_the_width_is_read(
  tree: PlainTree,
  a: Settings,
  b: Settings,
  offset: Int,
  bits: [Bool],
) {
  require a.symbol_bits == b.symbol_bits
  claim is_short(tree, a, offset, bits) == is_short(tree, b, offset, bits)
  claim is_damaged(tree, a, offset, bits) == is_damaged(tree, b, offset, bits)
}
