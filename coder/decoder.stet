// The receiving end of a stream.

import ./format {
  Event, PlainTree, are_sendable, has_end, state_after, stream_of, symbols_of, unpacked,
}
import ./lemmas/limits { are_alike_within, only_the_width_is_read, short_streams_are_alike }
import ./lemmas/reading { good_streams_are_read, is_damaged, is_short }
import ./lemmas/streams { one_more, only_sent_symbols_have_leaves }
import ./model { AnyModel, Entry, Settings, lists }
import ./reader { Damage, Reader, Reading, event_for, too_long }

// With :needs_input, nothing is lost: push more bytes and ask again. If there are no more, the
// stream was cut short.
pub type Decoded = symbol(u32) | needs_input | end

pub type Decoder {
  model: AnyModel,
  reader: Reader = Reader.of([]),

  // For the proofs: every event that it has read, and every byte that it has been given.
  pub readonly events: ProofOnly<List<Event>> = proof_only([]),
  pub readonly received: ProofOnly<List<u8>> = proof_only([]),
}
  // Whatever the bytes are, it has only read what a sender would write, and holds that sender's
  // tree.
  claim unpacked(@received) == stream_of(@events, @model.settings()) + @reader.rest()
  claim @model.state() == state_after(@events, @model.settings())
  claim @model.can_be(:receiver) and are_sendable(@events, @model.settings())
  claim @reader.has_ended == has_end(@events)
  claim @reader.bytes_dropped + @reader.input.size == @received.size
  claim @reader.bit_offset % 8 == stream_of(@events, @model.settings()).size % 8

pub spec fn Decoder.settings(self) -> Settings { @model.settings() }

spec fn Decoder.tree(self) -> PlainTree { @model.state().tree }

pub spec fn Decoder.has_tree_after(self, events: [Event]) -> Bool {
  @tree() == state_after(events, @settings()).tree
}

// The bits that it hasn't read are too few for any event.
pub spec fn Decoder.is_waiting(self) -> Bool {
  not has_end(@events) and is_short(@tree(), @settings(), @reader.bit_offset % 8, @reader.rest())
}

// No event starts with them.
pub spec fn Decoder.has_damage(self) -> Bool {
  is_damaged(@tree(), @settings(), @reader.bit_offset % 8, @reader.rest())
}

// Any bytes that were sent will do, however they were split or cut.
pub proof fn decoders_read_good_streams(receiver: Decoder, sent: [Event], settings: Settings) {
  spec stream = stream_of(sent, settings)

  require are_sendable(sent, settings), unpacked(receiver.received).is_prefix_of(stream)
  require are_alike_within(receiver.settings(), settings, 8 * receiver.received.size)

  claim receiver.events.is_prefix_of(sent) and not receiver.has_damage()
  claim receiver.tree() == state_after(sent[..receiver.events.size], settings).tree
  claim if has_end(receiver.events) {
    receiver.events == sent and unpacked(receiver.received) == stream and receiver.unread() == []
  }

  claim if receiver.is_waiting() and unpacked(receiver.received) == stream {
    receiver.events == sent
  }

  rest = receiver.reader.rest()
  short_streams_are_alike(
    receiver.events,
    receiver.settings(),
    settings,
    8 * receiver.received.size,
  )
  only_the_width_is_read(
    receiver.tree(),
    receiver.settings(),
    settings,
    receiver.reader.bit_offset % 8,
    rest,
  )
  good_streams_are_read(receiver.events, rest, sent, settings)
}

// And with any bytes at all, what it has read is a stream that starts them.
pub proof fn decoders_follow_the_format(receiver: Decoder) {
  spec stream = stream_of(receiver.events, receiver.settings())
  claim are_sendable(receiver.events, receiver.settings())
    and stream.is_prefix_of(unpacked(receiver.received))
  claim receiver.tree() == state_after(receiver.events, receiver.settings()).tree
  claim if receiver.is_waiting() { not has_end(receiver.events) }
  claim receiver.unread() != [] or stream == unpacked(receiver.received)
}

pub fn Decoder.new(settings: Settings = Settings {}) -> Decoder {
  claim never panics
  claim result.settings() == settings and result.events == [] and result.received == []

  Decoder { model: AnyModel.new(settings, :receiver) }
}

// Adds the next bytes of the stream, which may be split anywhere.
pub fn Decoder.push(edit self, bytes: [u8]) {
  claim @unread() == (old self).unread() + bytes
    and @reader.bit_offset % 8 == old @reader.bit_offset % 8
  claim @received == old @received + bytes
  claim never panics except [too_long]
  claim before too_long() { old @received.size > 1 << 59 }

  @reader.push(bytes)
  @received = proof_only(@received + bytes)
}

// Decodes the next symbol. After the end or a failure, every later call has the same outcome.
pub inline fn Decoder.next(edit self) -> Decoded fails Damage {
  claim symbols_of(@events)
    == symbols_of(old @events) + if succeeds and result is :symbol(symbol) { [symbol] } else { [] }
  claim (succeeds and result is :end) == has_end(@events)
  claim if succeeds and result is :needs_input { @is_waiting() }
  claim if fails { @has_damage() }
  claim @settings() == (old self).settings()
    and @events.size >= old @events.size + Int(succeeds and result is :symbol(_))
  claim terminates
  claim never panics except ["deep recursion"]

  while not @reader.has_ended {
    decreases @reader.rest().size

    match @read_token() {
      :symbol(symbol) => return :symbol(symbol)
      :needs_input => return :needs_input
      :flush | :end => {}  // The caller doesn't see a flush, and the end stops the loop.
    }
  }

  :end
}

inline fn Decoder.read_token(edit self) -> Reading {
  proved require not @reader.has_ended
  claim if succeeds and event_for(result) is some(event) {
    @events == old @events + [event]
      and symbols_of(@events)
        == symbols_of(old @events) + (if event is :symbol(symbol) { [symbol] } else { [] })
      and @reader.rest().size < (old @reader).rest().size
  } else {
    @events == old @events and if fails { @has_damage() } else { @is_waiting() }
  }

  claim @settings() == (old self).settings()
  claim never panics except ["deep recursion"]

  proof only_sent_symbols_have_leaves(@events, @model.settings())
  reading = match edit @model {
    :narrow(narrow) => @reader.read_token(edit narrow)
    :wide(wide) => @reader.read_token(edit wide)
  }

  proof if event_for(reading) is some(event) { one_more(@events, event, @model.settings()) }
  @events = proof_only(if event_for(reading) is some(event) { @events + [event] } else { @events })
  reading
}

// The bytes that were pushed and haven't been fully read. After :end, they're whatever followed the
// stream.
pub fn Decoder.unread(self) -> [u8] {
  claim never panics

  @reader.unread()
}

// Lists the tree's leaves with their counts and codes, in the order of the codes.
pub fn Decoder.codebook(self) -> List<Entry> {
  claim lists(result, @tree())
  claim never panics

  @model.codebook()
}
