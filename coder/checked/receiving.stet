// The receiving end of a checked stream.

part receiving_proofs

import ../format { Event, PlainTree, are_sendable, has_end, state_after, stream_of }
import ../lemmas/limits { are_alike_within, short_streams_are_alike }
import ../lemmas/reading { starts_with_symbol }
import ../lemmas/streams { one_more, only_sent_symbols_have_leaves }
import ../model { AnyModel, Capacity, Entry, Settings, fitted_to_bits, lists }
import ../reader { Reader }
import ./block { Block, Count, Link, Position, max_block_size }
import ./frames { Scanner }
import ./history { History }

// Symbols that were lost: the position of the first, counting from 0, and how many there are.
pub data Gap { position: Int, count: Int }

Gap is Shown {
  fn text(self) -> Text {
    "the stream lacks {@count.with_noun("symbol", "symbols")} from position {@position}"
  }
}

// With :needs_input, push more bytes and ask again. :cut_short means that another stream began
// before this one's end.
pub type Received = symbol(u32) | gap(Gap) | needs_input | end | cut_short

pub data CapacityTooLarge { settings: Settings, max_capacity: Int }

CapacityTooLarge is Shown {
  fn text(self) -> Text {
    "the stream's capacity is {@settings.capacity}, and max_capacity is {@max_capacity}"
  }
}

pub type Stop = end | cut_short | too_large(Settings)

pub type Bits = Int where it >= 0

// A stream of this many bits could use all the room that any settings allow.
const any_length: Bits = Int.max_value()

pub type CheckedDecoder {
  max_capacity: Capacity,
  scanner: Scanner = Scanner.new(),
  stop: Stop? = none,
  input: BlockReader,
}
  claim @stop is none or @input.left == 0
  claim @stop is not none or not @input.began_at_the_end()
  claim @input.model.settings().capacity <= @max_capacity

pub fn CheckedDecoder.new(max_capacity: Capacity = 1 << 16) -> CheckedDecoder {
  claim never panics
  claim position_of(result) == 0 and max_bits_of(result) == any_length

  with_room(max_capacity, max_bits: any_length)
}

// It only reserves the room that a stream of max_bits could use.
pub fn with_room(max_capacity: Capacity, max_bits: Bits) -> CheckedDecoder {
  claim never panics
  claim position_of(result) == 0 and result.unread() == []
  claim max_bits_of(result) == max_bits and bits_held_by(result) == 0

  // This has the starting tree, and stands in until the stream's settings are known.
  model = AnyModel.new(Settings { capacity: 1, halving_period: 1 }, :receiver)
  CheckedDecoder { max_capacity, input: BlockReader { max_bits, model } }
}

// Adds the next bytes from the channel, which may be split anywhere.
pub fn CheckedDecoder.push(edit self, bytes: [u8]) {
  claim @unread() == (old self).unread() + bytes
  claim identical(@input, old @input) and @stop == old @stop
  claim never panics

  @scanner.push(bytes)
}

// Returns the next symbol, or the gap before it. After the end, a cut or a failure, every later
// call has the same outcome.
pub inline fn CheckedDecoder.next(edit self) -> Received fails CapacityTooLarge {
  spec position = position_of(old self)

  // Each position is reported once, in order, as a symbol or in a gap.
  claim if succeeds and result is :gap(gap) {
    gap.position == position and gap.count >= 1 and position_of(self) == position + gap.count
  } else {
    position_of(self) == position + Int(succeeds and result is :symbol(_))
  }

  // A symbol is the one that was sent at its position, and leaves the tree that the sender had.
  claim every sent: History {
    if succeeds and result is :symbol(symbol) and is_reading(self, sent) {
      position < sent.puts.size
        and symbol == sent.puts[position].symbol
        and tree_of(self) == state_after(sent.counted(position + 1), sent.settings).tree
    }
  }

  // If no damage has passed the check now, none had before.
  claim every sent: History { not is_reading(self, sent) or is_reading(old self, sent) }

  // Once it has stopped, nothing changes.
  claim if old @stop is not none { identical(self, old self) }
  claim (succeeds and result is :end) == (@stop == some(:end) and position_of(self) == position)
  claim (succeeds and result is :cut_short) == (@stop == some(:cut_short))
  claim fails == (@stop is some(:too_large(_)))
  claim if succeeds and result is (:symbol(_) | :gap(_)) { backlog_of(self) < backlog_of(old self) }
  claim bits_held_by(self) <= bits_held_by(old self) and max_bits_of(self) == max_bits_of(old self)
  claim never panics except ["deep recursion"]
  claim terminates

  loop {
    invariant position_of(self) == position and backlog_of(self) <= backlog_of(old self)
    decreases backlog_of(self) + Int(@stop is none)

    if @input.left > 0 {
      if @input.read_symbol() is some(symbol) { return :symbol(symbol) }
      continue
    }

    match @stop {
      none => if @take_frame() is some(received) { return received }
      some(:end) => return :end
      some(:cut_short) => return :cut_short
      some(:too_large(settings)) => fail CapacityTooLarge { settings, max_capacity: @max_capacity }
    }
  }
}

// The bytes that it has neither used nor skipped. After :end, they're whatever followed the stream.
// After :cut_short or a failure, they start at the entry point that stopped it.
pub fn CheckedDecoder.unread(self) -> [u8] {
  claim never panics

  @scanner.unread()
}

// Lists the tree's leaves with their counts and codes, in the order of the codes.
pub fn CheckedDecoder.codebook(self) -> List<Entry> {
  claim lists(result, tree_of(self))
  claim never panics

  @input.model.codebook()
}

// The number of the stream that it's reading, once it has used an entry point.
pub fn stream_number_of(receiver: CheckedDecoder) -> u32? {
  (try receiver.input.first).setup.framing.stream_number
}

// Uses the next frame, skips it or stops at it. Returns none if there's nothing to report yet.
fn CheckedDecoder.take_frame(edit self) -> Received? {
  proved require @stop is none, @input.left == 0

  spec position = position_of(old self)
  claim if result is some(:gap(gap)) {
    gap.position == position
      and gap.count >= 1
      and position_of(self) == position + gap.count
      and (@stop is none or @stop == some(:end))
  } else {
    position_of(self) == position
      and (result is none or (result == some(:needs_input) and @stop is none))
  }

  claim backlog_of(self)
    <= backlog_of(old self) - Int(result is some(:gap(_)) or (result is none and @stop is none))
  claim bits_held_by(self) <= bits_held_by(old self) and max_bits_of(self) == max_bits_of(old self)
  claim every sent: History { not is_reading(self, sent) or is_reading(old self, sent) }
  claim never panics
  claim terminates

  body = @scanner.find_body() else return :needs_input
  (found, check) = Block.read(body, @input.link) else {
    @scanner.pass_frame()
    return none
  }

  match verdict_on(found, @input.first, @input.position, @max_capacity) {
    :stop_before(stop) => {
      @stop = stop
      return none
    }
    :skip => {
      @scanner.pass_frame()
      return none
    }
    :stop_after => @stop = :end
    :read => {}
  }

  @scanner.pass_frame()
  gap = Gap { position: @input.position, count: found.position - @input.position }
  @input.begin(found, check)
  if gap.count > 0 { :gap(gap) } else { none }
}

// A receiver uses an end and stops after it. Any other block that stops it is left unread.
pub type Verdict = read | skip | stop_after | stop_before(Stop)

// What a receiver does with an intact block, given the first one that it used and the position of
// the symbol that it expects. This is the table under "Receiving" in CHECKED.md.
pub fn verdict_on(
  found: Block,
  first: Block?,
  position: Position,
  max_capacity: Capacity,
) -> Verdict {
  if first is some(known) and found.is_foreign_to(known) { return :stop_before(:cut_short) }

  settings = found.setup.settings
  if settings.capacity > max_capacity { return :stop_before(:too_large(settings)) }
  if not found.can_come_at(position) { return :skip }
  if found.is_end() { :stop_after } else { :read }
}

// Reads the symbols of each block that it's given.
type BlockReader {
  max_bits: Bits,          // Its tables only have the room that this many bits could use.
  first: Block? = none,    // The first block that it used, whose setup is the stream's.
  link: Link? = none,      // From the last block. It's none while only an entry point will do.
  position: Position = 0,  // Of the next symbol.
  left: Count = 0,         // The symbols of this block that are still to be given.
  model: AnyModel,
  reader: Reader = Reader.of([]),

  // For the proofs: what the model has counted since its restart, and every block so far.
  counted: ProofOnly<List<Event>> = proof_only([]),
  used: ProofOnly<List<Block>> = proof_only([]),
}
  claim @model.can_be(:receiver) and @position + @left <= Int.max_value()
  claim @left == 0 or (@link is not none and not @reader.has_ended)
  claim if @link is some(link) { link.setup == @first?.setup and not @began_at_the_end() }
  claim if @settings() is some(settings) {
    @model.settings() == fitted_to_bits(settings, @max_bits)
  }
  claim if @link is not none {
    @model.state() == state_after(@counted, @model.settings())
      and are_sendable(@counted, @model.settings())
      and not has_end(@counted)
      and stream_of(@counted, @model.settings()).size + @reader.rest().size <= code_bits(@used)
  }

  claim every sent: History { not @is_reading(sent) or @is_in_step(sent) }

fn BlockReader.begin(edit self, take found: Block, check: u32) {
  proved require @left == 0, found.can_come_at(@position), found.can_follow(@link)
  proved require @first is none or @first?.setup == found.setup, not @began_at_the_end()
  claim found.is_end() or not @began_at_the_end()
  claim @position == found.position and @left == found.count
  claim @model.settings() == (old @model).settings()
    or @model.settings().capacity <= found.setup.settings.capacity
  claim code_bits(@used) <= code_bits(old @used) + 8 * found.codes.size
  claim every sent: History { not @is_reading(sent) or (old self).is_reading(sent) }
  claim never panics

  is_first = @first is none
  if is_first { @first = found }
  @position = found.position

  // The end has no symbols, so it needs no tables, and leaves the tree as it is.
  if found.is_end() {
    @link = none
    return
  }

  if is_first {
    @model = AnyModel.new(fitted_to_bits(found.setup.settings, @max_bits), :receiver)
  } else if found.is_entry_point {
    @model.restart()
  }

  @counted = proof_only(if found.is_entry_point { [] } else { @counted })
  @used = proof_only(@used + [found])
  @link = Link { setup: found.setup, check }
  @left = found.count
  @reader = Reader.of(take found.codes)
}

// If the block's codes can't be read, it passed its check though no sender wrote it. Then this
// returns none and drops the rest of it, which the next gap will cover.
inline fn BlockReader.read_symbol(edit self) -> u32? {
  proved require @left > 0

  spec position = old @position
  claim @position == position + Int(result is not none) and @left < old @left
  claim @model.settings() == (old @model).settings()
  claim every sent: History {
    if @is_reading(sent) {
      position < sent.puts.size
        and result == sent.puts[position].symbol
        and @model.state() == state_after(sent.counted(position + 1), @model.settings())
        and @model.state().tree == state_after(sent.counted(position + 1), sent.settings).tree
    }
  }

  claim never panics except ["deep recursion"]
  claim terminates

  spec settings = @model.settings()
  proof only_sent_symbols_have_leaves(@counted, settings)
  proof if @has_room() and @settings() is some(stated) {
    short_streams_are_alike(@counted, settings, stated, code_bits(@used))
  }

  prove every sent: History {
    if @is_reading(sent) {
      starts_with_symbol(@model.state().tree, settings, sent.puts[position].symbol, @reader.rest())
    }
  } by {
    one_more(@counted, :symbol(sent.puts[position].symbol), sent.settings)
  }

  symbol = @reader.read_symbol(edit @model) else {
    @left = 0
    @link = none
    return none
  }

  proof one_more(@counted, :symbol(symbol), settings)
  @counted = proof_only(@counted + [:symbol(symbol)])
  proof if @has_room() and @settings() is some(stated) {
    short_streams_are_alike(@counted, settings, stated, code_bits(@used))
  }

  @left -= 1
  @position += 1
  symbol
}
