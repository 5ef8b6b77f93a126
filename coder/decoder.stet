// The receiving end of a stream.

import cursor/bits
import ./cells { Cell }
import ./format {
  Event, PlainTree, are_sendable, code_of, has_end, spelled, state_after, stream_of, symbols_of,
  unpacked,
}
import ./lemmas/limits { are_alike_within, only_the_width_is_read, short_streams_are_alike }
import ./lemmas/reading {
  an_event_is_taken, good_streams_are_read, is_damaged, is_short, known_symbols_are_not_escaped,
  leads_to, marks_are_padded, marks_end_in_a_flag, only_a_symbol_fits, starts_with_symbol,
  too_few_bits,
}
import ./lemmas/spelling { top_bits_fit, values_spell_their_codes, windows_show_the_input }
import ./lemmas/streams { one_more, only_sent_symbols_have_leaves, symbols_fit }
import ./model {
  AnyModel, Entry, Model, Settings, Token, escape_leaf, lists, mark_leaf, numbers_tell_tokens,
}

// With :needs_input, nothing is lost: push more bytes and ask again. If there are no more, the
// stream was cut short.
pub type Decoded = symbol(u32) | needs_input | end

// Bits that no encoder with these settings writes. Each case says at which bit they start.
pub type Damage =
  | known_symbol_escaped(Int)  // Accepting it would give one symbol two leaves.
  | bad_padding(Int)           // Accepting it would let most noise pass for the end of a stream.

Damage is Shown {
  fn text(self) -> Text {
    found = match self {
      :known_symbol_escaped(bit) => "the escape at bit {bit} has a symbol that isn't new"
      :bad_padding(bit) => "the mark at bit {bit} isn't padded with zeros"
    }

    "{found}, so the stream is damaged or was written with other settings"
  }
}

pub type Decoder {
  model: AnyModel,
  reader: Reader = Reader {},

  // For the proofs: every event that it has read, and every byte that it has been given.
  pub readonly events: ProofOnly<List<Event>> = proof_only([]),
  pub readonly received: ProofOnly<List<u8>> = proof_only([]),
}
  // Whatever the bytes are, it has only read what a sender would write, and holds that sender's
  // tree.
  claim unpacked(@received) == stream_of(@events, @model.settings()) + @reader.rest()
  claim @model.state() == state_after(@events, @model.settings())
  claim @model.can_be(:receiver) and are_sendable(@events, @model.settings())
  claim @reader.has_ended == has_end(@events)
  claim @reader.bytes_dropped + @reader.input.size == @received.size
  claim @reader.position % 8 == stream_of(@events, @model.settings()).size % 8

pub spec fn Decoder.settings(self) -> Settings { @model.settings() }

spec fn Decoder.tree(self) -> PlainTree { @model.state().tree }

pub spec fn Decoder.has_tree_after(self, events: [Event]) -> Bool {
  @tree() == state_after(events, @settings()).tree
}

// The bits that it hasn't read are too few for any event.
pub spec fn Decoder.is_waiting(self) -> Bool {
  not has_end(@events) and is_short(@tree(), @settings(), @reader.position % 8, @reader.rest())
}

// No event starts with them.
pub spec fn Decoder.has_damage(self) -> Bool {
  is_damaged(@tree(), @settings(), @reader.position % 8, @reader.rest())
}

// Any bytes that were sent will do, however they were split or cut.
pub proof fn decoders_read_good_streams(receiver: Decoder, sent: [Event], settings: Settings) {
  spec stream = stream_of(sent, settings)

  require are_sendable(sent, settings), unpacked(receiver.received).is_prefix_of(stream)
  require are_alike_within(receiver.settings(), settings, 8 * receiver.received.size)

  claim receiver.events.is_prefix_of(sent) and not receiver.has_damage()
  claim receiver.tree() == state_after(sent[..receiver.events.size], settings).tree
  claim if has_end(receiver.events) {
    receiver.events == sent and unpacked(receiver.received) == stream and receiver.unread() == []
  }

  claim if receiver.is_waiting() and unpacked(receiver.received) == stream {
    receiver.events == sent
  }

  rest = receiver.reader.rest()
  short_streams_are_alike(
    receiver.events,
    receiver.settings(),
    settings,
    8 * receiver.received.size,
  )
  only_the_width_is_read(
    receiver.tree(),
    receiver.settings(),
    settings,
    receiver.reader.position % 8,
    rest,
  )
  good_streams_are_read(receiver.events, rest, sent, settings)
}

// And with any bytes at all, what it has read is a stream that starts them.
pub proof fn decoders_follow_the_format(receiver: Decoder) {
  spec stream = stream_of(receiver.events, receiver.settings())
  claim are_sendable(receiver.events, receiver.settings())
    and stream.is_prefix_of(unpacked(receiver.received))
  claim receiver.tree() == state_after(receiver.events, receiver.settings()).tree
  claim if receiver.is_waiting() { not has_end(receiver.events) }
  claim receiver.unread() != [] or stream == unpacked(receiver.received)
}

pub fn Decoder.new(settings: Settings = Settings {}) -> Decoder {
  claim never panics
  claim result.settings() == settings and result.events == [] and result.received == []

  Decoder { model: AnyModel.new(settings, :receiver) }
}

// Adds the next bytes of the stream, which may be split anywhere.
pub fn Decoder.push(edit self, bytes: [u8]) {
  claim @unread() == (old self).unread() + bytes
    and @reader.position % 8 == old @reader.position % 8
  claim @received == old @received + bytes
  claim never panics except [too_long]
  claim before too_long() { old @received.size > 1 << 59 }

  @reader.push(bytes)
  @received = proof_only(@received + bytes)
}

// Decodes the next symbol. After the end or a failure, every later call has the same outcome.
pub inline fn Decoder.next(edit self) -> Decoded fails Damage {
  claim symbols_of(@events)
    == symbols_of(old @events) + if succeeds and result is :symbol(symbol) { [symbol] } else { [] }
  claim (succeeds and result is :end) == has_end(@events)
  claim if succeeds and result is :needs_input { @is_waiting() }
  claim if fails { @has_damage() }
  claim @settings() == (old self).settings()
    and @events.size >= old @events.size + Int(succeeds and result is :symbol(_))
  claim terminates
  claim never panics except ["deep recursion"]

  while not @reader.has_ended {
    decreases @reader.rest().size

    if @read_token() is some(decoded) { return decoded }
  }

  :end
}

// Returns none for a flush, which the caller doesn't see.
inline fn Decoder.read_token(edit self) -> Decoded? {
  proved require not @reader.has_ended
  claim if succeeds and event_for(result) is some(event) {
    @events == old @events + [event]
      and symbols_of(@events)
        == symbols_of(old @events) + (if event is :symbol(symbol) { [symbol] } else { [] })
      and @reader.rest().size < (old @reader).rest().size
  } else {
    @events == old @events and if fails { @has_damage() } else { @is_waiting() }
  }

  claim @settings() == (old self).settings()
  claim never panics except ["deep recursion"]

  proof only_sent_symbols_have_leaves(@events, @model.settings())
  token = match edit @model {
    :narrow(narrow) => @reader.read_token(edit narrow)
    :wide(wide) => @reader.read_token(edit wide)
  }

  proof if event_for(token) is some(event) { one_more(@events, event, @model.settings()) }
  @events = proof_only(if event_for(token) is some(event) { @events + [event] } else { @events })
  token
}

// The bytes that were pushed and haven't been fully read. After :end, they're whatever followed the
// stream.
pub fn Decoder.unread(self) -> [u8] {
  claim never panics

  @reader.unread()
}

// Lists the tree's leaves with their counts and codes, in the order of the codes.
pub fn Decoder.codebook(self) -> List<Entry> {
  claim lists(result, @tree())
  claim never panics

  @model.codebook()
}

type Position = Int where 0 <= it <= 1 << 59

// Damage couldn't say where it was, in bits, if a stream were much longer.
pub fn too_long() -> never { panic("a stream has at most 2^59 bytes") }

pub type Reader {
  input: List<u8> = [],
  position: Position = 0,       // In bits, from the start of input.
  bytes_dropped: Position = 0,  // How much of the stream came before input.
  has_ended: Bool = false,
}
  // Nothing is decoded from bits that haven't arrived.
  claim 0 <= @position <= 8 * @input.size

pub spec fn Reader.rest(self) -> [Bool] { unpacked(@input)[@position..] }

spec fn event_for(token: Decoded?) -> Event? {
  match token {
    none => :flush
    some(:symbol(symbol)) => :symbol(symbol)
    some(:end) => :end
    some(:needs_input) => none
  }
}

// It has moved past an event's bits and counted it, or else is still short of one.
spec fn Reader.has_read<C: Cell>(
  self,
  model: Model<C>,
  before: Reader,
  model_before: Model<C>,
  token: Decoded?,
) -> Bool {
  settings = model_before.settings
  tree = model_before.tree.plain
  event = event_for(token) else return is_short(tree, settings, before.position % 8, before.rest())
  taken = tree.bits_for(event, settings, before.position % 8)
  event.fits(settings)
    and before.rest() == taken + @rest()
    and @position == before.position + taken.size
    and taken.size > 0
    and @has_ended == (event is :end)
    and model.is_lasting()
    and model.settings == settings
    and model.state()
      == if event is :end {
        model_before.state()
      } else {
        model_before.state().after(event.token(), settings)
      }
}

spec fn Reader.is_damaged<C: Cell>(self, model: Model<C>) -> Bool {
  is_damaged(model.tree.plain, model.settings, @position % 8, @rest())
}

// The code of this token comes next, and ends at `code_end`.
spec fn Reader.is_at<C: Cell>(self, model: Model<C>, token: Token, code_end: Int) -> Bool {
  not @has_ended
    and model.is_lasting()
    and leads_to(model.tree.plain, model.settings, token, @rest())
    and code_end == @position + model.tree.plain.code_for(token).size
    and @position < code_end <= @position + 64
}

pub fn Reader.of(take input: List<u8>) -> Reader {
  claim result.rest() == unpacked(input) and result.is_open()
  claim never panics

  Reader { input }
}

pub spec fn Reader.is_open(self) -> Bool { not @has_ended }

// Reads a symbol of a checked block, and returns none if anything else comes next.
pub inline fn Reader.read_symbol(edit self, edit model: AnyModel) -> u32? {
  proved require model.can_be(:receiver),
    symbols_fit(model.state().tree, model.settings()),
    @is_open()

  spec settings = (old model).settings()
  spec tree = (old model).state().tree
  spec rest = (old self).rest()
  claim model.can_be(:receiver) and model.settings() == settings
  claim if result is some(symbol) {
    symbol < 1 << settings.symbol_bits
      and @is_open()
      and rest == tree.bits_for(:symbol(symbol), settings, 0) + @rest()
      and model.state() == (old model).state().after(:symbol(symbol), settings)
  }

  claim every symbol: u32 {
    result == symbol or not starts_with_symbol(tree, settings, symbol, rest)
  }

  claim never panics except ["deep recursion"]
  claim terminates

  spec offset = @position % 8
  token = match edit model {
    :narrow(narrow) => @read_token(edit narrow)
    :wide(wide) => @read_token(edit wide)
  } catch _ {
    Decoded.needs_input
  }

  prove every symbol: u32 {
    if starts_with_symbol(tree, settings, symbol, rest) { token == some(:symbol(symbol)) }
  } by {
    only_a_symbol_fits(
      tree,
      settings,
      symbol,
      offset,
      rest,
      event_for(token) else Event.symbol(symbol),
    )
  }

  if token is some(:symbol(symbol)) { symbol } else { none }
}

fn Reader.unread(self) -> [u8] { @input[@position / 8..] }

fn Reader.push(edit self, bytes: [u8]) {
  claim @unread() == (old self).unread() + bytes and @position % 8 == old @position % 8
  claim @rest() == (old self).rest() + unpacked(bytes)
  claim @bytes_dropped + @input.size == old @bytes_dropped + old @input.size + bytes.size
  claim never panics except [too_long]
  claim before too_long() { old @bytes_dropped + old @input.size > 1 << 59 }

  // Waiting until half has been read keeps the moving of bytes linear in the stream's size.
  bytes_read = @position / 8
  if 2 * bytes_read >= @input.size {
    @input.remove_range(0, bytes_read)
    @position -= 8 * bytes_read
    @bytes_dropped = Position.of(@bytes_dropped + bytes_read) else too_long()
  }

  @input.extend(bytes)
}

fn Reader.read_token<C: Cell>(edit self, edit model: Model<C>) -> Decoded? {
  proved require model.is_lasting(), symbols_fit(model.tree.plain, model.settings), not @has_ended
  claim if fails { @is_damaged(model) } else { @has_read(model, old self, old model, result) }
  claim never panics except ["deep recursion"]

  // Part of a token, or a bad one, leaves no trace.
  claim if fails or result is some(:needs_input) {
    identical(self, old self) and identical(model, old model)
  }

  // Zeros stand in for missing bits. They can only lead to a code that ends beyond the input.
  window = bits.peek_at(@input, @position)
  (leaf, node, length) = model.tree.follow(window)
  code_end = @position + length
  spec token = model.token_at(node) else Token.mark
  spec code = code_of(model.tree.plain.contents, node)
  proof {
    numbers_tell_tokens(model, node)
    windows_show_the_input(window, @input, @position, length)
    values_spell_their_codes((window >> 1) >> (63 - length), code)
    prove @is_at(model, token, code_end)
  }

  if leaf == escape_leaf { return @read_new_symbol(edit model, code_end) }
  if leaf == mark_leaf { return @read_mark(edit model, code_end) }
  if code_end > 8 * @input.size {
    proof too_few_bits(model.tree.plain, model.settings, token, @position % 8, @rest())
    return :needs_input
  }

  proof an_event_is_taken(code, [], @rest())
  @position = code_end
  symbol = model.symbol_at(leaf)
  model.record(node)
  :symbol(symbol)
}

fn Reader.read_new_symbol<C: Cell>(edit self, edit model: Model<C>, start: Int) -> Decoded {
  proved require @is_at(model, :escape, start)
  claim if fails { @is_damaged(model) } else { @has_read(model, old self, old model, result) }
  claim if fails or result is :needs_input {
    identical(self, old self) and identical(model, old model)
  }

  claim never panics except ["deep recursion"]

  spec tree = model.tree.plain
  end = start + model.settings.symbol_bits
  symbol = @bits_between(start, end) else {
    proof too_few_bits(tree, model.settings, :escape, @position % 8, @rest())
    return :needs_input
  }

  if model.leaf_of(symbol) is not none {
    proof known_symbols_are_not_escaped(tree, model.settings, symbol, @position % 8, @rest())
    fail Damage.known_symbol_escaped(@stream_position())
  }

  @position = end
  model.admit(symbol)
  :symbol(symbol)
}

fn Reader.read_mark<C: Cell>(edit self, edit model: Model<C>, start: Int) -> Decoded? {
  proved require @is_at(model, :mark, start)
  claim if fails { @is_damaged(model) } else { @has_read(model, old self, old model, result) }
  claim if fails or result is some(:needs_input) {
    identical(self, old self) and identical(model, old model)
  }

  claim never panics except ["deep recursion"]

  spec tree = model.tree.plain
  spec zeros = 7 - start % 8
  end = (start + 1).round_up(8)
  prove end == start + zeros + 1 and (@position % 8 + tree.code_for(:mark).size) % 8 == start % 8
  rest_of_byte = @bits_between(start, end) else {
    proof too_few_bits(tree, model.settings, :mark, @position % 8, @rest())
    return :needs_input
  }

  end_flag = u32(1) << (end - start - 1)

  if rest_of_byte % end_flag != 0 {
    proof marks_are_padded(tree, model.settings, rest_of_byte, @position % 8, @rest())
    fail Damage.bad_padding(@stream_position())
  }

  proof {
    prove rest_of_byte == u64(rest_of_byte == end_flag) <<% zeros
    marks_end_in_a_flag(rest_of_byte == end_flag, zeros)
  }

  @position = end
  @has_ended = rest_of_byte == end_flag
  if @has_ended { return :end }
  model.record(model.node_of_fixed(mark_leaf))
  none
}

// Returns none if they haven't all arrived.
fn Reader.bits_between(self, start: Int, end: Int) -> u32? {
  require 1 <= end - start <= 32
  proved require start >= 0
  claim never panics
  claim if result is some(number) {
    end <= 8 * @input.size
      and number < 1 << (end - start)
      and spelled(number, end - start) == unpacked(@input)[start..end]
  } else {
    end > 8 * @input.size
  }

  if end > 8 * @input.size { return none }
  window = bits.peek_at(@input, start)
  proof windows_show_the_input(window, @input, start, end - start)
  proof top_bits_fit(window, end - start)
  u32(window >> (64 - (end - start)))
}

fn Reader.stream_position(self) -> Int { 8 * @bytes_dropped + @position }
