// The sending end of a stream.

import ./cells { Cell }
import ./format {
  Event, are_sendable, events_of, has_end, spelled, state_after, stream_of, unpacked,
}
import ./lemmas/spelling { values_spell_their_codes }
import ./lemmas/streams { a_symbol_gets_a_leaf, more_symbols, one_more, streams_grow }
import ./model { AnyModel, Entry, Model, Settings, SymbolBits, escape_leaf, lists, mark_leaf }
import ./tree { Leaf }
import ./writer { Writer, max_writes }

// Symbols wait until there are this many, or their bytes are asked for. What a batch needs from
// memory can then be fetched all at once. A symbol takes up to three of the Writer's max_writes.
pub const batch_size = 64

pub data SymbolTooWide { symbol: u32, symbol_bits: Int }

SymbolTooWide is Shown {
  fn text(self) -> Text {
    "symbol {@symbol} doesn't fit in symbol_bits, which is {@symbol_bits}"
  }
}

// It's unique so that a symbol can't be put after the stream has been finished.
pub unique type Encoder {
  symbol_bits: SymbolBits,
  output: Output,
  waiting: [u32; batch_size] = [0; batch_size],
  waiting_size: Size = 0,
  is_flushed: Bool = true,
}
  // A symbol is refused by the same width that it would be spelled out in.
  claim @symbol_bits == @output.model.settings().symbol_bits
  claim @waiting_size < batch_size
    and every at in 0..@waiting_size { @waiting[at] < 1 << @symbol_bits }
  claim not has_end(@output.events)
  claim if @is_flushed { @waiting_size == 0 and @output.writer.held_back() == 0 }

pub spec fn Encoder.settings(self) -> Settings { @output.model.settings() }

// Every symbol and flush so far.
pub spec fn Encoder.events(self) -> [Event] {
  @output.events + events_of(@waiting[..@waiting_size])
}

// Every byte that it has returned.
pub spec fn Encoder.sent(self) -> [u8] { @output.sent }

pub fn Encoder.new(settings: Settings = Settings {}) -> Encoder {
  claim never panics
  claim result.settings() == settings and result.events() == [] and result.sent() == []

  Encoder {
    symbol_bits: settings.symbol_bits,
    output: Output { model: AnyModel.new(settings, :sender) },
  }
}

// Adds a symbol to the stream. One that's refused changes nothing, so the stream can go on.
pub inline fn Encoder.put(edit self, symbol: u32) fails SymbolTooWide {
  claim fails == (symbol >= 1 << @settings().symbol_bits)
  claim if fails { identical(self, old self) }
  claim if succeeds { @events() == (old self).events() + [:symbol(symbol)] }
  claim if succeeds {
    state_after(@events(), @settings()).tree.has(:symbol(symbol))
  }

  claim @settings() == (old self).settings() and @sent() == (old self).sent()
  claim never panics except ["deep recursion"]

  if Int(symbol) >= 1 << @symbol_bits { fail SymbolTooWide { symbol, symbol_bits: @symbol_bits } }

  proof a_symbol_gets_a_leaf(@events(), symbol, @settings())
  @is_flushed = false
  @waiting[@waiting_size] = symbol
  @waiting_size += 1
  if @waiting_size == batch_size {
    @output.write_symbols(@waiting[..@waiting_size])
    @waiting_size = 0
  }
}

// Returns the bytes that are ready, at no cost to the stream. Up to 31 bits stay behind, so the
// receiver may not get the last few symbols yet.
pub fn Encoder.take_bytes(edit self) -> List<u8> {
  spec stream = stream_of((old self).events(), (old self).settings())
  claim @settings() == (old self).settings()
    and @events() == (old self).events()
    and @sent() == (old self).sent() + result
  claim unpacked(@sent()).is_prefix_of(stream) and stream.size - 8 * @sent().size <= 31
  claim never panics except ["deep recursion"]

  @write_waiting()
  @output.take_bytes()
}

// Returns all the bytes that the receiver still needs for the symbols so far, and leaves the stream
// open. That costs a mark and 1 to 8 bits, unless nothing has been put since the last flush.
pub fn Encoder.flush(edit self) -> List<u8> {
  claim @settings() == (old self).settings() and @sent() == (old self).sent() + result
  claim @events() == (old self).events() + if old @is_flushed { [] } else { [:flush] }
  claim unpacked(@sent()) == stream_of(@events(), @settings())
  claim never panics except ["deep recursion"]

  if not @is_flushed {
    @write_waiting()
    @output.write_mark(is_end: false)
    @is_flushed = true
  }

  @output.take_bytes()
}

// Ends the stream, and returns the bytes that haven't been taken.
pub fn Encoder.finish(take self) -> List<u8> {
  claim unpacked(@sent() + result) == stream_of(@events() + [:end], @settings())
  claim never panics except ["deep recursion"]

  @write_waiting()
  var output = take @output
  output.write_mark(is_end: true)
  output.take_bytes()
}

// Lists the tree's leaves with their counts and codes, in the order of the codes.
pub fn Encoder.codebook(self) -> List<Entry> {
  claim lists(result, state_after(@events(), @settings()).tree)
  claim never panics except ["deep recursion"]

  proof more_symbols(@output.events, @waiting[..@waiting_size], @settings())
  @output.model.codebook_after(@waiting[..@waiting_size])
}

// Whatever it has returned so far starts the stream of FORMAT.md.
pub proof fn encoders_follow_the_format(sender: Encoder) {
  claim are_sendable(sender.events(), sender.settings()) and not has_end(sender.events())
  claim unpacked(sender.sent()).is_prefix_of(stream_of(sender.events(), sender.settings()))

  streams_grow(sender.events(), sender.output.events.size, sender.settings())
}

fn Encoder.write_waiting(edit self) {
  claim @output.events == (old self).events() and @events() == @output.events
  claim @settings() == (old self).settings() and @sent() == (old self).sent() and @waiting_size == 0
  claim never panics except ["deep recursion"]

  @output.write_symbols(@waiting[..@waiting_size])
  @waiting_size = 0
}

// The part of a stream that has been turned into bits.
type Output {
  model: AnyModel,
  writer: Writer = Writer.new(),
  events: ProofOnly<List<Event>> = proof_only([]),
  sent: ProofOnly<List<u8>> = proof_only([]),
}
  // The sender's tree and its bits are those of FORMAT.md.
  claim @model.state() == state_after(@events, @model.settings())
  claim unpacked(@sent) + @writer.pending() == stream_of(@events, @model.settings())
  claim @model.can_be(:sender) and are_sendable(@events, @model.settings())
  claim @writer.room() == max_writes and @writer.held_back() <= 31

fn Output.write_symbols(edit self, symbols: [u32]) {
  proved require not has_end(@events), symbols.size <= batch_size
  proved require every symbol in symbols { symbol < 1 << @model.settings().symbol_bits }
  claim @events == old @events + events_of(symbols) and @model.settings() == (old @model).settings()
  claim symbols.size > 0 or @writer.held_back() <= (old @writer).held_back()
  claim never panics except ["deep recursion"]

  sent: ProofOnly<List<Bool>> = proof_only(unpacked(@sent))
  match edit @model {
    :narrow(narrow) => write_symbols(edit @writer, edit narrow, symbols, @events, sent)
    :wide(wide) => write_symbols(edit @writer, edit wide, symbols, @events, sent)
  }

  @events = proof_only(@events + events_of(symbols))
}

fn Output.write_mark(edit self, is_end: Bool) {
  proved require not has_end(@events)
  claim @events == old @events + [mark_event(is_end)]
    and @model.settings() == (old @model).settings()
  claim @writer.held_back() == 0
  claim never panics except ["deep recursion"]

  sent: ProofOnly<List<Bool>> = proof_only(unpacked(@sent))
  match edit @model {
    :narrow(narrow) => write_mark(edit @writer, edit narrow, is_end, @events, sent)
    :wide(wide) => write_mark(edit @writer, edit wide, is_end, @events, sent)
  }

  @events = proof_only(@events + [mark_event(is_end)])
}

fn Output.take_bytes(edit self) -> List<u8> {
  claim @sent == old @sent + result
    and @writer.pending().size == @writer.held_back() == (old @writer).held_back()
  claim never panics

  bytes = @writer.take_output()
  @sent = proof_only(@sent + bytes)
  bytes
}

spec fn mark_event(is_end: Bool) -> Event {
  if is_end { :end } else { :flush }
}

// `sent` is the bits that have left the writer.
pub spec fn has_written<C: Cell>(
  writer: Writer,
  model: Model<C>,
  events: [Event],
  sent: [Bool],
) -> Bool {
  model.is_lasting()
    and model.is_sender()
    and model.state() == state_after(events, model.settings)
    and sent + writer.pending() == stream_of(events, model.settings)
}

pub simd fn write_symbols<C: Cell>(
  edit writer: Writer,
  edit model: Model<C>,
  symbols: [u32],
  events: ProofOnly<List<Event>>,
  sent: ProofOnly<List<Bool>>,
) {
  require symbols.size <= batch_size
  proved require has_written(writer, model, events, sent), writer.room() == max_writes
  proved require every symbol in symbols { symbol < 1 << model.settings.symbol_bits }
  claim has_written(writer, model, events + events_of(symbols), sent)
    and model.settings == old model.settings
  claim writer.room() == max_writes and writer.held_back() <= 31
  claim symbols.size > 0 or writer.held_back() <= (old writer).held_back()
  claim never panics except ["deep recursion"]

  var guesses = [escape_leaf; batch_size]
  model.look_ahead(symbols, edit guesses[..symbols.size])
  for index, symbol in symbols {
    invariant model.is_like(old model) and writer.room() >= max_writes - 3 * index

    write_symbol(
      edit writer,
      edit model,
      symbol,
      guesses[index],
      proof_only(events + events_of(symbols[..index])),
      sent,
    )
  }

  writer.commit()
}

inline fn write_symbol<C: Cell>(
  edit writer: Writer,
  edit model: Model<C>,
  symbol: u32,
  guess: Leaf,
  events: ProofOnly<List<Event>>,
  sent: ProofOnly<List<Bool>>,
) {
  proved require has_written(writer, model, events, sent), writer.room() >= 3
  proved require symbol < 1 << model.settings.symbol_bits, model.can_guess(guess)
  claim has_written(writer, model, events + [:symbol(symbol)], sent) and model.is_like(old model)
  claim writer.room() >= (old writer).room() - 3
  claim never panics except ["deep recursion"]

  spec tree = model.tree.plain
  proof one_more(events, :symbol(symbol), model.settings)
  if model.node_of(symbol, guess) is some(node) {
    code = model.send(node)
    proof values_spell_their_codes(code.bits, tree.code_for(:symbol(symbol)))
    writer.write_code(code)
  } else {
    code = model.tree.code(model.node_of_fixed(escape_leaf))
    proof values_spell_their_codes(code.bits, tree.code_for(:escape))
    writer.write_code(code)
    writer.write(symbol, model.settings.symbol_bits)
    model.admit(symbol)
  }
}

fn write_mark<C: Cell>(
  edit writer: Writer,
  edit model: Model<C>,
  is_end: Bool,
  events: ProofOnly<List<Event>>,
  sent: ProofOnly<List<Bool>>,
) {
  proved require has_written(writer, model, events, sent), writer.room() == max_writes
  proved require sent.size % 8 == 0
  claim has_written(writer, model, events + [mark_event(is_end)], sent)
    and model.settings == old model.settings
  claim writer.room() == max_writes and writer.held_back() == 0
  claim never panics except ["deep recursion"]

  proof one_more(events, mark_event(is_end), model.settings)
  node = model.node_of_fixed(mark_leaf)
  code = model.tree.code(node)
  proof values_spell_their_codes(code.bits, model.tree.plain.code_for(:mark))
  writer.write_code(code)
  prove spelled(u64(is_end), 1) == [is_end]
  writer.write(u64(is_end), 1)
  prove (8 - writer.pending().size % 8) % 8
    == 7 - (stream_of(events, model.settings).size % 8 + code.length) % 8
  writer.pad()
  if not is_end { model.record(node) }
}
