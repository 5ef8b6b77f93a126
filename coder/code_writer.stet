// Turns symbols into bits with a Model, a batch at a time. Both senders write through this.

import ./cells { Cell }
import ./format {
  Event, are_sendable, events_of, has_end, spelled, state_after, stream_of, unpacked,
}
import ./lemmas/spelling { values_spell_their_codes }
import ./lemmas/streams { more_symbols, one_more, streams_grow }
import ./model { AnyModel, Entry, Model, Settings, escape_leaf, lists, mark_leaf }
import ./tree { Leaf }
import ./writer { Writer, max_writes }

// Symbols wait until there are this many, or their bytes are asked for. What a batch needs from
// memory can then be fetched all at once. A symbol takes up to three of the Writer's max_writes.
const batch_size = 64

pub type CodeWriter {
  model: AnyModel,
  writer: Writer = Writer.new(),
  waiting: [u32; batch_size] = [0; batch_size],
  waiting_size: Size = 0,

  // For the proofs: the events that the model has counted, and the bits that have been taken.
  counted: ProofOnly<List<Event>> = proof_only([]),
  pub readonly taken: ProofOnly<List<Bool>> = proof_only([]),
}
  // The sender's tree and its bits are those of FORMAT.md.
  claim @model.state() == state_after(@counted, @model.settings())
  claim @taken + @writer.pending() == stream_of(@counted, @model.settings())
  claim @model.can_be(:sender) and are_sendable(@counted, @model.settings())
  claim @writer.room() == max_writes and @writer.held_back() <= 31
  claim @waiting_size < batch_size
    and every at in 0..@waiting_size { @waiting[at] < 1 << @model.settings().symbol_bits }
  claim @waiting_size == 0 or not has_end(@counted)

pub spec fn CodeWriter.settings(self) -> Settings { @model.settings() }

// Every event so far, including the symbols that are waiting.
pub spec fn CodeWriter.events(self) -> [Event] { @counted + events_of(@waiting[..@waiting_size]) }

// The next `take_bytes` will leave no bits behind.
pub spec fn CodeWriter.holds_nothing_back(self) -> Bool {
  @waiting_size == 0 and @writer.held_back() == 0
}

// Every bit of those events has been taken.
pub spec fn CodeWriter.is_drained(self) -> Bool {
  @waiting_size == 0 and @writer.pending().size == 0
}

pub fn CodeWriter.new(settings: Settings) -> CodeWriter {
  claim result.settings() == settings and result.events() == []
  claim result.taken == [] and result.is_drained()
  claim never panics

  CodeWriter { model: AnyModel.new(settings, :sender) }
}

pub inline fn CodeWriter.put(edit self, symbol: u32) {
  proved require symbol < 1 << @settings().symbol_bits, not has_end(@events())
  claim @events() == (old self).events() + [:symbol(symbol)]
  claim @settings() == (old self).settings() and @taken == old @taken
  claim never panics except ["deep recursion"]

  @waiting[@waiting_size] = symbol
  if @waiting_size < batch_size - 1 { @waiting_size += 1 } else { @write_batch(batch_size) }
}

// Writes a flush or the end, which fills its last byte.
pub fn CodeWriter.put_mark(edit self, is_end: Bool) {
  proved require not has_end(@events()), @taken.size % 8 == 0
  claim @events() == (old self).events() + [mark_event(is_end)]
  claim @settings() == (old self).settings() and @taken == old @taken
  claim @holds_nothing_back()
  claim never panics except ["deep recursion"]

  @write_waiting()
  match edit @model {
    :narrow(narrow) => write_mark(edit @writer, edit narrow, is_end, @counted, @taken)
    :wide(wide) => write_mark(edit @writer, edit wide, is_end, @counted, @taken)
  }

  @counted = proof_only(@counted + [mark_event(is_end)])
}

// Returns the bytes that are ready. Up to 31 bits stay behind, but none do after a mark.
pub fn CodeWriter.take_bytes(edit self) -> List<u8> {
  spec stream = stream_of((old self).events(), (old self).settings())
  claim @events() == (old self).events() and @settings() == (old self).settings()
  claim @taken == old @taken + unpacked(result)
  claim @taken.is_prefix_of(stream) and stream.size - @taken.size <= 31
  claim if (old self).holds_nothing_back() { @is_drained() }
  claim never panics except ["deep recursion"]

  @write_waiting()
  bytes = @writer.take_output()
  @taken = proof_only(@taken + unpacked(bytes))
  bytes
}

// Returns all the bits that haven't been taken, with zeros to the end of the byte. This closes a
// checked block, where a mark would change the sender's tree between one symbol and the next.
pub fn CodeWriter.take_padded(edit self) -> List<u8> {
  spec stream = stream_of((old self).events(), (old self).settings())
  claim stream.is_prefix_of(old @taken + unpacked(result))
  claim (old @taken).size + 8 * result.size < stream.size + 8
  claim @events() == (old self).events() and @settings() == (old self).settings()
  claim @is_drained() and @taken == stream
  claim never panics except ["deep recursion"]

  @write_waiting()
  @taken = proof_only(@taken + @writer.pending())
  @writer.pad()
  @writer.take_output()
}

// Goes back to the starting tree, with no events.
pub fn CodeWriter.restart(edit self) {
  proved require @is_drained()
  claim @events() == [] and @is_drained() and @settings() == (old self).settings()
  claim never panics

  @model.restart()
  @counted = proof_only([])
  @taken = proof_only([])
}

pub fn CodeWriter.codebook(self) -> List<Entry> {
  claim lists(result, state_after(@events(), @settings()).tree)
  claim never panics except ["deep recursion"]

  proof more_symbols(@counted, @waiting[..@waiting_size], @settings())
  @model.codebook_after(@waiting[..@waiting_size])
}

// The bits that have been taken start the stream of FORMAT.md.
pub proof fn code_writers_follow_the_format(codes: CodeWriter) {
  spec stream = stream_of(codes.events(), codes.settings())
  claim are_sendable(codes.events(), codes.settings()) and codes.taken.is_prefix_of(stream)

  streams_grow(codes.events(), codes.counted.size, codes.settings())
}

inline fn CodeWriter.write_waiting(edit self) {
  claim @counted == (old self).events() and @waiting_size == 0
  claim @settings() == (old self).settings() and @taken == old @taken
  claim old @waiting_size > 0 or @writer.held_back() == (old @writer).held_back()
  claim never panics except ["deep recursion"]

  if @waiting_size > 0 { @write_batch(@waiting_size) }
}

// Writes the first `size` symbols of `waiting`, and empties it.
fn CodeWriter.write_batch(edit self, size: Size) {
  proved require size <= batch_size, not has_end(@counted)
  proved require every at in 0..size { @waiting[at] < 1 << @settings().symbol_bits }
  claim @counted == old @counted + events_of((old @waiting)[..size]) and @waiting_size == 0
  claim @settings() == (old self).settings() and @taken == old @taken
  claim never panics except ["deep recursion"]

  match edit @model {
    :narrow(narrow) => write_symbols(edit @writer, edit narrow, @waiting[..size], @counted, @taken)
    :wide(wide) => write_symbols(edit @writer, edit wide, @waiting[..size], @counted, @taken)
  }

  @counted = proof_only(@counted + events_of(@waiting[..size]))
  @waiting_size = 0
}

spec fn mark_event(is_end: Bool) -> Event {
  if is_end { :end } else { :flush }
}

// `sent` is the bits that have left the writer.
spec fn has_written<C: Cell>(
  writer: Writer,
  model: Model<C>,
  events: [Event],
  sent: [Bool],
) -> Bool {
  model.is_lasting()
    and model.is_sender()
    and model.state() == state_after(events, model.settings)
    and sent + writer.pending() == stream_of(events, model.settings)
}

simd fn write_symbols<C: Cell>(
  edit writer: Writer,
  edit model: Model<C>,
  symbols: [u32],
  events: ProofOnly<List<Event>>,
  sent: ProofOnly<List<Bool>>,
) {
  require symbols.size <= batch_size
  proved require has_written(writer, model, events, sent), writer.room() == max_writes
  proved require every symbol in symbols { symbol < 1 << model.settings.symbol_bits }
  claim has_written(writer, model, events + events_of(symbols), sent)
    and model.settings == old model.settings
  claim writer.room() == max_writes and writer.held_back() <= 31
  claim symbols.size > 0 or writer.held_back() <= (old writer).held_back()
  claim never panics except ["deep recursion"]

  var guesses = [escape_leaf; batch_size]
  model.look_ahead(symbols, edit guesses[..symbols.size])
  for index, symbol in symbols {
    invariant model.is_like(old model) and writer.room() >= max_writes - 3 * index

    write_symbol(
      edit writer,
      edit model,
      symbol,
      guesses[index],
      proof_only(events + events_of(symbols[..index])),
      sent,
    )
  }

  writer.commit()
}

inline fn write_symbol<C: Cell>(
  edit writer: Writer,
  edit model: Model<C>,
  symbol: u32,
  guess: Leaf,
  events: ProofOnly<List<Event>>,
  sent: ProofOnly<List<Bool>>,
) {
  proved require has_written(writer, model, events, sent), writer.room() >= 3
  proved require symbol < 1 << model.settings.symbol_bits, model.can_guess(guess)
  claim has_written(writer, model, events + [:symbol(symbol)], sent) and model.is_like(old model)
  claim writer.room() >= (old writer).room() - 3
  claim never panics except ["deep recursion"]

  spec tree = model.tree.plain
  proof one_more(events, :symbol(symbol), model.settings)
  if model.node_of(symbol, guess) is some(node) {
    code = model.send(node)
    proof values_spell_their_codes(code.bits, tree.code_for(:symbol(symbol)))
    writer.write_code(code)
  } else {
    code = model.tree.code(model.node_of_fixed(escape_leaf))
    proof values_spell_their_codes(code.bits, tree.code_for(:escape))
    writer.write_code(code)
    writer.write(symbol, model.settings.symbol_bits)
    model.admit(symbol)
  }
}

fn write_mark<C: Cell>(
  edit writer: Writer,
  edit model: Model<C>,
  is_end: Bool,
  events: ProofOnly<List<Event>>,
  sent: ProofOnly<List<Bool>>,
) {
  proved require has_written(writer, model, events, sent), writer.room() == max_writes
  proved require sent.size % 8 == 0
  claim has_written(writer, model, events + [mark_event(is_end)], sent)
    and model.settings == old model.settings
  claim writer.room() == max_writes and writer.held_back() == 0
  claim never panics except ["deep recursion"]

  proof one_more(events, mark_event(is_end), model.settings)
  node = model.node_of_fixed(mark_leaf)
  code = model.tree.code(node)
  proof values_spell_their_codes(code.bits, model.tree.plain.code_for(:mark))
  writer.write_code(code)
  prove spelled(u64(is_end), 1) == [is_end]
  writer.write(u64(is_end), 1)
  prove (8 - writer.pending().size % 8) % 8
    == 7 - (stream_of(events, model.settings).size % 8 + code.length) % 8
  writer.pad()
  if not is_end { model.record(node) }
}
