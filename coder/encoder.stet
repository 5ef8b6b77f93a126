// The sending end of a stream.

import ./code_writer { CodeWriter, code_writers_follow_the_format }
import ./format { Event, are_sendable, has_end, state_after, stream_of, unpacked }
import ./lemmas/streams { a_symbol_gets_a_leaf }
import ./model { Entry, Settings, SymbolBits, lists }

pub data SymbolTooWide { symbol: u32, symbol_bits: Int }

SymbolTooWide is Shown {
  fn text(self) -> Text {
    "symbol {@symbol} doesn't fit in symbol_bits, which is {@symbol_bits}"
  }
}

// It's unique so that a symbol can't be put after the stream has been finished.
pub unique type Encoder {
  symbol_bits: SymbolBits,
  codes: CodeWriter,
  is_flushed: Bool = true,

  // For the proofs: every byte that it has returned.
  returned: ProofOnly<List<u8>> = proof_only([]),
}
  // A symbol is refused by the same width that it would be spelled out in.
  claim @symbol_bits == @codes.settings().symbol_bits
  claim not has_end(@codes.events()) and unpacked(@returned) == @codes.taken
  claim if @is_flushed { @codes.holds_nothing_back() }

pub spec fn Encoder.settings(self) -> Settings { @codes.settings() }

// Every symbol and flush so far.
pub spec fn Encoder.events(self) -> [Event] { @codes.events() }

pub spec fn Encoder.sent(self) -> [u8] { @returned }

pub fn Encoder.new(settings: Settings = Settings {}) -> Encoder {
  claim never panics
  claim result.settings() == settings and result.events() == [] and result.sent() == []

  Encoder { symbol_bits: settings.symbol_bits, codes: CodeWriter.new(settings) }
}

// Adds a symbol to the stream. One that's refused changes nothing, so the stream can go on.
pub inline fn Encoder.put(edit self, symbol: u32) fails SymbolTooWide {
  claim fails == (symbol >= 1 << @settings().symbol_bits)
  claim if fails { identical(self, old self) }
  claim if succeeds { @events() == (old self).events() + [:symbol(symbol)] }
  claim if succeeds {
    state_after(@events(), @settings()).tree.has(:symbol(symbol))
  }

  claim @settings() == (old self).settings() and @sent() == (old self).sent()
  claim never panics except ["deep recursion"]

  if Int(symbol) >= 1 << @symbol_bits { fail SymbolTooWide { symbol, symbol_bits: @symbol_bits } }

  proof a_symbol_gets_a_leaf(@events(), symbol, @settings())
  @is_flushed = false
  @codes.put(symbol)
}

// Returns the bytes that are ready, at no cost to the stream. Up to 31 bits stay behind, so the
// receiver may not get the last few symbols yet.
pub fn Encoder.take_bytes(edit self) -> List<u8> {
  spec stream = stream_of((old self).events(), (old self).settings())
  claim @settings() == (old self).settings()
    and @events() == (old self).events()
    and @sent() == (old self).sent() + result
  claim unpacked(@sent()).is_prefix_of(stream) and stream.size - 8 * @sent().size <= 31
  claim never panics except ["deep recursion"]

  bytes = @codes.take_bytes()
  @returned = proof_only(@returned + bytes)
  bytes
}

// Returns all the bytes that the receiver still needs for the symbols so far, and leaves the stream
// open. That costs a mark and 1 to 8 bits, unless nothing has been put since the last flush.
pub fn Encoder.flush(edit self) -> List<u8> {
  claim @settings() == (old self).settings() and @sent() == (old self).sent() + result
  claim @events() == (old self).events() + if old @is_flushed { [] } else { [:flush] }
  claim unpacked(@sent()) == stream_of(@events(), @settings())
  claim never panics except ["deep recursion"]

  if not @is_flushed { @codes.put_mark(is_end: false) }
  @is_flushed = true
  @take_bytes()
}

// Ends the stream, and returns the bytes that haven't been taken.
pub fn Encoder.finish(take self) -> List<u8> {
  claim unpacked(@sent() + result) == stream_of(@events() + [:end], @settings())
  claim never panics except ["deep recursion"]

  var codes = take @codes
  codes.put_mark(is_end: true)
  codes.take_bytes()
}

// Lists the tree's leaves with their counts and codes, in the order of the codes.
pub fn Encoder.codebook(self) -> List<Entry> {
  claim lists(result, state_after(@events(), @settings()).tree)
  claim never panics except ["deep recursion"]

  @codes.codebook()
}

// Whatever it has returned so far starts the stream of FORMAT.md.
pub proof fn encoders_follow_the_format(sender: Encoder) {
  claim are_sendable(sender.events(), sender.settings()) and not has_end(sender.events())
  claim unpacked(sender.sent()).is_prefix_of(stream_of(sender.events(), sender.settings()))

  code_writers_follow_the_format(sender.codes)
}
