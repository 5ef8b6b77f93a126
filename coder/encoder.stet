// The sending end of a stream.

import cursor/bits
import ./cells { Cell }
import ./model { AnyModel, Entry, Model, Settings, SymbolBits, escape_leaf, mark_leaf }
import ./tree { Code }

pub data SymbolTooWide { symbol: u32, symbol_bits: Int }

SymbolTooWide is Shown {
  fn text(self) -> Text {
    "symbol {@symbol} doesn't fit in symbol_bits, which is {@symbol_bits}"
  }
}

// It's unique so that a symbol can't be put after the stream has been finished.
pub unique type Encoder {
  symbol_bits: SymbolBits,
  model: AnyModel,
  writer: Writer = Writer {},
  is_flushed: Bool = true,
}

pub fn Encoder.new(settings: Settings = Settings {}) -> Encoder {
  Encoder { symbol_bits: settings.symbol_bits, model: AnyModel.new(settings) }
}

// Adds a symbol to the stream. One that's refused changes nothing, so the stream can go on.
pub fn Encoder.put(edit self, symbol: u32) fails SymbolTooWide {
  claim fails == (symbol >= 1 << @symbol_bits)
  claim if fails { identical(self, old self) }

  if Int(symbol) >= 1 << @symbol_bits { fail SymbolTooWide { symbol, symbol_bits: @symbol_bits } }

  @is_flushed = false
  match edit @model {
    :narrow(narrow) => @writer.write_symbol(edit narrow, symbol)
    :wide(wide) => @writer.write_symbol(edit wide, symbol)
  }
}

// Returns the bytes that are ready, at no cost to the stream. Up to 31 bits stay behind, so the
// receiver may not get the last few symbols yet.
pub fn Encoder.take_bytes(edit self) -> List<u8> { replace(edit @writer.output, []) }

// Returns all the bytes that the receiver still needs for the symbols so far, and leaves the stream
// open. That costs a mark and 1 to 8 bits, unless nothing has been put since the last flush.
pub fn Encoder.flush(edit self) -> List<u8> {
  if not @is_flushed {
    @write_mark(is_end: false)
    @is_flushed = true
  }

  @take_bytes()
}

// Ends the stream, and returns the bytes that haven't been taken.
pub fn Encoder.finish(take self) -> List<u8> {
  @write_mark(is_end: true)
  take @writer.output
}

// Lists the tree's leaves with their counts and codes, in the order of the codes.
pub fn Encoder.codebook(self) -> List<Entry> { @model.codebook() }

fn Encoder.write_mark(edit self, is_end: Bool) {
  match edit @model {
    :narrow(narrow) => @writer.write_mark(edit narrow, is_end)
    :wide(wide) => @writer.write_mark(edit wide, is_end)
  }
}

type Writer {
  output: List<u8> = [],
  word: u64 = 0,  // The bits that haven't reached the output yet.
  word_size: Int = 0,
}

inline fn Writer.write_symbol<C: Cell>(edit self, edit model: Model<C>, symbol: u32) {
  if model.leaf_of(symbol) is some(leaf) {
    node = model.tree.node_of(leaf)
    @write_code(model.tree.code(node))
    model.record(node)
  } else {
    @write_code(model.tree.code(model.tree.node_of(escape_leaf)))
    @write(symbol, model.settings.symbol_bits)
    model.admit(symbol)
  }
}

fn Writer.write_mark<C: Cell>(edit self, edit model: Model<C>, is_end: Bool) {
  node = model.tree.node_of(mark_leaf)
  @write_code(model.tree.code(node))
  @write(u64(is_end), 1)
  bits.pad(edit @output, edit @word, edit @word_size)
  if not is_end { model.record(node) }
}

inline fn Writer.write_code(edit self, code: Code) {
  if code.length > 32 { @write(code.bits >> 32, code.length - 32) }
  @write(code.bits & 0xffff_ffff, min(code.length, 32))
}

inline fn Writer.write(edit self, value: u64, size: Int) {
  bits.append(edit @output, edit @word, edit @word_size, value, size)
}
