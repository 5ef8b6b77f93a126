// The sending end of a stream.

import ./cells { Cell }
import ./model { AnyModel, Entry, Model, Settings, SymbolBits, escape_leaf, mark_leaf }
import ./writer { Writer }

// Symbols wait until there are this many, or their bytes are asked for. What a batch needs from
// memory can then be fetched all at once. A symbol takes up to three of the Writer's max_writes.
const batch_size = 64

pub data SymbolTooWide { symbol: u32, symbol_bits: Int }

SymbolTooWide is Shown {
  fn text(self) -> Text {
    "symbol {@symbol} doesn't fit in symbol_bits, which is {@symbol_bits}"
  }
}

// It's unique so that a symbol can't be put after the stream has been finished.
pub unique type Encoder {
  symbol_bits: SymbolBits,
  model: AnyModel,
  writer: Writer = Writer.new(),
  waiting: [u32; batch_size] = [0; batch_size],
  waiting_size: Size = 0,
  is_flushed: Bool = true,
}

pub fn Encoder.new(settings: Settings = Settings {}) -> Encoder {
  Encoder { symbol_bits: settings.symbol_bits, model: AnyModel.new(settings, :sender) }
}

// Adds a symbol to the stream. One that's refused changes nothing, so the stream can go on.
pub inline fn Encoder.put(edit self, symbol: u32) fails SymbolTooWide {
  claim fails == (symbol >= 1 << @symbol_bits)
  claim if fails { identical(self, old self) }

  if Int(symbol) >= 1 << @symbol_bits { fail SymbolTooWide { symbol, symbol_bits: @symbol_bits } }

  @is_flushed = false
  @waiting[@waiting_size] = symbol
  @waiting_size += 1
  if @waiting_size == batch_size { @write_waiting() }
}

// Returns the bytes that are ready, at no cost to the stream. Up to 31 bits stay behind, so the
// receiver may not get the last few symbols yet.
pub fn Encoder.take_bytes(edit self) -> List<u8> {
  @write_waiting()
  @writer.take_output()
}

// Returns all the bytes that the receiver still needs for the symbols so far, and leaves the stream
// open. That costs a mark and 1 to 8 bits, unless nothing has been put since the last flush.
pub fn Encoder.flush(edit self) -> List<u8> {
  if not @is_flushed {
    @write_mark(is_end: false)
    @is_flushed = true
  }

  @writer.take_output()
}

// Ends the stream, and returns the bytes that haven't been taken.
pub fn Encoder.finish(take self) -> List<u8> {
  @write_mark(is_end: true)
  @writer.take_output()
}

// Lists the tree's leaves with their counts and codes, in the order of the codes.
pub fn Encoder.codebook(self) -> List<Entry> { @model.codebook_after(@waiting[..@waiting_size]) }

fn Encoder.write_waiting(edit self) {
  symbols = @waiting[..@waiting_size]
  match edit @model {
    :narrow(narrow) => write_symbols(edit @writer, edit narrow, symbols)
    :wide(wide) => write_symbols(edit @writer, edit wide, symbols)
  }

  @waiting_size = 0
}

fn Encoder.write_mark(edit self, is_end: Bool) {
  @write_waiting()
  match edit @model {
    :narrow(narrow) => write_mark(edit @writer, edit narrow, is_end)
    :wide(wide) => write_mark(edit @writer, edit wide, is_end)
  }
}

simd fn write_symbols<C: Cell>(edit writer: Writer, edit model: Model<C>, symbols: [u32]) {
  require symbols.size <= batch_size

  var guesses = [escape_leaf; batch_size]
  model.look_ahead(symbols, edit guesses[..symbols.size])
  for index, symbol in symbols {
    if model.node_of(symbol, guesses[index]) is some(node) {
      writer.write_code(model.send(node))
    } else {
      writer.write_code(model.tree.code(model.node_of_fixed(escape_leaf)))
      writer.write(symbol, model.settings.symbol_bits)
      model.admit(symbol)
    }
  }

  writer.commit()
}

fn write_mark<C: Cell>(edit writer: Writer, edit model: Model<C>, is_end: Bool) {
  node = model.node_of_fixed(mark_leaf)
  writer.write_code(model.tree.code(node))
  writer.write(u64(is_end), 1)
  writer.pad()
  if not is_end { model.record(node) }
}
