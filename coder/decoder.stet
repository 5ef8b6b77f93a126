// The receiving end of a stream.

import cursor/bits
import ./cells { Cell }
import ./model { AnyModel, Entry, Model, Settings, escape_leaf, mark_leaf }

// With :needs_input, nothing is lost: push more bytes and ask again. If there are no more, the
// stream was cut short.
pub type Decoded = symbol(u32) | needs_input | end

// Bits that no encoder with these settings writes. Each case says at which bit they start.
pub type Damage =
  | known_symbol_escaped(Int)  // Accepting it would give one symbol two leaves.
  | bad_padding(Int)           // Accepting it would let most noise pass for the end of a stream.

Damage is Shown {
  fn text(self) -> Text {
    found = match self {
      :known_symbol_escaped(bit) => "the escape at bit {bit} has a symbol that isn't new"
      :bad_padding(bit) => "the mark at bit {bit} isn't padded with zeros"
    }

    "{found}, so the stream is damaged or was written with other settings"
  }
}

pub type Decoder { model: AnyModel, reader: Reader = Reader {} }

pub fn Decoder.new(settings: Settings = Settings {}) -> Decoder {
  Decoder { model: AnyModel.new(settings, :receiver) }
}

// Adds the next bytes of the stream, which may be split anywhere.
pub fn Decoder.push(edit self, bytes: [u8]) {
  claim @unread() == (old self).unread() + bytes
    and @reader.position % 8 == old @reader.position % 8

  @reader.push(bytes)
}

// Decodes the next symbol. After the end or a failure, every later call has the same outcome.
pub inline fn Decoder.next(edit self) -> Decoded fails Damage {
  while not @reader.has_ended {
    token = match edit @model {
      :narrow(narrow) => @reader.read_token(edit narrow)
      :wide(wide) => @reader.read_token(edit wide)
    }

    if token is some(decoded) { return decoded }
  }

  :end
}

// The bytes that were pushed and haven't been fully read. After :end, they're whatever followed the
// stream.
pub fn Decoder.unread(self) -> [u8] { @reader.unread() }

// Lists the tree's leaves with their counts and codes, in the order of the codes.
pub fn Decoder.codebook(self) -> List<Entry> { @model.codebook() }

type Position = Int where 0 <= it <= 1 << 59

type Reader {
  input: List<u8> = [],
  position: Position = 0,  // In bits, from the start of input.
  bytes_dropped: Int = 0,  // How much of the stream came before input.
  has_ended: Bool = false,
}
  // Nothing is decoded from bits that haven't arrived.
  claim 0 <= @position <= 8 * @input.size

fn Reader.unread(self) -> [u8] { @input[@position / 8..] }

fn Reader.push(edit self, bytes: [u8]) {
  claim @unread() == (old self).unread() + bytes and @position % 8 == old @position % 8

  // Waiting until half has been read keeps the moving of bytes linear in the stream's size.
  bytes_read = @position / 8
  if 2 * bytes_read >= @input.size {
    @input.remove_range(0, bytes_read)
    @position -= 8 * bytes_read
    @bytes_dropped += bytes_read
  }

  @input.extend(bytes)
}

// Returns none for a flush, which the caller doesn't see.
fn Reader.read_token<C: Cell>(edit self, edit model: Model<C>) -> Decoded? {
  // Part of a token, or a bad one, leaves no trace.
  claim if fails or result is some(:needs_input) {
    identical(self, old self) and identical(model, old model)
  }

  // Zeros stand in for missing bits. They can only lead to a code that ends beyond the input.
  (leaf, node, length) = model.tree.follow(bits.peek_at(@input, @position))
  code_end = @position + length
  if leaf == escape_leaf { return @read_new_symbol(edit model, code_end) }
  if leaf == mark_leaf { return @read_mark(edit model, code_end) }
  if code_end > 8 * @input.size { return :needs_input }

  @position = code_end
  symbol = model.symbol_at(leaf)
  model.record(node)
  :symbol(symbol)
}

fn Reader.read_new_symbol<C: Cell>(edit self, edit model: Model<C>, start: Int) -> Decoded {
  end = start + model.settings.symbol_bits
  symbol = @bits_between(start, end) else return :needs_input
  if model.leaf_of(symbol) is not none { fail Damage.known_symbol_escaped(@stream_position()) }

  @position = end
  model.admit(symbol)
  :symbol(symbol)
}

fn Reader.read_mark<C: Cell>(edit self, edit model: Model<C>, start: Int) -> Decoded? {
  end = (start + 1).round_up(8)
  rest_of_byte = @bits_between(start, end) else return :needs_input
  end_flag = u32(1) << (end - start - 1)
  if rest_of_byte % end_flag != 0 { fail Damage.bad_padding(@stream_position()) }

  @position = end
  @has_ended = rest_of_byte == end_flag
  if @has_ended { return :end }
  model.record(model.node_of_fixed(mark_leaf))
  none
}

// Returns none if they haven't all arrived.
fn Reader.bits_between(self, start: Int, end: Int) -> u32? {
  require 1 <= end - start <= 32

  if end > 8 * @input.size { return none }
  u32(bits.peek_at(@input, start) >> (64 - (end - start)))
}

fn Reader.stream_position(self) -> Int { 8 * @bytes_dropped + @position }
