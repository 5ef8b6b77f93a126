// Turns bits into symbols with a Model, and counts each in it. Both receivers read through this.

import cursor/bits
import ./cells { Cell }
import ./format { Event, code_of, spelled, unpacked }
import ./lemmas/reading {
  an_event_is_taken, is_damaged, is_short, known_symbols_are_not_escaped, leads_to,
  marks_are_padded, marks_end_in_a_flag, only_a_symbol_fits, starts_with_symbol, too_few_bits,
}
import ./lemmas/spelling { top_bits_fit, values_spell_their_codes, windows_show_the_input }
import ./lemmas/streams { symbols_fit }
import ./model { AnyModel, Model, Token, escape_leaf, mark_leaf, numbers_tell_tokens }

// What came next in the bits. With :needs_input, they stop before it does.
pub type Reading = symbol(u32) | flush | end | needs_input

// Bits that no encoder with these settings writes. Each case says at which bit they start.
pub type Damage =
  | known_symbol_escaped(Int)  // Accepting it would give one symbol two leaves.
  | bad_padding(Int)           // Accepting it would let most noise pass for the end of a stream.

Damage is Shown {
  fn text(self) -> Text {
    found = match self {
      :known_symbol_escaped(bit) => "the escape at bit {bit} has a symbol that isn't new"
      :bad_padding(bit) => "the mark at bit {bit} isn't padded with zeros"
    }

    "{found}, so the stream is damaged or was written with other settings"
  }
}

// A list has at most 2^56 bytes.
type BitOffset = Int where 0 <= it <= 1 << 59

type ByteCount = Int where 0 <= it <= 1 << 59

// Damage couldn't say where it was, in bits, if a stream were much longer.
pub fn too_long() -> never { panic("a stream has at most 2^59 bytes") }

pub type Reader {
  pub readonly input: List<u8>,
  pub readonly bit_offset: BitOffset = 0,     // How much of input has been read.
  pub readonly bytes_dropped: ByteCount = 0,  // How much of the stream came before input.
  pub readonly has_ended: Bool = false,
}
  // Nothing is decoded from bits that haven't arrived.
  claim 0 <= @bit_offset <= 8 * @input.size

pub spec fn Reader.rest(self) -> [Bool] { unpacked(@input)[@bit_offset..] }

pub fn Reader.of(take input: List<u8>) -> Reader {
  claim result.rest() == unpacked(input) and not result.has_ended
  claim never panics

  Reader { input }
}

pub fn Reader.unread(self) -> [u8] { @input[@bit_offset / 8..] }

pub fn Reader.push(edit self, bytes: [u8]) {
  claim @unread() == (old self).unread() + bytes and @bit_offset % 8 == old @bit_offset % 8
  claim @rest() == (old self).rest() + unpacked(bytes)
  claim @bytes_dropped + @input.size == old @bytes_dropped + old @input.size + bytes.size
  claim never panics except [too_long]
  claim before too_long() { old @bytes_dropped + old @input.size > 1 << 59 }

  // Waiting until half has been read keeps the moving of bytes linear in the stream's size.
  bytes_read = @bit_offset / 8
  if 2 * bytes_read >= @input.size {
    @input.remove_range(0, bytes_read)
    @bit_offset -= 8 * bytes_read
    @bytes_dropped = ByteCount.of(@bytes_dropped + bytes_read) else too_long()
  }

  @input.extend(bytes)
}

// Reads a symbol of a checked block. A block arrives whole and holds only symbols, so a mark,
// damage and too few bits all mean that no sender wrote it. This returns none for each of them
// alike.
//
// By then it may have passed a mark and counted it in the model, as a plain stream's flush is. So
// after none, neither the reader nor the model is in step with the sender.
pub inline fn Reader.read_symbol(edit self, edit model: AnyModel) -> u32? {
  proved require model.can_be(:receiver),
    symbols_fit(model.state().tree, model.settings()),
    not @has_ended

  spec settings = (old model).settings()
  spec tree = (old model).state().tree
  spec rest = (old self).rest()
  claim model.can_be(:receiver) and model.settings() == settings
  claim if result is some(symbol) {
    symbol < 1 << settings.symbol_bits
      and not @has_ended
      and rest == tree.bits_for(:symbol(symbol), settings, 0) + @rest()
      and model.state() == (old model).state().after(:symbol(symbol), settings)
  }

  claim every symbol: u32 {
    result == symbol or not starts_with_symbol(tree, settings, symbol, rest)
  }

  claim never panics except ["deep recursion"]
  claim terminates

  spec offset = @bit_offset % 8
  reading = match edit model {
    :narrow(narrow) => @read_token(edit narrow)
    :wide(wide) => @read_token(edit wide)
  } catch _ {
    prove every symbol: u32 { not starts_with_symbol(tree, settings, symbol, rest) } by {
      only_a_symbol_fits(tree, settings, symbol, offset, rest, Event.symbol(symbol))
    }

    return none
  }

  prove every symbol: u32 {
    if starts_with_symbol(tree, settings, symbol, rest) { reading == :symbol(symbol) }
  } by {
    only_a_symbol_fits(
      tree,
      settings,
      symbol,
      offset,
      rest,
      event_for(reading) else Event.symbol(symbol),
    )
  }

  if reading is :symbol(symbol) { symbol } else { none }
}

// Reads a symbol, a flush or the end, and counts it in the model unless it's the end.
pub fn Reader.read_token<C: Cell>(edit self, edit model: Model<C>) -> Reading {
  proved require model.is_lasting(), symbols_fit(model.tree.plain, model.settings), not @has_ended
  claim if fails { @is_damaged(model) } else { @has_read(model, old self, old model, result) }
  claim never panics except ["deep recursion"]

  // Part of a token, or a bad one, leaves no trace.
  claim if fails or result is :needs_input {
    identical(self, old self) and identical(model, old model)
  }

  // Zeros stand in for missing bits. They can only lead to a code that ends beyond the input.
  window = bits.peek_at(@input, @bit_offset)
  (leaf, node, length) = model.tree.follow(window)
  code_end = @bit_offset + length
  spec token = model.token_at(node) else Token.mark
  spec code = code_of(model.tree.plain.contents, node)
  proof {
    numbers_tell_tokens(model, node)
    windows_show_the_input(window, @input, @bit_offset, length)
    values_spell_their_codes((window >> 1) >> (63 - length), code)
    prove @is_at(model, token, code_end)
  }

  if leaf == escape_leaf { return @read_new_symbol(edit model, code_end) }
  if leaf == mark_leaf { return @read_mark(edit model, code_end) }
  if code_end > 8 * @input.size {
    proof too_few_bits(model.tree.plain, model.settings, token, @bit_offset % 8, @rest())
    return :needs_input
  }

  proof an_event_is_taken(code, [], @rest())
  @bit_offset = code_end
  symbol = model.symbol_at(leaf)
  model.record(node)
  :symbol(symbol)
}

fn Reader.read_new_symbol<C: Cell>(edit self, edit model: Model<C>, start: Int) -> Reading {
  proved require @is_at(model, :escape, start)
  claim if fails { @is_damaged(model) } else { @has_read(model, old self, old model, result) }
  claim if fails or result is :needs_input {
    identical(self, old self) and identical(model, old model)
  }

  claim never panics except ["deep recursion"]

  spec tree = model.tree.plain
  end = start + model.settings.symbol_bits
  symbol = @bits_between(start, end) else {
    proof too_few_bits(tree, model.settings, :escape, @bit_offset % 8, @rest())
    return :needs_input
  }

  if model.leaf_of(symbol) is not none {
    proof known_symbols_are_not_escaped(tree, model.settings, symbol, @bit_offset % 8, @rest())
    fail Damage.known_symbol_escaped(@bits_read())
  }

  @bit_offset = end
  model.admit(symbol)
  :symbol(symbol)
}

fn Reader.read_mark<C: Cell>(edit self, edit model: Model<C>, start: Int) -> Reading {
  proved require @is_at(model, :mark, start)
  claim if fails { @is_damaged(model) } else { @has_read(model, old self, old model, result) }
  claim if fails or result is :needs_input {
    identical(self, old self) and identical(model, old model)
  }

  claim never panics except ["deep recursion"]

  spec tree = model.tree.plain
  spec zeros = 7 - start % 8
  end = (start + 1).round_up(8)
  prove end == start + zeros + 1 and (@bit_offset % 8 + tree.code_for(:mark).size) % 8 == start % 8
  rest_of_byte = @bits_between(start, end) else {
    proof too_few_bits(tree, model.settings, :mark, @bit_offset % 8, @rest())
    return :needs_input
  }

  end_flag = u32(1) << (end - start - 1)

  if rest_of_byte % end_flag != 0 {
    proof marks_are_padded(tree, model.settings, rest_of_byte, @bit_offset % 8, @rest())
    fail Damage.bad_padding(@bits_read())
  }

  proof {
    prove rest_of_byte == u64(rest_of_byte == end_flag) <<% zeros
    marks_end_in_a_flag(rest_of_byte == end_flag, zeros)
  }

  @bit_offset = end
  @has_ended = rest_of_byte == end_flag
  if @has_ended { return :end }
  model.record(model.node_of_fixed(mark_leaf))
  :flush
}

// Returns none if they haven't all arrived.
fn Reader.bits_between(self, start: Int, end: Int) -> u32? {
  require 1 <= end - start <= 32
  proved require start >= 0
  claim never panics
  claim if result is some(number) {
    end <= 8 * @input.size
      and number < 1 << (end - start)
      and spelled(number, end - start) == unpacked(@input)[start..end]
  } else {
    end > 8 * @input.size
  }

  if end > 8 * @input.size { return none }
  window = bits.peek_at(@input, start)
  proof windows_show_the_input(window, @input, start, end - start)
  proof top_bits_fit(window, end - start)
  u32(window >> (64 - (end - start)))
}

fn Reader.bits_read(self) -> Int { 8 * @bytes_dropped + @bit_offset }

pub spec fn event_for(reading: Reading) -> Event? {
  match reading {
    :symbol(symbol) => :symbol(symbol)
    :flush => :flush
    :end => :end
    :needs_input => none
  }
}

// It has moved past an event's bits and counted it, or else is still short of one.
spec fn Reader.has_read<C: Cell>(
  self,
  model: Model<C>,
  before: Reader,
  model_before: Model<C>,
  reading: Reading,
) -> Bool {
  settings = model_before.settings
  tree = model_before.tree.plain
  event =
    event_for(reading) else return is_short(tree, settings, before.bit_offset % 8, before.rest())
  taken = tree.bits_for(event, settings, before.bit_offset % 8)
  event.fits(settings)
    and before.rest() == taken + @rest()
    and @bit_offset == before.bit_offset + taken.size
    and taken.size > 0
    and @has_ended == (event is :end)
    and model.is_lasting()
    and model.settings == settings
    and model.state()
      == if event is :end {
        model_before.state()
      } else {
        model_before.state().after(event.token(), settings)
      }
}

spec fn Reader.is_damaged<C: Cell>(self, model: Model<C>) -> Bool {
  is_damaged(model.tree.plain, model.settings, @bit_offset % 8, @rest())
}

// The code of this token comes next, and ends at `code_end`.
spec fn Reader.is_at<C: Cell>(self, model: Model<C>, token: Token, code_end: Int) -> Bool {
  not @has_ended
    and model.is_lasting()
    and leads_to(model.tree.plain, model.settings, token, @rest())
    and code_end == @bit_offset + model.tree.plain.code_for(token).size
    and @bit_offset < code_end <= @bit_offset + 64
}
