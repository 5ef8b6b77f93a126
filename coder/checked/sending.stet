// The sending end of a checked stream.

import ../encoder { SymbolTooWide, batch_size, write_symbols }
import ../format { Event, events_of }
import ../model { AnyModel, Entry, Settings }
import ../writer { Writer }
import ./block { Block, Count, Framing, Position, Setup }
import ./frames { framed }

// It's unique so that a symbol can't be put after the stream has been finished.
pub unique type CheckedEncoder {
  setup: Setup,
  codes: CodeWriter,
  position: Position = 0,   // Of the open block.
  count: Count = 0,         // The symbols in the open block.
  since_restart: Size = 0,  // This includes the open block's symbols.
  last_check: u32 = 0,
  ready: List<u8> = [],
}

pub fn CheckedEncoder.new(
  settings: Settings = Settings {},
  framing: Framing = Framing {},
) -> CheckedEncoder {
  with_room(settings, framing, room: settings)
}

// Its tables are made for `room`, which may leave out what its symbols can't use.
pub fn with_room(settings: Settings, framing: Framing, room: Settings) -> CheckedEncoder {
  CheckedEncoder {
    setup: Setup { settings, framing },
    codes: CodeWriter { model: AnyModel.new(room, :sender) },
  }
}

// Adds a symbol to the stream. One that's refused changes nothing, so the stream can go on.
pub inline fn CheckedEncoder.put(edit self, symbol: u32) fails SymbolTooWide {
  symbol_bits = @setup.settings.symbol_bits
  if Int(symbol) >= 1 << symbol_bits { fail SymbolTooWide { symbol, symbol_bits } }

  // A restart waits for this moment to empty the tree, since that's when the receiver does.
  if @since_restart == 0 { @codes.restart() }
  @codes.put(symbol)
  @count += 1
  @since_restart += 1
  if @since_restart == @setup.framing.restart_interval {
    @restart()
  } else if @count == @setup.framing.block_size {
    @close_block()
  }
}

// Returns the bytes of the blocks that have closed, at no cost to the stream.
pub fn CheckedEncoder.take_bytes(edit self) -> List<u8> { @ready.take() }

// Closes the open block, if it has any symbols, and returns the bytes that haven't been taken.
pub fn CheckedEncoder.flush(edit self) -> List<u8> {
  @close_block()
  @take_bytes()
}

// Closes the open block, and makes the next one an entry point. Its first symbol will meet the
// starting tree.
pub fn CheckedEncoder.restart(edit self) {
  @close_block()
  @since_restart = 0
}

// Ends the stream, and returns the bytes that haven't been taken.
pub fn CheckedEncoder.finish(take self) -> List<u8> {
  @restart()
  @write_block()
  @take_bytes()
}

// Lists the tree's leaves with their counts and codes, as they were after the last symbol.
pub fn CheckedEncoder.codebook(self) -> List<Entry> { @codes.model.codebook_after(@codes.waiting) }

fn CheckedEncoder.close_block(edit self) {
  if @count > 0 { @write_block() }
}

// With no symbols, this writes the end.
fn CheckedEncoder.write_block(edit self) {
  closed = Block {
    setup: @setup,
    is_entry_point: @count == @since_restart,
    position: @position,
    count: @count,
    codes: @codes.take_padded(),
  }

  (body, check) = closed.write(@last_check)
  @ready.append(framed(body))
  @last_check = check
  @position += @count
  @count = 0
}

// Turns symbols into bits, as an Encoder does, but can stop at a byte without sending a mark. A
// mark would change the sender's tree between one symbol and the next.
type CodeWriter {
  model: AnyModel,
  writer: Writer = Writer.new(),
  waiting: List<u32> = [],

  // For the proofs: what the model has counted since its restart, and the bits that were taken.
  counted: ProofOnly<List<Event>> = proof_only([]),
  taken: ProofOnly<List<Bool>> = proof_only([]),
}

inline fn CodeWriter.put(edit self, symbol: u32) {
  @waiting.push(symbol)
  if @waiting.size == batch_size { @write_waiting() }
}

fn CodeWriter.write_waiting(edit self) {
  match edit @model {
    :narrow(narrow) => write_symbols(edit @writer, edit narrow, @waiting, @counted, @taken)
    :wide(wide) => write_symbols(edit @writer, edit wide, @waiting, @counted, @taken)
  }

  @counted = proof_only(@counted + events_of(@waiting))
  @waiting.clear()
}

// Returns the bits since the last call, with zeros to the end of the byte.
fn CodeWriter.take_padded(edit self) -> List<u8> {
  @write_waiting()
  @taken = proof_only(@taken + @writer.pending())
  @writer.pad()
  @writer.take_output()
}

fn CodeWriter.restart(edit self) {
  @model.restart()
  @counted = proof_only([])
  @taken = proof_only([])
}
