// The sending end of a checked stream.

import ../code_writer { CodeWriter }
import ../encoder { SymbolTooWide }
import ../format { has_end, state_after, stream_of }
import ../lemmas/streams { one_more }
import ../model { Entry, Settings, lists }
import ./block { Block, Count, Framing, Position, Setup }
import ./frames { framed }
import ./history { History, Put }

// It's unique so that a symbol can't be put after the stream has been finished.
pub unique type CheckedEncoder { output: BlockWriter }
  // A block closes as soon as it's full, and a restart comes as soon as the interval has passed.
  claim @output.count < @output.setup.framing.block_size
  claim @output.since_restart < @output.setup.framing.restart_interval

// Every symbol so far, and the settings that its tables were made for.
pub spec fn sent_by(sender: CheckedEncoder) -> History { sender.output.history() }

// Every block that has closed.
pub spec fn blocks_of(sender: CheckedEncoder) -> [Block] { sender.output.blocks }

pub fn CheckedEncoder.new(
  settings: Settings = Settings {},
  framing: Framing = Framing {},
) -> CheckedEncoder {
  claim never panics
  claim sent_by(result) == History { settings, puts: [] }

  with_room(settings, framing, room: settings)
}

// Its tables are made for `room`, which may leave out what its symbols can't use.
pub fn with_room(settings: Settings, framing: Framing, room: Settings) -> CheckedEncoder {
  proved require room.symbol_bits == settings.symbol_bits
  claim never panics
  claim sent_by(result) == History { settings: room, puts: [] }

  codes = CodeWriter.new(room)
  CheckedEncoder { output: BlockWriter { setup: Setup { settings, framing }, codes } }
}

// Adds a symbol to the stream. One that's refused changes nothing, so the stream can go on.
pub inline fn CheckedEncoder.put(edit self, symbol: u32) fails SymbolTooWide {
  spec sent = sent_by(old self)
  claim fails == (symbol >= 1 << sent.settings.symbol_bits)
  claim if fails { identical(self, old self) }
  claim sent_by(self).settings == sent.settings
  claim if succeeds {
    sent_by(self).puts.size == sent.puts.size + 1
      and sent.puts.is_prefix_of(sent_by(self).puts)
      and sent_by(self).puts[sent.puts.size].symbol == symbol
  }

  claim never panics except ["deep recursion", too_many_symbols]

  symbol_bits = @output.setup.settings.symbol_bits
  if Int(symbol) >= 1 << symbol_bits { fail SymbolTooWide { symbol, symbol_bits } }

  @output.put(symbol)
  if @output.since_restart == @output.setup.framing.restart_interval {
    @output.restart()
  } else if @output.count == @output.setup.framing.block_size {
    @output.close_block()
  }
}

// Returns the bytes of the blocks that have closed, at no cost to the stream.
pub fn CheckedEncoder.take_bytes(edit self) -> List<u8> {
  claim sent_by(self) == sent_by(old self)
  claim never panics

  @output.outbox.ready.take()
}

// Closes the open block, if it has any symbols, and returns the bytes that haven't been taken.
pub fn CheckedEncoder.flush(edit self) -> List<u8> {
  claim sent_by(self) == sent_by(old self)
  claim never panics except ["deep recursion", too_many_symbols]

  @output.close_block()
  @take_bytes()
}

// Closes the open block, and makes the next one an entry point. Its first symbol will meet the
// starting tree.
pub fn CheckedEncoder.restart(edit self) {
  claim sent_by(self) == sent_by(old self)
  claim never panics except ["deep recursion", too_many_symbols]

  @output.restart()
}

// Ends the stream, and returns the bytes that haven't been taken.
pub fn CheckedEncoder.finish(take self) -> List<u8> {
  claim never panics except ["deep recursion", too_many_symbols]

  @output.close_block()
  @output.write_end()
  @take_bytes()
}

// Lists the tree's leaves with their counts and codes, as they were after the last symbol.
pub fn CheckedEncoder.codebook(self) -> List<Entry> {
  spec sent = sent_by(self)
  claim lists(result, state_after(sent.counted(sent.puts.size), sent.settings).tree)
  claim never panics except ["deep recursion"]

  @output.codes.codebook()
}

// A block couldn't give its position if a stream were longer.
pub fn too_many_symbols() -> never { panic("a checked stream has fewer than 2^63 symbols") }

// Gathers symbols into blocks, and closes each when it's told to.
type BlockWriter {
  setup: Setup,
  codes: CodeWriter,
  position: Position = 0,   // Of the open block.
  count: Count = 0,         // The symbols in the open block.
  since_restart: Size = 0,  // This includes the open block's symbols.
  outbox: Outbox = Outbox {},
  puts: ProofOnly<List<Put>> = proof_only([]),
  blocks: ProofOnly<List<Block>> = proof_only([]),
}
  claim @codes.settings().symbol_bits == @setup.settings.symbol_bits
  claim @puts.size == @position + @count and @count <= @since_restart
  claim @codes.events() == history_of(@codes, @puts).counted(@puts.size)
  claim not has_end(@codes.events())
  claim history_of(@codes, @puts).has_blocks(@blocks)
  claim is_open(@codes, @puts, @position, is_entry_point: @count == @since_restart)

spec fn BlockWriter.history(self) -> History { history_of(@codes, @puts) }

spec fn history_of(codes: CodeWriter, puts: [Put]) -> History {
  History { settings: codes.settings(), puts }
}

// The writer holds just the codes of the symbols from this position on.
spec fn is_open(codes: CodeWriter, puts: [Put], position: Int, is_entry_point: Bool) -> Bool {
  if position == puts.size { return codes.is_drained() }
  sent = history_of(codes, puts)
  counted = if is_entry_point { [] } else { sent.counted(position) }
  codes.taken == stream_of(counted, sent.settings)
    and sent.is_coded(position, puts.size, counted, stream_of(codes.events(), sent.settings))
}

inline fn BlockWriter.put(edit self, symbol: u32) {
  proved require symbol < 1 << @setup.settings.symbol_bits
  proved require @count < @setup.framing.block_size, @since_restart < 1 << 30
  spec before = if old @since_restart == 0 { [] } else { (old @codes).events() }
  claim @puts == old @puts + [Put { symbol, before }]
  claim @history().settings == (old self).history().settings
  claim @count == old @count + 1 and @since_restart == old @since_restart + 1
  claim never panics except ["deep recursion"]

  // A restart waits for this moment to empty the tree, since that's when the receiver does.
  if @since_restart == 0 { @codes.restart() }
  proof one_more(before, :symbol(symbol), @codes.settings())
  @codes.put(symbol)
  @count += 1
  @since_restart += 1
  @puts = proof_only(@puts + [Put { symbol, before }])
}

fn BlockWriter.restart(edit self) {
  claim @history() == (old self).history() and @count == 0 and @since_restart == 0
  claim never panics except ["deep recursion", too_many_symbols]

  @close_block()
  @since_restart = 0
}

// Sends the open block, if it has any symbols.
fn BlockWriter.close_block(edit self) {
  claim @history() == (old self).history() and @count == 0
  claim never panics except ["deep recursion", too_many_symbols]
  claim before too_many_symbols() { (old @puts).size >= 1 << 63 }

  // A block adds at most 32 bytes and 1% to its coded symbols, and an entry point 16 bytes more.
  spec stream = stream_of((old @codes).events(), (old self).history().settings)
  spec coded = (stream.size - (old @codes).taken.size) / 8
  spec allowed = if old @count == old @since_restart { 48 } else { 32 }
  claim @outbox.ready.size - (old @outbox).ready.size <= coded + coded / 100 + allowed

  if @count == 0 { return }

  next_position = @position.checked_add(@count) else too_many_symbols()
  closed = Block {
    setup: @setup,
    is_entry_point: @count == @since_restart,
    position: @position,
    count: @count,
    codes: @codes.take_padded(),
  }

  @outbox.send(closed)
  @position = next_position
  @count = 0
  @blocks = proof_only(@blocks + [closed])
}

fn BlockWriter.write_end(edit self) {
  proved require @count == 0
  claim @history() == (old self).history()
  claim @outbox.ready.size - (old @outbox).ready.size <= 48
  claim never panics

  end = Block.end(@setup, @position)
  @outbox.send(end)
  @blocks = proof_only(@blocks + [end])
}

// The frames that haven't been taken, and the check that the next block may carry on from.
type Outbox { ready: List<u8> = [], last_check: u32 = 0 }

fn Outbox.send(edit self, block: Block) {
  (body, check) = block.write(@last_check)
  @ready.append(framed(body))
  @last_check = check
}
