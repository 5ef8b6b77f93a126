// The terms that a checked receiver's claims use.

part of receiving

// How many symbols it has given or reported as lost.
pub spec fn position_of(receiver: CheckedDecoder) -> Int { receiver.input.position }

// This falls with each symbol that it gives and each frame that it passes.
pub spec fn backlog_of(receiver: CheckedDecoder) -> Int {
  (max_block_size + 1) * receiver.unread().size + receiver.input.left
}

// The bits of the codes that it has used, and of the bytes that it has still to use or skip.
pub spec fn bits_held_by(receiver: CheckedDecoder) -> Int {
  code_bits(receiver.input.used) + 8 * receiver.unread().size
}

pub spec fn max_bits_of(receiver: CheckedDecoder) -> Int { receiver.input.max_bits }

// Its tables are large enough for the codes that it has used.
pub spec fn has_room(receiver: CheckedDecoder) -> Bool { receiver.input.has_room() }

// Every block that has passed its check and been used.
pub spec fn blocks_used_by(receiver: CheckedDecoder) -> [Block] { receiver.input.used }

pub spec fn settings_learned_by(receiver: CheckedDecoder) -> Settings? { receiver.input.settings() }

// No damage has passed the check: the blocks that it has used carry this history's symbols.
pub spec fn is_reading(receiver: CheckedDecoder, sent: History) -> Bool {
  receiver.input.is_reading(sent)
}

pub spec fn tree_of(receiver: CheckedDecoder) -> PlainTree { receiver.input.model.state().tree }

// It has room while it keeps within its max_bits. One from `CheckedDecoder.new` always has.
pub proof fn receivers_have_room(receiver: CheckedDecoder) {
  require bits_held_by(receiver) <= max_bits_of(receiver) or max_bits_of(receiver) == any_length
  claim has_room(receiver)
}

spec fn code_bits(blocks: [Block]) -> Int {
  claim result >= 0

  blocks.sum(each => 8 * each.codes.size)
}

spec fn BlockReader.began_at_the_end(self) -> Bool { @first is some(first) and first.is_end() }

// The stream's settings, once it has made tables for them.
spec fn BlockReader.settings(self) -> Settings? {
  if @began_at_the_end() { none } else { @first?.setup.settings }
}

// For the bits so far, its tables give the same symbols and trees as the stream's settings would.
spec fn BlockReader.has_room(self) -> Bool {
  settings = @settings() else return true
  are_alike_within(@model.settings(), settings, code_bits(@used))
}

spec fn BlockReader.is_reading(self, sent: History) -> Bool {
  @has_room() and sent.has_blocks(@used) and (@settings() is none or @settings() == sent.settings)
}

spec fn BlockReader.is_in_step(self, sent: History) -> Bool {
  @link is none
    or (if @left == 0 {
      @counted == sent.counted(@position)
    } else {
      bits = stream_of(@counted, sent.settings) + @reader.rest()
      sent.is_coded(@position, @position + @left, @counted, bits)
    })
}
