// Packs bits into bytes, highest first. Whether a word fills up is as good as random, so each write
// stores a word without asking, and only keeps it if it was full.

import ./tree { Code }

// How many writes fit between two calls of `commit`.
pub const max_writes = 256

type WordSize = u64 where it < 32

pub type Writer {
  output: List<u8> = [],
  staged: [u8; 4 * max_writes] = [0; 4 * max_writes],
  staged_size: Size = 0,
  word: u64 = 0,  // Its low bits haven't been staged yet.
  word_size: WordSize = 0,
}

pub fn Writer.new() -> Writer { Writer {} }

pub inline fn Writer.write(edit self, value: u64, size: Int) {
  require 0 <= size <= 32

  filled = @word_size + u64(size)
  @word = @word <<% size | value
  @word_size = filled % 32
  @staged.store_be32(@staged_size, u32.wrap(@word >> @word_size))
  @staged_size += 4 * Int(filled / 32)
}

// This counts as two writes.
pub inline fn Writer.write_code(edit self, code: Code) {
  if code.length <= 32 { return @write(code.bits, code.length) }
  @write(code.bits >> 32, code.length - 32)
  @write(code.bits & 0xffff_ffff, 32)
}

// Moves the full words to the output.
pub fn Writer.commit(edit self) {
  @output.extend(@staged[..@staged_size])
  @staged_size = 0
}

// Fills the last byte with zeros, and moves everything to the output.
pub fn Writer.pad(edit self) {
  @staged.store_be32(@staged_size, u32.wrap(@word <<% (32 - @word_size)))
  @staged_size += Int(@word_size.ceil_div(8))
  @word_size = 0
  @commit()
}

pub fn Writer.take_output(edit self) -> List<u8> { @output.take() }
