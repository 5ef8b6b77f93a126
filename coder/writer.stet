// Packs bits into bytes, highest first. Whether a word fills up is as good as random, so each write
// stores a word without asking, and only keeps it if it was full.

import ./format { spelled, unpacked }
import ./lemmas/spelling {
  low_bits_spell_the_same, shifting_up_adds_zeros, spelling_joins, spelling_splits, unpacking_joins,
  words_unpack,
}
import ./tree { Code }

// How many writes fit between two calls of `commit`.
pub const max_writes = 256

type WordSize = u64 where it < 32

pub type Writer {
  output: List<u8> = [],
  staged: [u8; 4 * max_writes] = [0; 4 * max_writes],
  staged_size: Size = 0,
  word: u64 = 0,  // Its low bits haven't been staged yet.
  word_size: WordSize = 0,
}

// The bits that have been written, and not yet taken.
pub spec fn Writer.pending(self) -> [Bool] {
  opaque

  claim result.size % 8 == @word_size % 8 and result.size >= 8 * @output.size

  unpacked(@output)
    + unpacked(@staged[..min(@staged_size, @staged.size)])
    + spelled(@word, @word_size)
}

// How many more writes fit before a `commit`.
pub spec fn Writer.room(self) -> Int { @staged.size / 4 - @staged_size.ceil_div(4) }

// The bits that haven't reached the output.
pub spec fn Writer.held_back(self) -> Int { 8 * @staged_size + @word_size }

pub fn Writer.new() -> Writer {
  claim never panics
  claim result.pending() == [] and result.room() == max_writes and result.held_back() == 0

  Writer {}
}

pub inline fn Writer.write(edit self, value: u64, size: Int) {
  require 0 <= size <= 32
  proved require @room() >= 1, value < 1 << size
  claim never panics
  claim @pending() == (old self).pending() + spelled(value, size)
    and @room() >= (old self).room() - 1

  filled = @word_size + u64(size)
  @word = @word <<% size | value
  @word_size = filled % 32
  @staged.store_be32(@staged_size, u32.wrap(@word >> @word_size))
  @staged_size += 4 * Int(filled / 32)
  proof {
    start = old @staged_size
    spelling_joins(old @word, old @word_size, value, size)
    if filled >= 32 {
      spelling_splits(@word, 32, @word_size)
      words_unpack(@staged[start..start + 4], u32.wrap(@word >> @word_size))
      unpacking_joins(@staged[..start], @staged[start..start + 4])
    }
  }
}

// This counts as two writes.
pub inline fn Writer.write_code(edit self, code: Code) {
  proved require @room() >= 2, code.bits < 1 << code.length
  claim never panics
  claim @pending() == (old self).pending() + spelled(code.bits, code.length)
    and @room() >= (old self).room() - 2

  if code.length <= 32 { return @write(code.bits, code.length) }
  proof low_bits_spell_the_same(code.bits)
  @write(code.bits >> 32, code.length - 32)
  @write(code.bits & 0xffff_ffff, 32)
}

// Moves the full words to the output.
pub fn Writer.commit(edit self) {
  proved require @room() >= 0
  claim never panics
  claim @pending() == (old self).pending()
    and @room() == max_writes
    and @held_back() <= min((old self).held_back(), 31)

  @output.extend(@staged[..@staged_size])
  @staged_size = 0
}

// Fills the last byte with zeros, and moves everything to the output.
pub fn Writer.pad(edit self) {
  proved require @room() >= 1
  spec before = (old self).pending()
  claim never panics
  claim @pending() == before + spelled(0, (8 - before.size % 8) % 8)
    and @room() == max_writes
    and @held_back() == 0

  @staged.store_be32(@staged_size, u32.wrap(@word <<% (32 - @word_size)))
  @staged_size += Int(@word_size.ceil_div(8))
  @word_size = 0
  proof {
    start = old @staged_size
    word = @staged[start..start + 4]
    kept = @staged_size - start
    shifting_up_adds_zeros(@word, old @word_size)
    words_unpack(word, u32.wrap(@word <<% (32 - old @word_size)))
    prove unpacked(word[..kept]) == unpacked(word)[..8 * kept]
    prove unpacked(word[..kept])
      == spelled(@word, old @word_size) + spelled(0, 8 * kept - old @word_size)
    unpacking_joins((old @staged)[..start], word[..kept])
  }

  @commit()
}

pub fn Writer.take_output(edit self) -> List<u8> {
  proved require @room() >= 0
  claim never panics
  claim unpacked(result) + @pending() == (old self).pending() and @pending().size == @held_back()

  @output.take()
}
