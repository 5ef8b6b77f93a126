// How numbers and bytes stand for bits.

import cursor/bits
import ../format { spelled, unpacked, value_of }

pub proof fn unpacking_joins(a: [u8], b: [u8]) {
  claim unpacked(a + b) == unpacked(a) + unpacked(b)
}

proof fn spelling_ends(number: u64, size: Int) {
  require 1 <= size <= 64
  claim spelled(number, size) == spelled(number / 2, size - 1) + [number % 2 == 1]
}

pub proof fn values_spell_their_codes(number: u64, code: [Bool]) {
  require code.size <= 64, number == value_of(code)
  decreases code.size
  claim spelled(number, code.size) == code

  if code.size > 0 {
    spelling_ends(number, code.size)
    values_spell_their_codes(number / 2, code[..code.size - 1])
  }
}

pub proof fn spellings_differ(a: u64, b: u64, size: Int) {
  require 0 <= size <= 32, a < 1 << size, b < 1 << size, spelled(a, size) == spelled(b, size)
  decreases size
  claim a == b

  if size > 0 {
    spelling_ends(a, size)
    spelling_ends(b, size)
    spellings_differ(a / 2, b / 2, size - 1)
  }
}

proof fn joined_bit(high: u64, low: u64, size: Int, k: Int) {
  require 0 <= size <= 32, low < 1 << size, 0 <= k < 64
  claim has_bit(high <<% size | low, k)
    == if k < size { has_bit(low, k) } else { has_bit(high, k - size) } by bits
}

pub proof fn spelling_joins(high: u64, high_size: Int, low: u64, size: Int) {
  require 0 <= high_size <= 32, 0 <= size <= 32, low < 1 << size

  spec both = spelled(high <<% size | low, high_size + size)
  claim both == spelled(high, high_size) + spelled(low, size)

  prove every i in 0..both.size {
    both[i] == (spelled(high, high_size) + spelled(low, size))[i]
  } by {
    joined_bit(high, low, size, high_size + size - 1 - i)
  }
}

proof fn split_bit(number: u64, size: Int, k: Int) {
  require 0 <= size <= 32, 0 <= k < 32
  claim has_bit(u32.wrap(number >> size), k) == has_bit(number, k + size) by bits
  claim has_bit(u32.wrap(number <<% size), k) == (k >= size and has_bit(number, k - size)) by bits
}

// A number's bits are those above `size`, and then the rest.
pub proof fn spelling_splits(number: u64, high_size: Int, size: Int) {
  require 0 <= high_size <= 32, 0 <= size <= 32

  spec high = spelled(u32.wrap(number >> size), high_size)
  claim spelled(number, high_size + size) == high + spelled(number, size)

  prove every i in 0..high_size { spelled(number, high_size + size)[i] == high[i] } by {
    split_bit(number, size, high_size - 1 - i)
  }
}

pub proof fn low_bits_spell_the_same(number: u64) {
  claim spelled(number & 0xffff_ffff, 32) == spelled(number, 32)
}

pub proof fn shifting_up_adds_zeros(number: u64, size: Int) {
  require 0 <= size < 32

  spec word = spelled(u32.wrap(number <<% (32 - size)), 32)
  claim word == spelled(number, size) + spelled(0, 32 - size)

  prove every i in 0..32 {
    word[i] == (spelled(number, size) + spelled(0, 32 - size))[i]
  } by {
    split_bit(number, 32 - size, 31 - i)
  }
}

pub proof fn words_unpack(bytes: [u8], word: u32) {
  require bytes == big_endian_bytes(word, 4)
  claim unpacked(bytes) == spelled(word, 32)
}

// They're the same for as far as both go.
pub spec fn agree(a: [Bool], b: [Bool]) -> Bool {
  every i in 0..min(a.size, b.size) { a[i] == b[i] }
}

pub proof fn top_bits_fit(window: u64, size: Int) {
  require 1 <= size <= 32
  claim window >> (64 - size) == (window >> 1) >> (63 - size)
    and window >> (64 - size) < 1 << size by bits
}

proof fn top_bit(window: u64, size: Int, i: Int) {
  require 0 <= i < size <= 57
  claim has_bit((window >> 1) >> (63 - size), size - 1 - i) == has_bit(window, 63 - i) by bits
}

pub proof fn windows_show_the_input(window: u64, input: [u8], position: Int, size: Int) {
  require 0 <= position <= 8 * input.size, 0 <= size <= 57
  require bits.word_matches(window, input, position, 64 - position % 8)

  spec shown = spelled((window >> 1) >> (63 - size), size)
  claim agree(shown, unpacked(input)[position..])

  prove every i in 0..min(size, 8 * input.size - position) {
    shown[i] == unpacked(input)[position + i]
  } by {
    top_bit(window, size, i)
  }
}
