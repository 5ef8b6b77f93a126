// How numbers and bytes stand for bits.

import cursor/bits
import ../format { spelled, unpacked, value_of }

pub proof fn unpacking_joins(a: [u8], b: [u8]) {
  claim unpacked(a + b) == unpacked(a) + unpacked(b)

  prove every i in 0..8 * (a.size + b.size) {
    unpacked(a + b)[i] == (unpacked(a) + unpacked(b))[i]
  } by {
    if i < 8 * a.size {
      prove (a + b)[i / 8] == a[i / 8]
    } else {
      prove (a + b)[i / 8] == b[(i - 8 * a.size) / 8] and (i - 8 * a.size) % 8 == i % 8
    }
  }
}

proof fn halving_drops_a_bit(number: u64) {
  claim has_bit(number, 0) == (number % 2 == 1) by bits
  claim every k in 0..64 { has_bit(number, k + 1) == has_bit(number / 2, k) } by bits
}

proof fn spelling_ends(number: u64, size: Int) {
  require 1 <= size <= 64
  claim spelled(number, size) == spelled(number / 2, size - 1) + [number % 2 == 1]

  halving_drops_a_bit(number)
  prove every i in 0..size - 1 { spelled(number, size)[i] == spelled(number / 2, size - 1)[i] } by {
    prove has_bit(number, size - 2 - i + 1) == has_bit(number / 2, size - 2 - i)
  }
}

pub proof fn values_spell_their_codes(number: u64, code: [Bool]) {
  require code.size <= 64, number == value_of(code)
  decreases code.size
  claim spelled(number, code.size) == code

  if code.size > 0 {
    spelling_ends(number, code.size)
    values_spell_their_codes(number / 2, code[..code.size - 1])
  }
}

pub proof fn spellings_differ(a: u64, b: u64, size: Int) {
  require 0 <= size <= 32, a < 1 << size, b < 1 << size, spelled(a, size) == spelled(b, size)
  decreases size
  claim a == b

  if size > 0 {
    spelling_ends(a, size)
    spelling_ends(b, size)
    prove spelled(a / 2, size - 1) == spelled(a, size)[..size - 1]
    prove spelled(b / 2, size - 1) == spelled(b, size)[..size - 1]
    prove spelled(a, size)[size - 1] == spelled(b, size)[size - 1]
    spellings_differ(a / 2, b / 2, size - 1)
  }
}

proof fn joined_bit(high: u64, low: u64, size: Int, k: Int) {
  require 0 <= size <= 32, low < 1 << size, 0 <= k < 64
  claim has_bit(high <<% size | low, k)
    == if k < size { has_bit(low, k) } else { has_bit(high, k - size) } by bits
}

pub proof fn spelling_joins(high: u64, high_size: Int, low: u64, size: Int) {
  require 0 <= high_size <= 32, 0 <= size <= 32, low < 1 << size

  spec both = spelled(high <<% size | low, high_size + size)
  claim both == spelled(high, high_size) + spelled(low, size)

  prove every i in 0..both.size {
    both[i] == (spelled(high, high_size) + spelled(low, size))[i]
  } by {
    joined_bit(high, low, size, high_size + size - 1 - i)
  }
}

proof fn split_bit(number: u64, size: Int, k: Int) {
  require 0 <= size <= 32, 0 <= k < 32
  claim has_bit(u32.wrap(number >> size), k) == has_bit(number, k + size) by bits
  claim has_bit(u32.wrap(number <<% size), k) == (k >= size and has_bit(number, k - size)) by bits
}

// A number's bits are those above `size`, and then the rest.
pub proof fn spelling_splits(number: u64, high_size: Int, size: Int) {
  require 0 <= high_size <= 32, 0 <= size <= 32

  spec high = spelled(u32.wrap(number >> size), high_size)
  claim spelled(number, high_size + size) == high + spelled(number, size)

  prove every i in 0..high_size { spelled(number, high_size + size)[i] == high[i] } by {
    split_bit(number, size, high_size - 1 - i)
  }
}

pub proof fn low_bits_spell_the_same(number: u64) {
  claim spelled(number & 0xffff_ffff, 32) == spelled(number, 32)

  prove every k in 0..32 { has_bit(number & 0xffff_ffff, k) == has_bit(number, k) } by bits
}

pub proof fn shifting_up_adds_zeros(number: u64, size: Int) {
  require 0 <= size < 32

  spec word = spelled(u32.wrap(number <<% (32 - size)), 32)
  claim word == spelled(number, size) + spelled(0, 32 - size)

  zero_has_no_bits()
  prove every i in 0..32 {
    word[i] == (spelled(number, size) + spelled(0, 32 - size))[i]
  } by {
    split_bit(number, 32 - size, 31 - i)
  }
}

proof fn word_bit(a: u8, b: u8, c: u8, d: u8, word: u32, i: Int) {
  require word == ((Int(a) * 256 + b) * 256 + c) * 256 + d, 0 <= i < 32

  spec byte = if i < 8 { a } else if i < 16 { b } else if i < 24 { c } else { d }
  claim has_bit(word, 31 - i) == (Int(byte >> (7 - i % 8)) % 2 == 1) by bits
}

pub proof fn words_unpack(bytes: [u8], word: u32) {
  require bytes == big_endian_bytes(word, 4)
  claim unpacked(bytes) == spelled(word, 32)

  unfold big_endian_bytes(word, 4) 5
  prove every i in 0..32 { unpacked(bytes)[i] == spelled(word, 32)[i] } by {
    word_bit(bytes[0], bytes[1], bytes[2], bytes[3], word, i)
  }
}

// They're the same for as far as both go.
pub spec fn agree(a: [Bool], b: [Bool]) -> Bool {
  every i in 0..min(a.size, b.size) { a[i] == b[i] }
}

pub proof fn top_bits_fit(window: u64, size: Int) {
  require 1 <= size <= 32
  claim window >> (64 - size) == (window >> 1) >> (63 - size)
    and window >> (64 - size) < 1 << size by bits
}

proof fn top_bit(window: u64, size: Int, i: Int) {
  require 0 <= i < size <= 57
  claim has_bit((window >> 1) >> (63 - size), size - 1 - i) == has_bit(window, 63 - i) by bits
}

pub proof fn windows_show_the_input(window: u64, input: [u8], position: Int, size: Int) {
  require 0 <= position <= 8 * input.size, 0 <= size <= 57
  require bits.word_matches(window, input, position, 64 - position % 8)

  spec shown = spelled((window >> 1) >> (63 - size), size)
  claim agree(shown, unpacked(input)[position..])

  prove every i in 0..min(size, 8 * input.size - position) {
    shown[i] == unpacked(input)[position + i]
  } by {
    top_bit(window, size, i)
    prove Int(has_bit(window, 63 - i)) == bits.bit_at(input, position + i)
  }
}
