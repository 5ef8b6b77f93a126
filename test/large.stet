// Streams that are too long for an ordinary test.

import onepass { Decoder, Encoder, Entry, Settings }
import random
import ../tests/helpers/collisions { symbol_with_hash }
import ../tests/models/huffman { least_cost }

// Passes the symbols from one end to the other, and returns the tree that both finish with.
fn send(symbols: [u32], settings: Settings) -> List<Entry> {
  var sender = Encoder.new(settings), receiver = Decoder.new(settings)
  for symbol in symbols { sender.put(symbol) }
  codebook = sender.codebook()

  receiver.push(sender.finish())
  for symbol in symbols {
    if receiver.next() != :symbol(symbol) { panic("a symbol didn't come back") }
  }

  if receiver.next() != :end { panic("the stream didn't end") }
  if receiver.codebook() != codebook { panic("the two trees differ") }
  cost = codebook.sum(entry => entry.count * entry.code.size)
  if cost != least_cost(codebook.map(entry => entry.count)) { panic("the code isn't optimal") }

  codebook
}

fn check_large_alphabet() {
  var rng = random.new(1)
  symbols = List.filled_by(2_000_000, _ => u32(rng.below(1 << rng.below(25))))
  if send(symbols, Settings {}).size != 65_536 + 2 { panic("the tree should be just full") }
}

// Counts that grow like Fibonacci's numbers make the deepest tree. Symbols 27 and up stay at its
// bottom, and 26 gets half of the total, so that their codes don't just begin with zeros.
fn check_long_codes() {
  var symbols = List.filled_by(64, symbol => u32(symbol)), count = 110, next_count = 170
  for symbol in 0..u32(26) {
    symbols.grow_by(count, symbol)
    (count, next_count) = (next_count, count + next_count + 1)
  }

  symbols.grow_by(symbols.size + 100, 26)
  symbols.push(63)

  codebook = send(symbols, Settings { halving_period: 1 << 29 })
  last = codebook.first_where(entry => entry.token == :symbol(63)) else panic("63 was dropped")
  if last.code.size <= 32 or last.code[0] != '1' { panic("{last.code} is too easy a code") }
}

// These are the largest settings that get narrow cells, as model.tests checks. Symbols that share a
// bucket take the highest leaf numbers, and the rest all reach the heaviest weight that a cell
// holds, and pass it, before they're halved.
fn check_fullest_narrow_cells() {
  settings = Settings { capacity: 145_630, halving_period: 4_153_800 }
  colliding = List.filled_by(150_000, hash => symbol_with_hash(u32(hash)))
  in_turn = List.filled_by(4_100_000, turn => u32(turn % 480))
  codebook = send(colliding + in_turn + colliding, settings)
  if codebook.size != settings.capacity + 2 { panic("the tree should be just full") }
  if codebook.count(entry => entry.count > 8192 / 2) < 480 { panic("the counts stayed light") }
}

fn time_in_turn(alphabet: Int) -> Duration {
  symbols = List.filled_by(4_000_000, turn => u32(turn % alphabet))
  start = Clock.monotonic()
  _ = send(symbols, Settings {})
  Clock.monotonic() - start
}

// The larger alphabet's codes are 4 times as long, and its ties are 4,096 times as wide.
fn check_ties_are_cheap() {
  small = time_in_turn(1 << 4)
  large = time_in_turn(1 << 16)
  if large > small * 50 { panic("wide ties took {large}, against {small}") }
}

fn main() {
  check_large_alphabet()
  check_long_codes()
  check_fullest_narrow_cells()
  check_ties_are_cheap()
}
