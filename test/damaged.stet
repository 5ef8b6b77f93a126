// Damages streams whose trees are too large for an ordinary test, and compares the decoder with a
// plain one. Each tree is grown once, and copies of both decoders then read what's damaged.

import onepass { Decoder, Settings }
import random { Rng }
import ../tests/helpers/decoding { real_decode }
import ../tests/models/bits { bits_of, take_number }
import ../tests/models/decoder { Ending }
import ../tests/models/sender { PlainSender }

// A plain sender serves as the tree, by sending each token that's read.
fn decode_from(take tree: PlainSender, bytes: [u8], symbol_bits: Int) -> (List<u32>, Ending) {
  var bits = bits_of(bytes), symbols = List<u32>()
  loop {
    match tree.follow(edit bits) else return (symbols, :cut) {
      :symbol(symbol) => symbols.push(symbol)
      :escape => {
        symbol = u32(take_number(edit bits, symbol_bits) else return (symbols, :cut))
        if tree.has(:symbol(symbol)) { return (symbols, :damaged) }
        symbols.push(symbol)
      }
      :mark => {
        flag = take_number(edit bits, 1) else return (symbols, :cut)
        if take_number(edit bits, bits.size % 8) != 0 { return (symbols, :damaged) }
        if flag == 1 { return (symbols, :end) }
        tree.flush()
        continue
      }
    }

    tree.put(symbols[symbols.size - 1])
  }
}

fn send_words(edit sender: PlainSender, edit rng: Rng, alphabet: Int, size: Int) {
  for _ in 0..size { sender.put(u32(rng.below(rng.below(alphabet) + 1))) }
  sender.flush()
}

// Zeros lead to the heaviest leaf and ones to the lightest, which noise would seldom reach.
fn scramble(edit bytes: [u8], edit rng: Rng, round: Int) {
  at = rng.below(bytes.size)
  match round % 4 {
    0 => bytes[at] ^= u8(1) << rng.below(8)
    1 => for edit byte in bytes { byte = u8(rng.below(256)) }
    2 => for edit byte in bytes[at..] { byte &= u8(rng.below(256)) }
    else => for edit byte in bytes[at..] { byte |= u8(rng.below(256)) }
  }
}

// If the good start of the stream stops just short of a halving, the damaged bytes cause that.
fn compare(settings: Settings, alphabet: Int, good_size: Int) {
  var sender = PlainSender.new(settings), receiver = Decoder.new(settings)
  var rng = random.new(good_size), symbols_read = 0
  send_words(edit sender, edit rng, alphabet, good_size)
  if real_decode(edit receiver, sender.bytes).0.size != good_size { panic("a symbol was lost") }

  for round in 0..16 {
    var later = copy sender, real = copy receiver
    send_words(edit later, edit rng, alphabet, 3000)
    later.finish()
    var bytes = copy later.bytes[sender.bytes.size..]
    scramble(edit bytes, edit rng, round)

    outcome = real_decode(edit real, bytes)
    if outcome != decode_from(copy sender, bytes, settings.symbol_bits) {
      panic("the decoders differ in round {round} with {settings}")
    }

    symbols_read += outcome.0.size
  }

  if symbols_read < 16 * 1000 {
    panic("damage stopped the decoders too soon with {settings}")
  }
}

fn main() {
  // Narrow cells, with a crown of hundreds of nodes and a full tree.
  compare(Settings { capacity: 3000, halving_period: 200_000 }, 4000, good_size: 199_500)

  // Wide cells, for the capacity's sake and then for the period's.
  compare(Settings { capacity: 1 << 18, halving_period: 100_000 }, 3000, good_size: 99_500)
  compare(Settings { symbol_bits: 12, capacity: 500, halving_period: 1 << 23 }, 600, 100_000)
}
