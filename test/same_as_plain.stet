// Compares both ends with the plain encoder, on streams long enough to fill, age and reshape trees
// of every size.

import onepass { Decoder, Encoder, Settings }
import random { Rng }
import ../tests/models/sender { PlainSender }

type Shape = words | drifting | even | steep | in_turn | all_new | separated | bursts

fn draw(edit rng: Rng, shape: Shape, alphabet: Int, turn: Int) -> Int {
  rank = F64(alphabet).pow(rng.float()).to_int() else panic("a rank is a small number")
  match shape {
    :words => rank
    :drifting => rank + turn / 100
    :even => rng.below(alphabet)
    :steep => rng.next().trailing_zeros() + rng.next().trailing_zeros()
    :in_turn => turn % alphabet
    :all_new => turn
    :separated => if turn % 2 == 0 { 0 } else { rank }
    :bursts => if turn / 5000 % 2 == 0 { turn / 5000 } else { rank }
  }
}

fn compare(shape: Shape, alphabet: Int, size: Int, settings: Settings) {
  var sender = Encoder.new(settings), receiver = Decoder.new(settings)
  var plain = PlainSender.new(settings), rng = random.new(size), sent = 0, bytes_sent = 0
  case = "{shape} of {alphabet} with {settings}"
  while sent < size {
    symbols = List.filled_by(
      1 + rng.below(1 << rng.below(13)),
      i => u32(draw(edit rng, shape, alphabet, sent + i)) *% 0x2545_f491,
    )
    for symbol in symbols {
      sender.put(symbol)
      plain.put(symbol)
    }

    sent += symbols.size
    if sent >= size and sender.codebook() != plain.codebook() { panic("{case}: the sender's tree") }

    plain.flush()
    bytes = sender.flush()
    if bytes != plain.bytes[bytes_sent..] { panic("{case}: the bytes differ by symbol {sent}") }
    bytes_sent += bytes.size

    receiver.push(bytes)
    for symbol in symbols {
      if receiver.next() != :symbol(symbol) { panic("{case}: a symbol didn't come back") }
    }

    if receiver.next() != :needs_input { panic("{case}: there's a symbol too many") }
  }

  if receiver.codebook() != plain.codebook() { panic("{case}: the receiver's tree") }
  plain.finish()
  if sender.finish() != plain.bytes[bytes_sent..] { panic("{case}: the ends differ") }
}

fn main() {
  compare(:words, 50_000, 600_000, Settings {})
  compare(:drifting, 1_000_000, 600_000, Settings {})
  compare(:words, 256, 600_000, Settings {})
  for shape in Shape.all {
    compare(shape, 7, 50_000, Settings { capacity: 5, halving_period: 20_000 })
    compare(shape, 300, 100_000, Settings { capacity: 200, halving_period: 60_000 })
    compare(shape, 5000, 30_000, Settings { capacity: 2000, halving_period: 3000 })
    compare(shape, 1000, 80_000, Settings { capacity: 1 << 18, halving_period: 50_000 })
  }
}
