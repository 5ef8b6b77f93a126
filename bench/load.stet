// Times the traffic of a busy sender and its receiver, at the default settings. To run only some of
// it, name the parts: words, drift, events or messages.

import onepass { Decoder, Encoder }
import random { Rng }

const stream_size = 20_000_000
const piece_size = 4096

// Symbols are drawn a batch at a time, with the clock stopped.
const batch_size = 20_000

// The hash of the bytes shows whether two builds wrote the same ones.
type Tally { time: Duration = 0s, symbols: Int = 0, bytes: Int = 0, hash: u64 = 0 }

fn Tally.add(edit self, start: MonotonicTime, symbols: [u32], bytes: [u8]) {
  @time += Clock.monotonic() - start
  @symbols += symbols.size
  @bytes += bytes.size
  for byte in bytes { @hash = @hash *% 1_000_003 +% u64(byte) }
}

// Zipf's law: the word of rank r comes up in proportion to 1 / r. A word's number says nothing
// about its rank, and a larger drift gives each rank to another word.
fn draw_word(edit rng: Rng, vocabulary: Int, drift: Int = 0) -> u32 {
  spread = 0.56 * (F64(vocabulary) / 0.56).pow(rng.float())
  rank = (spread + 0.44).to_int() else panic("a rank is a small number")
  u32((rank + drift) * 386_093 % vocabulary)
}

fn deliver(edit receiver: Decoder, bytes: [u8], symbols: [u32], edit received: Int) {
  for piece in bytes.chunks(piece_size) {
    receiver.push(piece)
    while receiver.next() is :symbol(symbol) {
      if symbol != symbols[received] { panic("a symbol didn't come back") }
      received += 1
    }
  }
}

// The favorites move on by drift_rate ranks in each batch. The sender passes its bytes on about
// every `gap` symbols.
fn stream(vocabulary: Int, drift_rate: Int, gap: Int, flushes: Bool) -> Tally {
  var sender = Encoder.new(), receiver = Decoder.new(), rng = random.new(1), tally = Tally {}
  var symbols = List<u32>(), wire = List<u8>()
  for batch in 0..stream_size / batch_size {
    for _ in 0..batch_size {
      symbols.push(draw_word(edit rng, vocabulary, batch * drift_rate))
    }

    start = Clock.monotonic()
    var sent = symbols.size - batch_size, received = 0
    while sent < symbols.size {
      end = min(sent + gap / 2 + rng.below(gap), symbols.size)
      for symbol in symbols[sent..end] { sender.put(symbol) }
      sent = end
      bytes = if flushes { sender.flush() } else { sender.take_bytes() }
      deliver(edit receiver, bytes, symbols, edit received)
      wire.extend(bytes)
    }

    tally.add(start, symbols[..received], wire)
    symbols.remove_range(0, received)
    wire.clear()
  }

  start = Clock.monotonic()
  bytes = sender.finish()
  var received = 0
  deliver(edit receiver, bytes, symbols, edit received)
  if received != symbols.size or receiver.next() != :end { panic("the stream didn't end") }
  tally.add(start, symbols, bytes)
  tally
}

fn messages() -> Tally {
  var rng = random.new(1), tally = Tally {}
  for _ in 0..10_000 {
    symbols = List.filled_by(150 + rng.below(101), _ => draw_word(edit rng, 50_000))
    start = Clock.monotonic()
    bytes = onepass.encode(symbols)
    if onepass.decode(bytes) != symbols { panic("a message didn't come back") }
    tally.add(start, symbols, bytes)
  }

  tally
}

type Part = words | drift | events | messages

fn run(part: Part) -> Tally {
  match part {
    :words => stream(50_000, drift_rate: 0, gap: 2000, flushes: false)
    :drift => stream(1_000_000, drift_rate: 20, gap: 2000, flushes: false)
    :events => stream(256, drift_rate: 0, gap: 100, flushes: true)
    :messages => messages()
  }
}

fn main() {
  names = Env.args()
  var total = 0s
  for part in Part.all {
    if not names.is_empty() and not names.any(name => name == part.name) { continue }
    tally = run(part)
    total += tally.time
    each_symbol = tally.time.float_seconds() * 1e9 / F64(tally.symbols)
    Log.line("{part.name}: {tally.time.ms()} ms, {each_symbol.to_fixed(1)} ns a symbol")
    Console.print("{part.name}: {tally.bytes} bytes, hash {tally.hash.hex(16)}")
  }

  Log.line("in all: {total.ms()} ms")
}
