// Times both ends on long streams, and shows how many bits a symbol takes.

import onepass { Settings, decode, decode_checked, encode, encode_checked }
import random

const stream_size = 10_000_000

// Roughly Zipf's law, which words follow: the word of rank r comes up in proportion to 1 / r.
fn words(vocabulary: Int) -> List<u32> {
  var rng = random.new(1)
  List.filled_by(stream_size, _ => {
    rank = F64(vocabulary).pow(rng.float()).to_int() else panic("a rank is a small number")
    u32(rank - 1)
  })
}

// Every count ties with thousands of others, which is the worst case for finding a node's new
// place.
fn round_robin(alphabet: Int) -> List<u32> { List.filled_by(stream_size, i => u32(i % alphabet)) }

// The bits for each symbol that a two-pass coder would need at best, without its table.
fn entropy(symbols: [u32]) -> F64 {
  var counts = Map<u32, Int>(), bits = 0.0
  for symbol in symbols { counts.increment(symbol) }
  for _, count in counts {
    share = F64(count) / F64(symbols.size)
    bits -= share * share.log2()
  }

  bits
}

fn measure(title: Str, symbols: [u32], settings: Settings, is_checked: Bool = false) {
  start = Clock.monotonic()
  bytes = if is_checked { encode_checked(symbols, settings) } else { encode(symbols, settings) }
  middle = Clock.monotonic()
  decoded = if is_checked { decode_checked(bytes) } else { decode(bytes, settings) }
  end = Clock.monotonic()
  if decoded != symbols { panic("the symbols didn't come back") }

  size = F64(symbols.size)
  figures = [
    entropy(symbols),
    F64(8 * bytes.size) / size,
    (middle - start).float_seconds() * 1e9 / size,
    (end - middle).float_seconds() * 1e9 / size,
  ]

  print_row(title, figures.map(figure => figure.to_fixed(2)))
}

fn print_row(title: Str, cells: [Text]) {
  Console.print(title.pad_end(28) + cells.map(cell => cell.pad_start(11)).join(""))
}

fn main() {
  print_row("For each symbol", ["entropy", "bits", "encode ns", "decode ns"])
  measure("256 event codes", words(256), Settings {})
  measure("50,000 words", words(50_000), Settings { symbol_bits: 16 })
  measure("A million words", words(1_000_000), Settings { symbol_bits: 20 })
  roomy = Settings { symbol_bits: 20, capacity: 1 << 20, halving_period: 1 << 23 }
  measure("The same, with room for all", words(1_000_000), roomy)
  measure("65,536 symbols in turn", round_robin(1 << 16), Settings {})
  measure("No symbol twice", round_robin(stream_size), Settings { symbol_bits: 24 })
  measure("256 event codes, checked", words(256), Settings {}, is_checked: true)
  measure("50,000 words, checked", words(50_000), Settings { symbol_bits: 16 }, is_checked: true)
}
