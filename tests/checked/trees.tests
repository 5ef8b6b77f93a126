// The trees that the two ends of a checked stream hold.

import onepass { CheckedDecoder, CheckedEncoder, Entry, Gap, Settings }
import ../helpers/reports { symbols }
import ../helpers/samples { blocks, stream_7 }
import ../helpers/traffic { Traffic, make_call }
import ../models/huffman { is_optimal_prefix_code }

fn symbols_in(codebook: [Entry]) -> List<u32> {
  codebook.filter_map(entry => if entry.token is :symbol(symbol) { symbol } else { none }).sorted()
}

test "after every symbol, both ends hold the same optimal tree" (traffic: Traffic) {
  var sender = CheckedEncoder.new(traffic.settings(), traffic.framing())
  var receiver = CheckedDecoder.new()
  receiver.push(traffic.checked_bytes())
  for call in traffic.calls() {
    _ = make_call(edit sender, call)
    if call is :put(symbol) { expect receiver.next() == :symbol(symbol) }

    codebook = sender.codebook()
    expect receiver.codebook() == codebook and codebook.size <= traffic.capacity + 2
    expect is_optimal_prefix_code(codebook.map(entry => (entry.count, entry.code)))
  }

  expect receiver.next() == :end
}

test "a restart empties both trees when the next symbol comes" {
  var sender = CheckedEncoder.new(Settings {}, stream_7), receiver = CheckedDecoder.new()
  expect receiver.codebook() == sender.codebook()
  receiver.push(blocks("ABCDEZ"))
  for symbol in u32(10)..20 {
    sender.put(symbol)
    expect receiver.next() == :symbol(symbol) and receiver.codebook() == sender.codebook()
    if symbol == 13 { expect symbols_in(sender.codebook()) == [10, 11, 12, 13] }
    if symbol == 14 { expect symbols_in(sender.codebook()) == [14] }
  }

  expect receiver.next() == :end and receiver.codebook() == sender.codebook()
}

// The receiver stops at the gap, and hasn't read what follows it.
fn codebook_at_gap(bytes: [u8], expected: Gap) -> List<Entry> {
  var receiver = CheckedDecoder.new()
  receiver.push(bytes)
  for report in symbols(10, 11) + [:gap(expected)] { expect receiver.next() == report }
  receiver.codebook()
}

test "after a gap, a receiver lists the starting tree if symbols follow, and else the old one" {
  expect codebook_at_gap(blocks("AC"), Gap { position: 2, count: 2 })
    == [Entry { token: :escape, count: 1, code: "0" }, Entry { token: :mark, count: 1, code: "1" }]

  expect codebook_at_gap(blocks("AZ"), Gap { position: 2, count: 8 }) == [
    Entry { token: :escape, count: 3, code: "0" },
    Entry { token: :symbol(10), count: 1, code: "100" },
    Entry { token: :symbol(11), count: 1, code: "101" },
    Entry { token: :mark, count: 1, code: "11" },
  ]
}

fn codebook_after_a_run_of_fives(settings: Settings) -> List<Entry> {
  var sender = CheckedEncoder.new(settings)
  for symbol in u32(100)..=128 { sender.put(symbol) }
  for _ in 0..1000 { sender.put(5) }
  sender.codebook()
}

test "a very short halving period never lets a new habit outweigh the old ones" {
  flat = codebook_after_a_run_of_fives(Settings { halving_period: 1 })
  expect flat.size == 32 and flat.all(entry => entry.count == 1 and entry.code.size == 5)

  five = Entry { token: :symbol(5), count: 1000, code: "0" }
  expect codebook_after_a_run_of_fives(Settings {}).has(five)
}
