// The trees that the two ends of a checked stream hold.

import onepass { CheckedDecoder, CheckedEncoder, Entry, Settings }
import ../helpers/samples { blocks, stream_7 }
import ../helpers/traffic { Traffic, make_call }
import ../models/huffman { is_optimal_prefix_code }

fn symbols_in(codebook: [Entry]) -> List<u32> {
  codebook.filter_map(entry => if entry.token is :symbol(symbol) { symbol } else { none }).sorted()
}

test "after every symbol, both ends hold the same optimal tree" (traffic: Traffic) {
  var sender = CheckedEncoder.new(traffic.settings(), traffic.framing())
  var receiver = CheckedDecoder.new()
  receiver.push(traffic.checked_bytes())
  for call in traffic.calls() {
    _ = make_call(edit sender, call)
    if call is :put(symbol) { expect receiver.next() == :symbol(symbol) }

    codebook = sender.codebook()
    expect receiver.codebook() == codebook and codebook.size <= traffic.capacity + 2
    expect is_optimal_prefix_code(codebook.map(entry => (entry.count, entry.code)))
  }

  expect receiver.next() == :end
}

test "a restart empties both trees when the next symbol comes" {
  var sender = CheckedEncoder.new(Settings {}, stream_7), receiver = CheckedDecoder.new()
  expect receiver.codebook() == sender.codebook()
  receiver.push(blocks("ABCDEZ"))
  for symbol in u32(10)..20 {
    sender.put(symbol)
    expect receiver.next() == :symbol(symbol) and receiver.codebook() == sender.codebook()
    if symbol == 13 { expect symbols_in(sender.codebook()) == [10, 11, 12, 13] }
    if symbol == 14 { expect symbols_in(sender.codebook()) == [14] }
  }

  expect receiver.next() == :end and receiver.codebook() == sender.codebook()
}
