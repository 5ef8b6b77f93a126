// Plain streams that are sent as the symbols come.

import onepass { Decoder, Encoder, Settings, decode, encode }
import ../helpers/traffic { Traffic }
import ../models/huffman { is_optimal_prefix_code }

fn symbols_after(edit receiver: Decoder, bytes: [u8]) -> List<u32> {
  var symbols = List<u32>()
  receiver.push(bytes)
  while receiver.next() is :symbol(symbol) { symbols.push(symbol) }
  symbols
}

test "after every symbol, both ends hold the same optimal tree" (traffic: Traffic) {
  var sender = Encoder.new(traffic.settings()), receiver = Decoder.new(traffic.settings())
  receiver.push(encode(traffic.symbols(), traffic.settings()))
  for symbol in traffic.symbols() {
    sender.put(symbol)
    expect receiver.next() == :symbol(symbol)

    codebook = sender.codebook()
    expect receiver.codebook() == codebook and codebook.size <= traffic.capacity + 2
    expect is_optimal_prefix_code(codebook.map(entry => (entry.count, entry.code)))
  }
}

test "a stream can arrive in pieces of any size" (traffic: Traffic) {
  var receiver = Decoder.new(traffic.settings()), received = List<u32>()
  bytes = encode(traffic.symbols(), traffic.settings())
  for piece in bytes.chunks(each(1, 3, 10)) { received.append(symbols_after(edit receiver, piece)) }
  expect received == traffic.symbols() and receiver.next() == :end
}

type Action = hold | send_ready | flush

test "a flush delivers every symbol so far" (traffic: Traffic, actions: [Action; 7]) {
  var sender = Encoder.new(traffic.settings()), receiver = Decoder.new(traffic.settings())
  var received = List<u32>()
  symbols = traffic.symbols()
  for index, symbol in symbols {
    sender.put(symbol)
    match actions[index % 7] {
      :hold => {}
      :send_ready => receiver.push(sender.take_bytes())
      :flush => {
        received.append(symbols_after(edit receiver, sender.flush()))
        expect received == symbols[..=index] and receiver.codebook() == sender.codebook()
      }
    }
  }

  received.append(symbols_after(edit receiver, sender.finish()))
  expect received == symbols and receiver.next() == :end
}

test "a flush with nothing to deliver sends nothing" {
  var sender = Encoder.new()
  expect sender.flush().is_empty()
  sender.put(1)
  expect sender.flush().size == 5
  expect sender.flush().is_empty()
}

test "a stream that stops at a flush isn't whole" {
  var sender = Encoder.new()
  sender.put(1)
  expect decode(sender.flush()) fails :truncated
}

test "common symbols that are flushed one by one cost a byte each" {
  var sender = Encoder.new(Settings { capacity: 8 })
  for turn in 0..u32(200) {
    sender.put(turn % 8)
    bytes = sender.flush()
    if turn >= 20 { expect bytes.size == 1 }
  }
}

test "taking the bytes leaves less than 32 bits behind" (symbols: List<u32>) {
  var sender = Encoder.new(Settings { capacity: 8 }), bit_count = 0, taken = 0
  for symbol in symbols.first_items(100) {
    codes = Map.of(sender.codebook(), entry => (entry.token, entry.code.size))
    bit_count += codes.get(:symbol(symbol)) else (codes[:escape] + 32)
    sender.put(symbol)
    if symbol % 3 == 0 {
      taken += sender.take_bytes().size
      expect taken == bit_count / 32 * 4
    }
  }
}
