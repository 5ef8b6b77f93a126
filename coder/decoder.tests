import ./encoder { Encoder }

test "a decoder that keeps up doesn't hold on to a long stream" {
  var sender = Encoder.new(), receiver = Decoder.new()
  for symbol in 0..u32(2000) {
    sender.put(symbol)
    receiver.push(sender.take_bytes())
    while receiver.next() is :symbol(_) {}
    expect receiver.reader.input.size <= 24
  }
}
