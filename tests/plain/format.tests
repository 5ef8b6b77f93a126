// An Encoder and a Decoder against the plain ones that were written from FORMAT.md.

import onepass { Decoder, Encoder }
import ../helpers/decoding { real_decode }
import ../helpers/traffic { Traffic }
import ../models/decoder { plain_decode }
import ../models/sender { PlainSender }

fn encode_with_flushes(traffic: Traffic, gap: u8) -> List<u8> {
  var sender = Encoder.new(traffic.settings()), bytes = List<u8>()
  for batch in traffic.symbols().chunks(Int(gap) + 1) {
    bytes.append(sender.flush())
    for symbol in batch { sender.put(symbol) }
  }

  bytes + sender.finish()
}

test "the plain decoder reads what the encoder writes" (traffic: Traffic, gap: u8) {
  bytes = encode_with_flushes(traffic, gap)
  expect plain_decode(bytes, traffic.settings()) == (traffic.symbols(), :end)
}

test "the two decoders agree on a stream with a flipped bit" (traffic: Traffic, gap: u8, bit: u16) {
  var bytes = encode_with_flushes(traffic, gap)
  bytes[Int(bit) / 8 % bytes.size] ^= u8(1) << (bit % 8)
  var receiver = Decoder.new(traffic.settings())
  expect real_decode(edit receiver, bytes) == plain_decode(bytes, traffic.settings())
}

test "the two decoders agree on noise" (traffic: Traffic, noise: List<u8>) {
  var receiver = Decoder.new(traffic.settings())
  expect real_decode(edit receiver, noise) == plain_decode(noise, traffic.settings())
}

test "the encoder writes what the plain one does" (traffic: Traffic, gap: u8) {
  var plain = PlainSender.new(traffic.settings())
  for index, symbol in traffic.symbols() {
    if index > 0 and index % (Int(gap) + 1) == 0 { plain.flush() }
    plain.put(symbol)
  }

  plain.finish()
  expect encode_with_flushes(traffic, gap) == plain.bytes
}
