// A web server streams its status codes to a monitor. The tree has room for just three, so you can
// watch it learn them, drop a rare one in an outage, and take that one back afterward.

import onepass { Decoder, Encoder, Entry, Settings }

const settings = Settings { symbol_bits: 10, capacity: 3, halving_period: 64 }

// Sends a pattern of codes 25 times over, as one packet.
fn relay(edit sender: Encoder, edit receiver: Decoder, title: Str, pattern: [u32]) {
  for _ in 0..25 {
    for status in pattern { sender.put(status) }
  }

  packet = sender.flush()

  receiver.push(packet)
  var received = 0
  while receiver.next() is :symbol(_) { received += 1 }

  Console.print("{title}: {received} codes in {packet.size} bytes")
  Console.print("  " + receiver.codebook().map(describe).join("  "))
}

fn describe(entry: Entry) -> Text {
  match entry.token {
    :symbol(status) => "{status}={entry.code}"
    :escape => "escape={entry.code}"
    :mark => "mark={entry.code}"
  }
}

fn main() {
  var sender = Encoder.new(settings), receiver = Decoder.new(settings)
  relay(edit sender, edit receiver, "A quiet morning", [200, 200, 304, 200, 200, 304, 200, 404])
  relay(edit sender, edit receiver, "An outage", [503, 503, 503, 200, 503, 503, 503, 503])
  relay(edit sender, edit receiver, "A broken link", [404, 404, 200, 404, 404, 200, 404, 404])

  receiver.push(sender.finish())
  Console.print(if receiver.next() is :end { "The stream is whole." } else { "It was cut short." })
}
