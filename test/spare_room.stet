// Room that the settings allow, and that a stream never uses, mustn't slow either end down.

import onepass { Decoder, Encoder, Settings }

// Returns the quickest of several rounds, which leaves out first touches of memory and most noise.
fn time_to_send(settings: Settings) -> Duration {
  var sender = Encoder.new(settings), receiver = Decoder.new(settings), quickest = 1h
  for _ in 0..5 {
    start = Clock.monotonic()
    for turn in 0..u32(20_000) { sender.put(turn % 7) }
    receiver.push(sender.flush())
    while receiver.next() is :symbol(_) {}
    quickest = min(quickest, Clock.monotonic() - start)
  }

  quickest
}

fn main() {
  tight = time_to_send(Settings { capacity: 7, halving_period: 2 })
  roomy = time_to_send(Settings { capacity: 1 << 26, halving_period: 2 })
  if roomy > tight * 10 {
    panic("seven symbols took {roomy} with spare capacity, against {tight}")
  }
}
