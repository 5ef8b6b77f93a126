// Room that the settings allow, and that a stream never uses, mustn't slow any call down.

import onepass { CheckedDecoder, CheckedEncoder, Decoder, Encoder, Settings }

type Work = symbols | flushes | codebooks | restarts

const rounds = 5
const turns = 4000

// Returns the quickest of several rounds, which leaves out first touches of memory and most noise.
fn time(work: Work, alphabet: u32, settings: Settings) -> Duration {
  if work is :restarts { return time_restarts(alphabet, settings) }

  var sender = Encoder.new(settings), receiver = Decoder.new(settings), quickest = 1h
  for _ in 0..rounds {
    start = Clock.monotonic()
    for turn in 0..u32(turns) {
      sender.put(turn * turn % alphabet)
      if work is :flushes { receiver.push(sender.flush()) }
      if work is :codebooks and turn % 20 == 0 { _ = (sender.codebook(), receiver.codebook()) }
    }

    receiver.push(sender.flush())
    while receiver.next() is :symbol(_) {}
    quickest = min(quickest, Clock.monotonic() - start)
  }

  quickest
}

fn time_restarts(alphabet: u32, settings: Settings) -> Duration {
  var sender = CheckedEncoder.new(settings), receiver = CheckedDecoder.new(settings.capacity)
  var quickest = 1h
  for _ in 0..rounds {
    start = Clock.monotonic()
    for turn in 0..u32(turns) {
      sender.put(turn * turn % alphabet)
      if turn % 5 == 0 { sender.restart() }
    }

    receiver.push(sender.flush())
    while receiver.next() is :symbol(_) {}
    quickest = min(quickest, Clock.monotonic() - start)
  }

  quickest
}

// A stream has the same codes at both of these settings.
fn compare(alphabet: u32, tight: Settings, roomy: Settings) {
  for work in Work.all {
    expected = time(work, alphabet, tight)
    actual = time(work, alphabet, roomy)
    if actual > expected * 10 {
      panic("{work} of {alphabet} took {actual} with {roomy}, against {expected} with {tight}")
    }
  }
}

fn main() {
  unreached_period = 4 * rounds * turns
  for alphabet in [u32(1), 7, 41] {
    for halving_period in [1, 2, 64, 5000, unreached_period] {
      tight = Settings { capacity: alphabet, halving_period }
      compare(alphabet, tight, Settings { ..tight, capacity: 1 << 26 })
    }

    for capacity in [1, 5, 100] {
      tight = Settings { capacity, halving_period: unreached_period }
      compare(alphabet, tight, Settings { ..tight, halving_period: 1 << 29 })
    }
  }
}
