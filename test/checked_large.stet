// Checked streams that are too long for an ordinary test.

import onepass { CheckedDecoder, CheckedEncoder, Framing, Gap, Received, Settings }
import random
import ../tests/helpers/collisions { symbol_with_hash }
import ../tests/helpers/forging { contents_of, is_entry_point }
import ../tests/helpers/memory { peak_memory }
import ../tests/models/checked_sender { PlainCheckedSender, plain_frame }

fn expect_next(edit receiver: CheckedDecoder, expected: Received) {
  received = receiver.next()
  if received != expected { panic("it reported {received}, and not {expected}") }
}

// Each kind of noise comes after the start of a frame, which goes on until the next zero.
fn check_noise_is_dropped() {
  var rng = random.new(1), receiver = CheckedDecoder.new()
  pieces = [
    List.filled_by(1 << 16, _ => u8(rng.below(256))),
    List.filled(1 << 16, u8(0)),
    List.filled(1 << 16, u8(254)),
    List.filled_by(1 << 16, at => u8(254 * Int(at % 4000 >= 2))),
    List.filled(1 << 13, plain_frame([])).join([]),
  ]

  before = peak_memory()
  for piece in pieces {
    receiver.push([0, 0])
    for _ in 0..1000 {
      receiver.push(piece)
      expect_next(edit receiver, :needs_input)
    }
  }

  if peak_memory() - before > 10_000_000 { panic("noise took {peak_memory() - before} bytes") }
  receiver.push(onepass.encode_checked([5]))
  expect_next(edit receiver, :symbol(5))
}

// The receiver gets a byte at a time, which would take minutes if it looked at a block's start
// again.
fn compare_with_plain(symbols: [u32], settings: Settings, framing: Framing) {
  var sender = CheckedEncoder.new(settings, framing)
  var plain = PlainCheckedSender.new(settings, framing)
  for symbol in symbols {
    sender.put(symbol)
    plain.put(symbol)
  }

  if sender.codebook() != plain.codebook() { panic("the sender's tree differs with {settings}") }
  plain.finish()
  if sender.finish() != plain.frames.join([]) { panic("the bytes differ with {settings}") }

  var receiver = CheckedDecoder.new(settings.capacity), received = List<u32>()
  for index, frame in plain.frames {
    coded = plain.code_sizes[index] - 1
    most = coded + coded / 100 + if is_entry_point(contents_of(frame)) { 48 } else { 32 }
    if frame.size > most { panic("{coded} bytes of codes took {frame.size}") }
    for byte in frame.chunks(1) {
      receiver.push(byte)
      while receiver.next() is :symbol(symbol) { received.push(symbol) }
    }
  }

  expect_next(edit receiver, :end)
  if received != symbols { panic("the symbols didn't come back with {settings}") }
  if receiver.codebook() != plain.codebook() {
    panic("the receiver's tree differs with {settings}")
  }
}

fn check_long_streams() {
  var rng = random.new(2)
  words = List.filled_by(300_000, _ => u32(rng.below(1 << rng.below(18))))
  all_new = List.filled_by(200_000, turn => u32(turn) *% 0x2545_f491)
  colliding = List.filled_by(50_000, hash => symbol_with_hash(u32(hash % 7000)))
  largest = Framing {
    stream_number: u32.max_value(),
    block_size: 1 << 16,
    restart_interval: 1 << 30,
  }

  compare_with_plain(words, Settings {}, Framing {})
  compare_with_plain(all_new, Settings {}, largest)
  compare_with_plain(colliding, Settings { capacity: 5000 }, Framing { restart_interval: 9000 })

  // Wide cells, for the capacity's sake and then for the period's.
  compare_with_plain(words, Settings { capacity: 1 << 18, halving_period: 30_000 }, Framing {})
  compare_with_plain(words, Settings { capacity: 500, halving_period: 1 << 29 }, Framing {})
}

// One byte is lost from the third block of every tenth interval.
fn check_recovery_at_defaults() {
  var sender = CheckedEncoder.new(), receiver = CheckedDecoder.new()
  for interval in 0..50 {
    start = interval << 16
    for block in 0..16 {
      first = start + 4096 * block
      for position in first..first + 4096 { sender.put(u32(position % 1009)) }
      var bytes = sender.take_bytes()
      if interval % 10 == 0 and block == 2 { bytes.remove(bytes.size / 2) }
      receiver.push(bytes)

      if interval % 10 == 1 and block == 0 {
        expect_next(edit receiver, :gap(Gap { position: start - 14 * 4096, count: 14 * 4096 }))
      }

      if interval % 10 != 0 or block < 2 {
        for position in first..first + 4096 {
          expect_next(edit receiver, :symbol(u32(position % 1009)))
        }
      }

      expect_next(edit receiver, :needs_input)
    }
  }
}

fn main() {
  check_noise_is_dropped()  // This is first, since it reads the peak of memory.
  check_long_streams()
  check_recovery_at_defaults()
}
