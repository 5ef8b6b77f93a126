// Salvages that are too long for an ordinary test.

import onepass { CheckedDecoder, Framing, Item, Items, Settings, encode_checked, salvage_checked }
import random
import ../tests/helpers/forging { contents_of, forged_frame, overwritten }
import ../tests/helpers/memory { peak_memory }
import ../tests/models/layout

fn expect_item(items: Items, position: Int, expected: Item) {
  if items.get(position) != expected { panic("the item at {position} isn't {expected}") }
}

// Checks every item against what was sent, and against a receiver. Returns how many are lost.
fn salvage_after_flips(sent: [u32], framing: Framing, flips: Int) -> Int {
  var bytes = encode_checked(sent, Settings {}, framing), rng = random.new(flips)
  for _ in 0..flips { bytes[rng.below(bytes.size - 100)] ^= u8(1) << rng.below(8) }

  salvaged = salvage_checked(bytes)
  var receiver = CheckedDecoder.new(), position = 0
  receiver.push(bytes)
  while position < sent.size {
    if receiver.next() is :gap(gap) {
      for lost in position..position + gap.count { expect_item(salvaged.items, lost, :lost) }
      position += gap.count
    } else {
      expect_item(salvaged.items, position, :symbol(sent[position]))
      position += 1
    }
  }

  if salvaged.items.size != sent.size or salvaged.stop != :end { panic("it didn't reach the end") }
  salvaged.items.lost_count()
}

fn check_a_million_words() {
  var rng = random.new(1)
  words = List.filled_by(1_000_000, _ => u32(rng.below(1 << rng.below(18))))
  lost = salvage_after_flips(words, Framing {}, flips: 1)
  if not (0 < lost <= 65_536) { panic("one flipped bit lost {lost} words") }

  // With this many gaps, reading each item would take minutes if it went through them in turn.
  _ = salvage_after_flips(words, Framing { restart_interval: 1 }, flips: 500_000)
}

// This is all that's left of a stream with as many symbols as one can have.
fn check_the_longest_gap() {
  position = u64(Int.max_value()).le_bytes()
  end = forged_frame(overwritten(contents_of(encode_checked([])), layout.position_at, position))

  items = salvage_checked(end).items
  if items.size != Int.max_value() or items.lost_count() != items.size { panic("some are missing") }
  expect_item(items, Int.max_value() - 1, :lost)
}

// This would take many minutes if each salvage paid for the bytes after its message.
fn check_a_run_of_short_messages() {
  settings = Settings { capacity: 1 << 30, halving_period: 1 << 29 }
  count = u32(500_000)
  var bytes = List<u8>()
  for stream_number in 0..count {
    bytes.append(encode_checked([stream_number], settings, Framing { stream_number }))
  }

  deadline = Clock.monotonic() + 60s
  var rest = bytes[..]
  for stream_number in 0..count {
    salvaged = salvage_checked(rest, max_capacity: 1 << 30)
    expect_item(salvaged.items, 0, :symbol(stream_number))
    if Clock.monotonic() > deadline { panic("{stream_number} messages took a minute") }
    rest = salvaged.unread
  }

  if not rest.is_empty() { panic("{rest.size} bytes are left") }
}

fn check_memory_with_much_after() {
  sent = List.filled_by(600_000, position => u32(position % 50_000))
  message = encode_checked(sent)
  var bytes = List.filled(message.size + 250_000_000, u8(1))
  bytes[..message.size].copy_from(message)

  before = peak_memory()
  salvaged = salvage_checked(bytes)
  taken = peak_memory() - before
  if taken >= 20_000_000 { panic("a message of {message.size} bytes took {taken}") }

  for position, symbol in sent { expect_item(salvaged.items, position, :symbol(symbol)) }
  if salvaged.items.size != sent.size or salvaged.stop != :end { panic("it didn't reach the end") }
  if salvaged.unread != bytes[message.size..] { panic("it handed back other bytes") }
}

// The two ways take turns, so that a busy machine slows both alike.
fn check_time_with_much_after() {
  message = encode_checked(List.filled_by(30_000, position => u32(position)), framing: Framing {
    restart_interval: 1,
  })

  bytes = List.filled(200, message[..]).join([])

  var rest = bytes[..], alone = 0s, in_turn = 0s
  for _ in 0..200 {
    start = Clock.monotonic()
    _ = salvage_checked(rest[..message.size])
    middle = Clock.monotonic()
    rest = salvage_checked(rest).unread
    alone += middle - start
    in_turn += Clock.monotonic() - middle
  }

  if not rest.is_empty() { panic("{rest.size} bytes are left") }
  if in_turn >= alone * 2 { panic("they took {in_turn} in turn, and {alone} alone") }
}

fn main() {
  check_memory_with_much_after()  // This is first, since it reads the peak of memory.
  check_time_with_much_after()
  check_a_million_words()
  check_the_longest_gap()
  check_a_run_of_short_messages()
}
