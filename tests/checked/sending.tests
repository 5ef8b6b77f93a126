// What a CheckedEncoder writes, and when its blocks close.

import onepass { CheckedEncoder, Framing, Settings, SymbolTooWide }
import ../helpers/reports { expect_received, gap, symbols }
import ../helpers/samples { blocks_in, stream_7 }
import ../helpers/traffic { Traffic }
import ../models/checked_sender { PlainCheckedSender }

test "after every call, a checked sender has the plain one's bytes and tree" (traffic: Traffic) {
  var sender = CheckedEncoder.new(traffic.settings(), traffic.framing())
  var plain = PlainCheckedSender.new(traffic.settings(), traffic.framing()), sent = 0
  for call in traffic.calls() {
    var bytes = List<u8>()
    match call {
      :put(symbol) => {
        sender.put(symbol)
        plain.put(symbol)
      }
      :flush => {
        bytes = sender.flush()
        plain.flush()
      }
      :restart => {
        sender.restart()
        plain.restart()
      }
    }

    expect bytes + sender.take_bytes() == plain.frames[sent..].join([])
    expect sender.codebook() == plain.codebook()
    sent = plain.frames.size
  }

  plain.finish()
  expect sender.finish() == plain.frames[sent..].join([])
}

test "a checked sender refuses a symbol that's too wide, and goes on without it" {
  settings = Settings { symbol_bits: 4 }
  framing = Framing { restart_interval: each(1, 2) }
  var sender = CheckedEncoder.new(settings, framing), other = CheckedEncoder.new(settings, framing)
  sender.put(15)
  other.put(15)
  expect sender.put(16) fails SymbolTooWide { symbol: 16, symbol_bits: 4 }
  expect sender.codebook() == other.codebook()

  sender.put(0)
  other.put(0)
  expect sender.finish() == other.finish()
}

// With 32-bit symbols, each new one adds about 4 bytes, of which these have no zeros or mostly
// zeros.
test "a block adds at most 32 bytes and 1%, and an entry point 16 bytes more" {
  block_size = each(1, 2, 50, 64, 130, 1000)
  factor = each(u32(1), 0x9e37_79b1)
  framing = Framing { stream_number: 0x0102_0304, block_size }
  var sender = CheckedEncoder.new(Settings {}, framing)
  var plain = PlainCheckedSender.new(Settings {}, framing)
  for block in 0..2 {
    for turn in block * block_size..(block + 1) * block_size {
      sender.put(u32(turn) *% factor)
      plain.put(u32(turn) *% factor)
    }

    // The last byte of the codes may be nearly all padding.
    coded = plain.code_sizes[block] - 1
    expect sender.take_bytes().size <= coded + coded / 100 + if block == 0 { 48 } else { 32 }
  }

  expect sender.finish().size <= 48
}

test "a restart that's asked for closes the block, and starts the interval again" {
  var sender = CheckedEncoder.new(Settings {}, stream_7)
  sender.put(10)
  sender.restart()
  sender.restart()
  for symbol in u32(11)..=15 { sender.put(symbol) }
  [first, second, third, fourth, end] = blocks_in(sender.finish()) else panic("there are five")

  expect_received(first, symbols(10, 10) + [:needs_input])
  expect_received(second, gap(0, 1) + symbols(11, 12) + [:needs_input])
  expect_received(third, [:needs_input])
  expect_received(second + third, gap(0, 1) + symbols(11, 14) + [:needs_input])
  expect_received(fourth, gap(0, 5) + symbols(15, 15) + [:needs_input])
  expect_received(end, gap(0, 6) + [:end])
  expect_received(first + third + fourth + end, symbols(10, 10) + gap(1, 4) + [:symbol(15), :end])
}

test "a flush delivers the open block, and no empty block is sent" {
  var sender = CheckedEncoder.new()
  expect sender.flush().is_empty()
  sender.put(1)
  expect sender.take_bytes().is_empty()
  expect_received(sender.flush(), [:symbol(1), :needs_input])
  expect sender.flush().is_empty()

  nothing = CheckedEncoder.new().finish()
  expect blocks_in(nothing).size == 1
  expect_received(nothing, [:end])
}
