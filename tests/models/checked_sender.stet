// A checked sender that follows CHECKED.md with no tricks, and shares no code with the package.

import onepass { Entry, Framing, Settings }
import ./sender { PlainSender }

pub type PlainCheckedSender {
  settings: Settings,
  framing: Framing,
  tree: PlainSender,
  position: Int = 0,
  block_start: Int = 0,
  last_restart: Int = 0,
  checked_bytes: List<u8> = [],  // The bodies since the last entry point, without their checks.
  pub readonly frames: List<List<u8>> = [],
  pub readonly code_sizes: List<Int> = [],  // For each frame, the bytes of its coded symbols.
}

pub fn PlainCheckedSender.new(settings: Settings, framing: Framing) -> PlainCheckedSender {
  PlainCheckedSender { settings, framing, tree: PlainSender.new(settings) }
}

pub fn PlainCheckedSender.put(edit self, symbol: u32) {
  if @position == @last_restart { @tree = PlainSender.new(@settings) }
  @tree.put(symbol)
  @position += 1
  if @position - @block_start == @framing.block_size { @flush() }
  if @position - @last_restart == @framing.restart_interval { @restart() }
}

pub fn PlainCheckedSender.flush(edit self) {
  count = @position - @block_start
  if count > 0 { @send(kind: Int(@block_start == @last_restart), count - 1) }
}

pub fn PlainCheckedSender.restart(edit self) {
  @flush()
  @last_restart = @position
}

pub fn PlainCheckedSender.finish(edit self) {
  @flush()
  @send(kind: 2, 0)
}

pub fn PlainCheckedSender.codebook(self) -> List<Entry> { @tree.codebook() }

fn PlainCheckedSender.send(edit self, kind: Int, count_field: Int) {
  var body = number(kind, 1) + number(@framing.stream_number, 4)
  body += number(@block_start, 8) + number(count_field, 2)
  if kind != 0 {
    @checked_bytes.clear()
    body += number(@settings.symbol_bits, 1) + number(@settings.capacity, 4)
    body += number(@settings.halving_period, 4) + number(@framing.block_size - 1, 2)
    body += number(@framing.restart_interval, 4)
  }

  codes = @tree.take_padded()
  @checked_bytes += body + codes
  @frames.push(plain_frame(body + codes + number(plain_crc(@checked_bytes), 4)))
  @code_sizes.push(codes.size)
  @block_start = @position
}

fn number(value: Int, size: Int) -> List<u8> {
  List.filled_by(size, at => u8.wrap(value >> (8 * at)))
}

pub fn plain_crc(bytes: [u8]) -> u32 {
  var register = u32.max_value()
  for byte in bytes {
    register ^= u32(byte)
    for _ in 0..8 { register = (register >> 1) ^ (0x82f6_3b78 * (register % 2)) }
  }

  ~register
}

expect plain_crc("123456789") == 0xe306_9283

pub fn plain_frame(body: [u8]) -> List<u8> {
  var runs: List<u8> = [1], code_at = 0
  for byte in body {
    if byte != 0 {
      runs.push(byte)
      runs[code_at] += 1
    }

    if byte == 0 or runs[code_at] == 255 {
      code_at = runs.size
      runs.push(1)
    }
  }

  frame_around(runs)
}

pub fn frame_around(runs: [u8]) -> List<u8> {
  var total = 0
  for byte in runs { total += byte }
  size = List.filled_by(3, at => u8.wrap(runs.size >> (7 * at)) | 128)
  concat([[0, 0], size, runs, [u8(total % 255 + 1)], size, [0, 255]])
}
