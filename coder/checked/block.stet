// What a checked stream's blocks hold, and how that's laid out and checked. See CHECKED.md.

import crc
import ../model { Capacity, HalvingPeriod, Settings, SymbolBits }

pub const max_block_size = 1 << 16

pub type BlockSize = Int where 1 <= it <= max_block_size
pub type RestartInterval = Int where 1 <= it <= 1 << 30

// What a checked sender takes beside its Settings.
pub data Framing {
  stream_number: u32 = 0,                       // Tells this stream from others on its channel.
  block_size: BlockSize = 1 << 12,              // The most symbols in a block.
  restart_interval: RestartInterval = 1 << 16,  // The most symbols between restarts.
}

// All that an entry point says about its stream.
pub data Setup { settings: Settings, framing: Framing }

// How many symbols of the stream come before some point.
pub type Position = Int where it >= 0

pub type Count = Int where 0 <= it <= max_block_size

pub data Block {
  setup: Setup,
  is_entry_point: Bool,
  position: Position,
  count: Count,  // Only the end has no symbols.
  codes: List<u8>,
} where position <= Int.max_value() - count and (is_entry_point or count > 0)

// The last block of a stream that has this many symbols.
pub fn Block.end(setup: Setup, position: Position) -> Block {
  Block { setup, is_entry_point: true, position, count: 0, codes: [] }
}

pub fn Block.is_end(self) -> Bool { @count == 0 }

// Whether a receiver that expects the symbol at this position can use the block.
pub fn Block.can_come_at(self, position: Position) -> Bool {
  if @is_entry_point { @position >= position } else { @position == position }
}

// Whether the block can't be from the stream in which a receiver used `first` before any other.
pub fn Block.is_foreign_to(self, first: Block) -> Bool {
  // A stream has one block at position 0. Symbols can be picked to give two blocks the same check,
  // so this compares their codes.
  @setup != first.setup
    or (@is_entry_point and @position == 0 and first.position == 0 and self != first)
}

// What a block that isn't an entry point takes from the one before it.
pub data Link { setup: Setup, check: u32 }

const follower_kind: u8 = 0
const entry_kind: u8 = 1
const end_kind: u8 = 2

// Where each field of the header starts, after the kind.
const stream_number_at = 1
const position_at = 5
const count_at = 13
const header_size = 15

// Where each field of an entry point's setup starts, counting from the header's end.
const symbol_bits_at = 0
const capacity_at = 1
const halving_period_at = 5
const block_size_at = 9
const restart_interval_at = 11
const setup_size = 15

const check_size = 4

// Returns the block's body and its check. Only a block that isn't an entry point uses last_check.
pub fn Block.write(self, last_check: u32) -> (List<u8>, u32) {
  claim result.0.size == @codes.size + if @is_entry_point { 34 } else { 19 }
  claim is_body_of(result.0, self, last_check) and result.1 == stored_check(result.0)
  claim never panics

  var body = List<u8>()
  body.push(if @is_end() { end_kind } else if @is_entry_point { entry_kind } else { follower_kind })
  body.put_le32(@setup.framing.stream_number)
  body.put_le64(u64(@position))
  body.put_le16(if @is_end() { 0 } else { u16(@count - 1) })
  if @is_entry_point { @setup.write(edit body) }
  body.extend(@codes)

  check = crc.crc32c(if @is_entry_point { 0 } else { last_check }, body)
  body.put_le32(check)
  (body, check)
}

fn Setup.write(self, edit body: List<u8>) {
  claim body.size == (old body).size + setup_size and (old body).is_prefix_of(body)
  claim @is_at(body, (old body).size)
  claim never panics

  body.push(u8(@settings.symbol_bits))
  body.put_le32(u32(@settings.capacity))
  body.put_le32(u32(@settings.halving_period))
  body.put_le16(u16(@framing.block_size - 1))
  body.put_le32(u32(@framing.restart_interval))
}

// Returns the block and its check, if it's an intact entry point or was written to follow `link`.
pub fn Block.read(body: [u8], link: Link?) -> (Block, u32)? {
  // It accepts a body only with the right check, and any body that a sender writes.
  spec last = if link is some(known) { known.check } else { 0 }
  claim if result is some((found, check)) {
    is_body_of(body, found, last) and check == stored_check(body) and found.can_follow(link)
  }

  claim every sent: Block {
    if is_body_of(body, sent, last) and sent.can_follow(link) {
      result is some((found, _)) and found == sent
    }
  }

  claim never panics
  claim terminates

  kind = try body.first()
  is_entry_point = kind != follower_kind
  codes_start = header_size + if is_entry_point { setup_size } else { 0 }
  codes_end = body.size - check_size
  if kind > end_kind or codes_end < codes_start { return none }

  check = body.load_le32(codes_end)
  last_check = if is_entry_point { 0 } else { (try link).check }
  if check != crc.crc32c(last_check, body[..codes_end]) { return none }

  stream_number = body.load_le32(stream_number_at)
  setup = if is_entry_point {
    try Setup.read(body[header_size..codes_start], stream_number)
  } else {
    (try link).setup
  }

  position = body.load_le64(position_at)
  count = if kind == end_kind { 0 } else { Int(body.load_le16(count_at)) + 1 }
  if stream_number != setup.framing.stream_number or position > Int.max_value() - count {
    return none
  }

  codes = copy body[codes_start..codes_end]
  (Block { setup, is_entry_point, position: Int(position), count, codes }, check)
}

fn Setup.read(bytes: [u8], stream_number: u32) -> Setup? {
  require bytes.size == setup_size

  Setup {
    settings: Settings {
      symbol_bits: try SymbolBits.of(bytes[symbol_bits_at]),
      capacity: try Capacity.of(bytes.load_le32(capacity_at)),
      halving_period: try HalvingPeriod.of(bytes.load_le32(halving_period_at)),
    },
    framing: Framing {
      stream_number,
      block_size: Int(bytes.load_le16(block_size_at)) + 1,
      restart_interval: try RestartInterval.of(bytes.load_le32(restart_interval_at)),
    },
  }
}

// CHECKED.md's table, for the claims. It has its own numbers, so that a slip in the constants above
// can't change both.
pub spec fn is_body_of(body: [u8], sent: Block, last_check: u32) -> Bool {
  codes_start = if sent.is_entry_point { 30 } else { 15 }
  body.size == codes_start + sent.codes.size + 4
    and body[0] == (if sent.count == 0 { 2 } else { Int(sent.is_entry_point) })
    and body.load_le32(1) == sent.setup.framing.stream_number
    and body.load_le64(5) == sent.position
    and (sent.count == 0 or body.load_le16(13) == sent.count - 1)
    and (not sent.is_entry_point or sent.setup.is_at(body, 15))
    and body[codes_start..body.size - 4] == sent.codes
    and stored_check(body)
      == crc.crc32c_of(if sent.is_entry_point { 0 } else { last_check }, body[..body.size - 4])
}

spec fn Setup.is_at(self, body: [u8], at: Int) -> Bool {
  0 <= at <= body.size - 15
    and body[at] == @settings.symbol_bits
    and body.load_le32(at + 1) == @settings.capacity
    and body.load_le32(at + 5) == @settings.halving_period
    and body.load_le16(at + 9) == @framing.block_size - 1
    and body.load_le32(at + 11) == @framing.restart_interval
}

spec fn stored_check(body: [u8]) -> u32 { body.le32(body.size - 4) else 0 }

pub spec fn Block.can_follow(self, link: Link?) -> Bool {
  @is_entry_point or (link is some(known) and known.setup == @setup)
}
