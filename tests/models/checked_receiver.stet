// A checked receiver that follows CHECKED.md with no tricks, and shares no code with the package.

import onepass { Gap, Received, Settings }
import ./bits { bits_of, take_number }
import ./checked_sender { frame_around, plain_crc }
import ./sender { PlainSender }

// Lists all that a receiver reports for these bytes. It accepts any capacity.
pub fn plain_receive(bytes: [u8]) -> List<Received> {
  var reports = List<Received>(), position = 0, tree = PlainSender.new(Settings {})
  var identity = List<u8>(), checked_bytes = List<u8>(), used_at_zero = List<u8>()
  for start in 0..bytes.size {
    frame_body = body_at(bytes[start..]) else continue
    if frame_body.size < 19 { continue }
    body = frame_body[..frame_body.size - 4]
    (kind, first) = (body[0], number(body[5..13]))
    count = if kind == 2 { 0 } else { Int(number(body[13..15])) + 1 }
    covered = if kind == 0 { checked_bytes + body } else { copy body }
    if number(frame_body[body.size..]) != plain_crc(covered) or first + count >= 1 << 63 {
      continue
    }

    if kind == 0 {
      if checked_bytes.is_empty() or body[1..5] != identity[..4] or first != position { continue }
    } else {
      if kind > 2 or body.size < 30 { continue }
      settings = settings_in(body) else continue
      if identity.is_empty() { identity = body[1..5] + body[15..30] }
      if identity != body[1..5] + body[15..30] { return reports + [:cut_short] }
      if first == 0 and not used_at_zero.is_empty() {
        if body == used_at_zero { continue }
        return reports + [:cut_short]
      }

      if first < position { continue }
      if first == 0 { used_at_zero = body }
      if first > position {
        reports.push(:gap(Gap { position, count: Int(first) - position }))
      }

      if kind == 2 { return reports + [:end] }
      tree = PlainSender.new(settings)
    }

    symbols = read(edit tree, body[if kind == 0 { 15 } else { 30 }..], count, identity[4])
    reports.extend(symbols.map(symbol => Received.symbol(symbol)))
    position = Int(first) + symbols.size
    checked_bytes = if symbols.size == count { covered } else { [] }
  }

  reports + [:needs_input]
}

// The number in the first intact entry point, which a receiver always uses.
pub fn plain_stream_number(bytes: [u8]) -> u32? {
  for start in 0..bytes.size {
    body = body_at(bytes[start..]) else continue
    if body.size < 34 or body[0] is not 1..=2 or settings_in(body) is none { continue }
    count = if body[0] == 2 { 0 } else { number(body[13..15]) + 1 }
    is_right = number(body.last_items(4)) == plain_crc(body[..body.size - 4])
    if is_right and number(body[5..13]) + count < 1 << 63 { return u32(number(body[1..5])) }
  }

  none
}

pub fn body_at(bytes: [u8]) -> List<u8>? {
  frame = try bytes.slice(0, (try (try bytes.strip_prefix([0, 0])).find(0)) + 4)
  var rest = try frame.slice(5, frame.size - 6), body = List<u8>(), last_code = 255
  if frame != frame_around(rest) { return none }
  while not rest.is_empty() {
    code = Int(rest[0])
    if last_code != 255 { body.push(0) }
    body.extend(try rest.slice(1, code))
    (rest, last_code) = (rest[code..], code)
  }

  body
}

fn number(bytes: [u8]) -> i128 {
  var value = i128(0)
  for byte in reverse bytes { value = 256 * value + byte }
  value
}

fn settings_in(body: [u8]) -> Settings? {
  _ = try onepass.RestartInterval.of(number(body[26..30]))
  Settings {
    symbol_bits: try onepass.SymbolBits.of(body[15]),
    capacity: try onepass.Capacity.of(number(body[16..20])),
    halving_period: try onepass.HalvingPeriod.of(number(body[20..24])),
  }
}

// Stops early at anything that isn't a symbol.
fn read(edit tree: PlainSender, codes: [u8], count: Int, symbol_bits: Int) -> List<u32> {
  var bits = bits_of(codes), symbols = List<u32>()
  while symbols.size < count {
    match tree.follow(edit bits) else break {
      :symbol(symbol) => symbols.push(symbol)
      :escape => {
        symbol = u32(take_number(edit bits, symbol_bits) else break)
        if tree.has(:symbol(symbol)) { break }
        symbols.push(symbol)
      }
      :mark => break
    }

    tree.put(symbols[symbols.size - 1])
  }

  symbols
}
