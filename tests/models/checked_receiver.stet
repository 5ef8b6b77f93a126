// A checked receiver that follows CHECKED.md with no tricks, and shares no code with the package.

import onepass { Gap, Received, Settings }
import ./bits { bits_of, take_number }
import ./checked_sender { frame_around, plain_crc }
import ./layout
import ./sender { PlainSender }

// Lists all that a receiver reports for these bytes. It accepts any capacity.
pub fn plain_receive(bytes: [u8]) -> List<Received> {
  var reports = List<Received>(), position = 0, tree = PlainSender.new(Settings {})
  var identity = List<u8>(), checked_bytes = List<u8>(), used_at_zero = List<u8>(), symbol_bits = 0
  for start in 0..bytes.size {
    frame_body = body_at(bytes[start..]) else continue
    if frame_body.size < layout.header_size + layout.check_size { continue }
    body = frame_body[..frame_body.size - layout.check_size]
    (kind, first, count) = (body[layout.kind_at], first_in(body), count_in(body))
    is_follower = kind == layout.follower_kind
    covered = if is_follower { checked_bytes + body } else { copy body }
    if number(frame_body[body.size..]) != plain_crc(covered) or first + count >= 1 << 63 {
      continue
    }

    if is_follower {
      if checked_bytes.is_empty() or first != position { continue }
      if not identity.starts_with(stream_number_in(body)) { continue }
    } else {
      if kind > layout.end_kind or body.size < layout.entry_header_size { continue }
      settings = settings_in(body) else continue
      stated = stream_number_in(body) + body[layout.header_size..layout.entry_header_size]
      if identity.is_empty() { identity = stated }
      if identity != stated { return reports + [:cut_short] }
      if first == 0 and not used_at_zero.is_empty() {
        if body == used_at_zero { continue }
        return reports + [:cut_short]
      }

      if first < position { continue }
      if first == 0 { used_at_zero = body }
      if first > position {
        reports.push(:gap(Gap { position, count: Int(first) - position }))
      }

      if kind == layout.end_kind { return reports + [:end] }
      tree = PlainSender.new(settings)
      symbol_bits = settings.symbol_bits
    }

    codes = body[if is_follower { layout.header_size } else { layout.entry_header_size }..]
    symbols = read(edit tree, codes, count, symbol_bits)
    reports.extend(symbols.map(symbol => Received.symbol(symbol)))
    position = Int(first) + symbols.size
    checked_bytes = if symbols.size == count { covered } else { [] }
  }

  reports + [:needs_input]
}

// The number in the first intact entry point, which a receiver always uses.
pub fn plain_stream_number(bytes: [u8]) -> u32? {
  for start in 0..bytes.size {
    body = body_at(bytes[start..]) else continue
    check_at = body.size - layout.check_size
    if check_at < layout.entry_header_size or settings_in(body) is none { continue }
    if not [layout.entry_kind, layout.end_kind].has(body[layout.kind_at]) { continue }
    is_right = number(body[check_at..]) == plain_crc(body[..check_at])
    if is_right and first_in(body) + count_in(body) < 1 << 63 {
      return u32(number(stream_number_in(body)))
    }
  }

  none
}

pub fn body_at(bytes: [u8]) -> List<u8>? {
  frame = try bytes.slice(0, (try (try bytes.strip_prefix([0, 0])).find(0)) + 4)
  var rest = try frame.slice(5, frame.size - 6), body = List<u8>(), last_code = 255
  if frame != frame_around(rest) { return none }
  while not rest.is_empty() {
    code = Int(rest[0])
    if last_code != 255 { body.push(0) }
    body.extend(try rest.slice(1, code))
    (rest, last_code) = (rest[code..], code)
  }

  body
}

fn number(bytes: [u8]) -> i128 {
  var value = i128(0)
  for byte in reverse bytes { value = 256 * value + byte }
  value
}

fn stream_number_in(body: [u8]) -> [u8] { body[layout.stream_number_at..][..4] }

fn first_in(body: [u8]) -> i128 { number(body[layout.position_at..][..8]) }

fn count_in(body: [u8]) -> Int {
  if body[layout.kind_at] == layout.end_kind { return 0 }
  Int(number(body[layout.count_at..][..2])) + 1
}

fn settings_in(body: [u8]) -> Settings? {
  _ = try onepass.RestartInterval.of(number(body[layout.restart_interval_at..][..4]))
  Settings {
    symbol_bits: try onepass.SymbolBits.of(body[layout.symbol_bits_at]),
    capacity: try onepass.Capacity.of(number(body[layout.capacity_at..][..4])),
    halving_period: try onepass.HalvingPeriod.of(number(body[layout.halving_period_at..][..4])),
  }
}

// Stops early at anything that isn't a symbol.
fn read(edit tree: PlainSender, codes: [u8], count: Int, symbol_bits: Int) -> List<u32> {
  var bits = bits_of(codes), symbols = List<u32>()
  while symbols.size < count {
    match tree.follow(edit bits) else break {
      :symbol(symbol) => symbols.push(symbol)
      :escape => {
        symbol = u32(take_number(edit bits, symbol_bits) else break)
        if tree.has(:symbol(symbol)) { break }
        symbols.push(symbol)
      }
      :mark => break
    }

    tree.put(symbols[symbols.size - 1])
  }

  symbols
}
