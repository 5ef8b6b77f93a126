// Generated streams, with settings so small that symbols are dropped and counts halved all the
// time.

import onepass { CheckedEncoder, Framing, Settings, SymbolBits }
import random

type SmallCapacity = Int where 1 <= it <= 24
type ShortPeriod = Int where 1 <= it <= 100

pub data Traffic {
  symbol_bits: SymbolBits,
  capacity: SmallCapacity,
  halving_period: ShortPeriod,
  seed: u32,
}

pub fn Traffic.settings(self) -> Settings {
  Settings { symbol_bits: @symbol_bits, capacity: @capacity, halving_period: @halving_period }
}

// Some symbols are much commoner than others, and there may be up to three times as many as fit.
pub fn Traffic.symbols(self) -> List<u32> {
  var rng = random.new(@seed)
  alphabet = List.filled_by(1 + rng.below(3 * @capacity), _ => u32(rng.below(1 << @symbol_bits)))
  List.filled_by(rng.below(250), _ => alphabet[rng.below(1 + rng.below(alphabet.size))])
}

pub type Call = put(u32) | flush | restart

// Blocks and intervals from one symbol to more than a batch.
pub fn Traffic.framing(self) -> Framing {
  var rng = random.new(Int(@seed) + 1)
  Framing {
    stream_number: u32(rng.below(1 << rng.below(33))),
    block_size: 1 + rng.below(1 << rng.below(9)),
    restart_interval: 1 + rng.below(1 << rng.below(10)),
  }
}

// The symbols, with flushes and restarts among them, which may come several in a row.
pub fn Traffic.calls(self) -> List<Call> {
  var rng = random.new(Int(@seed) + 2), calls = List<Call>()
  rarity = 4 << rng.below(7)
  for symbol in @symbols() {
    while rng.below(rarity) == 0 {
      calls.push(if rng.below(2) == 0 { :flush } else { :restart })
    }

    calls.push(:put(symbol))
  }

  calls
}

// Returns the bytes that are ready after the call.
pub fn make_call(edit sender: CheckedEncoder, call: Call) -> List<u8> {
  match call {
    :put(symbol) => sender.put(symbol)
    :flush => return sender.flush()
    :restart => sender.restart()
  }

  sender.take_bytes()
}

// The whole checked stream that those calls make.
pub fn Traffic.checked_bytes(self) -> List<u8> {
  var sender = CheckedEncoder.new(@settings(), @framing()), bytes = List<u8>()
  for call in @calls() { bytes.append(make_call(edit sender, call)) }
  bytes + sender.finish()
}
