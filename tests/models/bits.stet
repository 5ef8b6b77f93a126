// Bits as a queue of 0s and 1s, for the plain decoders.

pub fn bits_of(bytes: [u8]) -> Deque<Int> {
  var bits = Deque<Int>()
  for byte in bytes {
    for shift in reverse 0..8 { bits.push_back((byte >> shift) % 2) }
  }

  bits
}

// Returns none if the bits run out.
pub fn take_number(edit bits: Deque<Int>, size: Int) -> Int? {
  var number = 0
  for _ in 0..size { number = 2 * number + (try bits.pop_front()) }
  number
}
