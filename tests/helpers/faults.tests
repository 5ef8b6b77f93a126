// What a channel can do to a checked stream.

import random { Rng }
import ../models/layout
import ./forging { contents_of, forged_frame, is_entry_point }
import ./samples { blocks_in }

pub fn flipped(bytes: [u8], bit: Int) -> List<u8> {
  var changed = copy bytes
  changed[bit / 8] ^= u8(1) << (bit % 8)
  changed
}

// Flips a bit, or else zeroes, adds, repeats, loses or moves a run of bytes.
pub fn damage(edit bytes: List<u8>, edit rng: Rng) {
  start = rng.below(bytes.size)
  end = min(start + 1 + rng.below(1 << rng.below(9)), bytes.size)
  part = copy bytes[start..end]
  var inserted = List<u8>()
  match rng.below(6) {
    0 => bytes[start] ^= u8(1) << rng.below(8)
    1 => bytes[start..end].fill(0)
    2 => inserted = List.filled_by(part.size, _ => u8(rng.below(256)))
    3 => inserted = part
    4 => if part.size < bytes.size { bytes.remove_range(start, end) }
    else => {
      bytes.remove_range(start, end)
      inserted = part
    }
  }

  at = rng.below(bytes.size + 1)
  bytes.replace_range(at, at, inserted)
}

// Each check is mended, so the damage reaches the fields and the codes.
pub fn with_damage_that_passes(good: [u8], edit rng: Rng) -> List<u8> {
  var bytes = List<u8>(), earlier = List<u8>()
  for frame in blocks_in(good) {
    var contents = contents_of(frame)
    if rng.below(4) == 0 {
      // The capacity's top two bytes are spared, since a default receiver would refuse those.
      at = rng.below(contents.size)
      is_spared = is_entry_point(contents) and at - layout.capacity_at is 2..=3
      if not is_spared { contents[at] ^= u8(1) << rng.below(8) }
      if rng.below(4) == 0 { contents.truncate(at + 1) }
    }

    if is_entry_point(contents) { earlier.clear() }
    bytes.append(forged_frame(contents, earlier))
    earlier.extend(contents)
  }

  bytes
}
