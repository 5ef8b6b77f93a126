// Takes checked streams apart, and forges blocks that pass their check.

import ../models/checked_receiver { body_at }
import ../models/checked_sender { plain_crc, plain_frame }
import ../models/layout

// Cuts an undamaged stream before each pair of zeros.
pub fn blocks_in(bytes: [u8]) -> List<List<u8>> {
  starts = bytes.find_all_bytes([0, 0]) + [bytes.size]
  List.filled_by(starts.size - 1, at => copy bytes[starts[at]..starts[at + 1]])
}

// The fields and codes of the block in a frame, which are its body without the check.
pub fn contents_of(frame: [u8]) -> List<u8> {
  var body = body_at(frame) else panic("it's a frame")
  body.truncate(body.size - layout.check_size)
  body
}

pub fn is_entry_point(contents: [u8]) -> Bool { contents[layout.kind_at] != layout.follower_kind }

pub fn position_in(contents: [u8]) -> u64 { contents.load_le64(layout.position_at) }

pub fn overwritten(contents: [u8], at: Int, field: [u8]) -> List<u8> {
  contents[..at] + field + contents[at + field.size..]
}

// A body whose check is right. Unless it's an entry point, that also covers `earlier`, which is the
// contents of the blocks from the last entry point on.
pub fn forged_body(contents: [u8], earlier: [u8] = []) -> List<u8> {
  contents + plain_crc(earlier + contents).le_bytes()
}

pub fn forged_frame(contents: [u8], earlier: [u8] = []) -> List<u8> {
  plain_frame(forged_body(contents, earlier))
}
