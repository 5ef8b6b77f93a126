// Reads the fields of a block, and forges blocks that pass their check.

import ../models/checked_receiver { body_at }
import ../models/checked_sender { plain_crc, plain_frame }
import ../models/layout

// The fields and codes of the block in a frame, which are its body without the check.
pub fn contents_of(frame: [u8]) -> List<u8> {
  require body_at(frame) is some(whole) and whole.size >= layout.check_size

  var body = body_at(frame) else panic("it's a frame")
  body.truncate(body.size - layout.check_size)
  body
}

pub fn is_entry_point(contents: [u8]) -> Bool {
  require not contents.is_empty()

  contents[layout.kind_at] != layout.follower_kind
}

pub fn position_in(contents: [u8]) -> u64 {
  require contents.size >= layout.header_size

  contents.load_le64(layout.position_at)
}

pub fn overwritten(contents: [u8], at: Int, field: [u8]) -> List<u8> {
  require 0 <= at <= contents.size - field.size

  contents[..at] + field + contents[at + field.size..]
}

// A body whose check is right. Unless it's an entry point, that also covers `earlier`, which is the
// contents of the blocks from the last entry point on.
pub fn forged_body(contents: [u8], earlier: [u8] = []) -> List<u8> {
  contents + plain_crc(earlier + contents).le_bytes()
}

pub fn forged_frame(contents: [u8], earlier: [u8] = []) -> List<u8> {
  plain_frame(forged_body(contents, earlier))
}
