// Takes checked streams apart.

// Cuts an undamaged stream before each pair of zeros.
pub fn blocks_in(bytes: [u8]) -> List<List<u8>> {
  starts = bytes.find_all_bytes([0, 0]) + [bytes.size]
  List.filled_by(starts.size - 1, at => copy bytes[starts[at]..starts[at + 1]])
}
