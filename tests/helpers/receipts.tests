// Helpers for the tests of checked streams.

import onepass { CheckedDecoder, Received }

// Lists what the receiver reports, up to the first that's neither a symbol nor a gap.
pub fn receive(edit receiver: CheckedDecoder, bytes: [u8]) -> List<Received> {
  var reports = List<Received>()
  receiver.push(bytes)
  loop {
    report = receiver.next()
    reports.push(report)
    if report is not (:symbol(_) | :gap(_)) { return reports }
  }
}

// Does the same with a new receiver, which gets the bytes in pieces.
pub fn received_from(bytes: [u8], piece_size: Int) -> List<Received> {
  var receiver = CheckedDecoder.new(), reports: List<Received> = [:needs_input]
  for piece in bytes.chunks(piece_size) {
    reports.pop()
    reports.append(receive(edit receiver, piece))
  }

  reports
}

// Cuts an undamaged stream before each pair of zeros.
pub fn blocks_in(bytes: [u8]) -> List<List<u8>> {
  starts = bytes.find_all_bytes([0, 0]) + [bytes.size]
  List.filled_by(starts.size - 1, at => copy bytes[starts[at]..starts[at + 1]])
}
