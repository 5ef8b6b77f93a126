// What a checked receiver or a salvage reports, and short ways to say what it should.

import onepass { CheckedDecoder, Gap, Items, Received, SalvageStop, salvage_checked }

// Lists what the receiver reports, up to the first that's neither a symbol nor a gap.
pub fn receive(edit receiver: CheckedDecoder, bytes: [u8]) -> List<Received> {
  var reports = List<Received>()
  receiver.push(bytes)
  loop {
    report = receiver.next()
    reports.push(report)
    if report is not (:symbol(_) | :gap(_)) { return reports }
  }
}

// Does the same with a new receiver, which gets the bytes in pieces.
pub fn received_from(bytes: [u8], piece_size: Int) -> List<Received> {
  var receiver = CheckedDecoder.new(), reports: List<Received> = [:needs_input]
  for piece in bytes.chunks(piece_size) {
    reports.pop()
    reports.append(receive(edit receiver, piece))
  }

  reports
}

pub fn expect_received(bytes: [u8], expected: [Received]) {
  for piece_size in [1, 7, bytes.size] { expect received_from(bytes, piece_size) == expected }
}

pub fn symbols(first: u32, last: u32) -> List<Received> {
  List.filled_by(last - first + 1, at => Received.symbol(first + u32(at)))
}

pub fn gap(position: Int, count: Int) -> List<Received> { [:gap(Gap { position, count })] }

// Writes the items with spaces between them, and a dash for each that's lost.
pub fn text_of(items: Items) -> Text {
  found = List.filled_by(items.size, position => {
    match items.get(position) else panic("each position has an item") {
      :symbol(symbol) => "{symbol}"
      :lost => "-"
    }
  })

  expect items.lost_count() == found.count(item => item == "-")
  expect items.get(-1) is none and items.get(found.size) is none
  found.join(" ")
}

pub fn expect_salvaged(bytes: [u8], items: Str, stop: SalvageStop, unread: [u8] = []) {
  salvaged = salvage_checked(bytes)
  expect text_of(salvaged.items) == items
  expect salvaged.stop == stop and salvaged.unread == unread
}
