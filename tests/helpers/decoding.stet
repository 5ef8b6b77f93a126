// Runs a real Decoder, and gives its answer in the form of a plain decoder's.

import onepass { Decoder }
import ../models/decoder { Ending }

pub fn real_decode(edit receiver: Decoder, bytes: [u8]) -> (List<u32>, Ending) {
  var symbols = List<u32>()
  receiver.push(bytes)
  loop {
    decoded = receiver.next() catch _ { return (symbols, :damaged) }
    match decoded {
      :symbol(symbol) => symbols.push(symbol)
      :needs_input => return (symbols, :cut)
      :end => return (symbols, :end)
    }
  }
}
