// Reads what's left of one checked message, through a receiver.

import ../model { Capacity }
import ./items { Items }
import ./receiving { CapacityTooLarge }

// It met the message's end or another stream's entry point, or else the bytes ran out.
pub type SalvageStop = end | another_stream | out_of_bytes

pub data Salvaged {
  items: Items,
  stop: SalvageStop,
  unread: [u8],  // What followed the end, or the other stream. It's empty if the bytes ran out.
}

const first_try_size = 256
const growth = 16

// A receiver copies its bytes and reserves room for them all, and many messages may follow this
// one. So this tries the start of the bytes first, and more of them each time that they run out.
// Those tries read at most a fifteenth of the bytes.
pub fn salvage(bytes: [u8], max_capacity: Capacity) -> Salvaged fails CapacityTooLarge {
  var size = first_try_size
  while size <= bytes.size / growth {
    salvaged = salvage_within(bytes, size, max_capacity)
    if salvaged.stop is not :out_of_bytes { return salvaged }
    size *= growth
  }

  salvage_within(bytes, bytes.size, max_capacity)
}

// It only reads the first `size` bytes, and hands back the others with any that it didn't use.
fn salvage_within(bytes: [u8], size: Size, max_capacity: Capacity) -> Salvaged
    fails CapacityTooLarge {
  var receiver = receiving.with_room(max_capacity, max_bits: 8 * size), items = Items.new()
  receiver.push(bytes[..size])
  loop {
    received = receiver.next()
    match received {
      :symbol(symbol) => items.add_symbol(symbol)
      :gap(gap) => items.add_lost(gap.count)
      :needs_input => return Salvaged { items, stop: :out_of_bytes, unread: [] }
      :end | :cut_short => {
        stop: SalvageStop = if received is :end { :end } else { :another_stream }
        return Salvaged { items, stop, unread: bytes[size - receiver.unread().size..] }
      }
    }
  }
}
