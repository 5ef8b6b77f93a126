// What it means for a block to carry a sender's symbols, for the claims of both ends.

import ../format { Event, stream_of, unpacked }
import ../model { Settings }
import ./block { Block }

// A symbol that was sent, and what the tree had counted since its last restart.
pub spec data Put { symbol: u32, before: List<Event> }

pub spec fn Put.after(self) -> [Event] { @before + [:symbol(@symbol)] }

// Every symbol of a stream, by its position.
pub spec data History { settings: Settings, puts: List<Put> }

// What the tree has counted after the first `count` symbols.
pub spec fn History.counted(self, count: Int) -> [Event] {
  if 0 < count <= @puts.size { @puts[count - 1].after() } else { [] }
}

// The symbols at these positions each meet the tree that the last one left, and their codes come
// in turn at the start of `bits`, after those of what the tree had counted.
pub spec fn History.is_coded(self, from: Int, to: Int, counted: [Event], bits: [Bool]) -> Bool {
  0 <= from <= to <= @puts.size and every at in from..to {
    @puts[at].before == (if at == from { counted } else { @puts[at - 1].after() })
      and @puts[at].symbol < 1 << @settings.symbol_bits
      and stream_of(@puts[at].after(), @settings).is_prefix_of(bits)
  }
}

pub spec fn History.has_block(self, sent: Block) -> Bool {
  counted = if sent.is_entry_point { [] } else { @counted(sent.position) }
  bits = stream_of(counted, @settings) + unpacked(sent.codes)
  @is_coded(sent.position, sent.position + sent.count, counted, bits)
}

pub spec fn History.has_blocks(self, blocks: [Block]) -> Bool {
  every at in 0..blocks.size { @has_block(blocks[at]) }
}
