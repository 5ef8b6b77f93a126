// What the tree keeps at each position. A large tree spends most of its time waiting for memory, so
// the link and the weight share 32 bits wherever the settings allow it, as the defaults do.

pub trait Cell: Plain {
  of(link: u32, weight: u32) -> Self
  link(self) -> u32
  weight(self) -> u32
}

const narrow_weight_bits = 13
const narrow_weight_limit: u32 = 1 << narrow_weight_bits
const narrow_link_limit: u32 = 1 << (32 - narrow_weight_bits)

pub type Narrow { bits: u32 }
pub type Wide { link_part: u32, weight_part: u32 }

// Whether a Narrow can hold every link and weight that's below these limits.
pub fn fits_narrow(link_limit: Int, weight_limit: Int) -> Bool {
  link_limit <= narrow_link_limit and weight_limit <= narrow_weight_limit
}

pub Narrow is Cell {
  inline fn of(link: u32, weight: u32) -> Narrow {
    if weight >= narrow_weight_limit { panic("a heavy node's weight is kept in the crown") }
    Narrow { bits: link << narrow_weight_bits | weight }
  }

  inline fn link(self) -> u32 { @bits >> narrow_weight_bits }
  inline fn weight(self) -> u32 { @bits % narrow_weight_limit }
}

pub Wide is Cell {
  inline fn of(link: u32, weight: u32) -> Wide { Wide { link_part: link, weight_part: weight } }
  inline fn link(self) -> u32 { @link_part }
  inline fn weight(self) -> u32 { @weight_part }
}
