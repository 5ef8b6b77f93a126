// What the tree keeps at each position. A large tree spends most of its time waiting for memory, so
// the link and the weight share 32 bits wherever the settings allow it, as the defaults do.

pub trait Cell: Plain {
  // It holds links and weights that are below these.
  const link_limit: Int
  const weight_limit: Int

  of(link: Int, weight: Int) -> Self
    require 0 <= link < Self.link_limit, 0 <= weight < Self.weight_limit
    claim result.link() == link and result.weight() == weight

  link(self) -> u32
    claim result < Self.link_limit

  weight(self) -> u32
    claim result < Self.weight_limit
}

const narrow_weight_bits = 13

pub type Narrow { bits: u32 }

pub type Wide { link_part: u32, weight_part: u32 }
  claim @weight_part < 1 << 31

pub Narrow is Cell {
  link_limit = 1 << (32 - narrow_weight_bits)
  weight_limit = 1 << narrow_weight_bits

  inline fn of(link: Int, weight: Int) -> Narrow {
    Narrow { bits: u32((link << narrow_weight_bits) + weight) }
  }

  inline fn link(self) -> u32 { @bits >> narrow_weight_bits }
  inline fn weight(self) -> u32 { @bits % (1 << narrow_weight_bits) }
}

pub Wide is Cell {
  link_limit = 1 << 32
  weight_limit = 1 << 31

  inline fn of(link: Int, weight: Int) -> Wide {
    Wide { link_part: u32(link), weight_part: u32(weight) }
  }

  inline fn link(self) -> u32 { @link_part }
  inline fn weight(self) -> u32 { @weight_part }
}
