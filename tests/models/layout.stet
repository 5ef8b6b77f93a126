// Where each field of a block's body starts. These are from CHECKED.md, and not from the package.

pub const kind_at = 0
pub const stream_number_at = 1
pub const position_at = 5
pub const count_at = 13
pub const header_size = 15

// Only an entry point has these.
pub const symbol_bits_at = 15
pub const capacity_at = 16
pub const halving_period_at = 20
pub const restart_interval_at = 26
pub const entry_header_size = 30

pub const check_size = 4

pub const follower_kind: u8 = 0
pub const entry_kind: u8 = 1
pub const end_kind: u8 = 2
