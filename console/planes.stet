// Names the bitplanes. There's one for each binary digit of a level.

pub const level_bits = 8

// A binary digit of a level. 0 is the least significant.
pub type Bit = Int where 0 <= it < level_bits

pub spec fn has_digit(level: u8, bit: Bit) -> Bool { (Int(level) >> bit) % 2 == 1 }

// How many bitplanes are shown. They're always the most significant ones.
pub type Depth = Int where 1 <= it <= level_bits

pub fn lowest_bit(depth: Depth) -> Bit { level_bits - depth }

// A staggered schedule shows the top two planes in every round, or at a depth of 1, the only one.
// The others are the low planes, which may sit rounds out.
pub const top_bit = level_bits - 1
pub const second_bit = top_bit - 1

pub fn is_in_top_two(bit: Bit) -> Bool { bit >= second_bit }

// Returns how many ticks a round needs of the top plane, for each of the top two to get one.
pub fn least_top_ticks(depth: Depth) -> Int {
  if depth == 1 { 1 } else { 2 }
}
