// Masks for working on bitmaps 64 bits at a time.

pub type Bit = Int where 0 <= it < 64

pub fn only(bit: Bit) -> u64 { u64(1) << bit }

// Returns the bits from `first` to `last`, including both.
pub fn between(first: Bit, last: Bit) -> u64 {
  claim every bit in 0..64 { (((result >> bit) & 1) == 1) == (first <= bit <= last) } by bits

  (u64.max_value() <<% first) & (u64.max_value() >> (63 - last))
}

// Calls visit with the index and the mask of each 64-bit group that `from..to` overlaps.
pub inline fn each_group(from: Int, to: Int, visit: fn(Int, u64)) {
  require 0 <= from < to

  last_group = (to - 1) >> 6
  var first_bit = from & 63
  for group in (from >> 6)..last_group {
    visit(group, between(first_bit, 63))
    first_bit = 0
  }

  visit(last_group, between(first_bit, (to - 1) & 63))
}

// Calls visit with the position of each bit that's set, lowest first.
pub inline fn each_set(mask: u64, visit: fn(Int)) {
  var left = mask
  while left != 0 {
    decreases left

    visit(left.trailing_zeros())
    left &= left - 1
  }
}
