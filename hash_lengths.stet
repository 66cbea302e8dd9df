// The hash lengths that a mode can send.

import ./short_hash { HashLength }

// Bit n of the mask is set if a length of n + 1 is allowed.
pub type HashLengths { mask: u64 } where mask != 0

pub fn HashLengths.of(lengths: [HashLength]) -> HashLengths {
  require not lengths.is_empty()

  claim every length in 1..=64 { result.has(length) == lengths.has(length) }

  var mask: u64 = 0
  for length in lengths { mask |= 1 << (length - 1) }

  HashLengths { mask }
}

pub spec fn HashLengths.has(self, length: Int) -> Bool {
  1 <= length <= 64 and has_bit(@mask, length - 1)
}

spec fn has_bit(mask: u64, bit: Int) -> Bool { 0 <= bit < 64 and (mask >> bit) & 1 == 1 }

pub fn HashLengths.shortest(self) -> HashLength {
  claim every length in 1..=64 {
    if @has(length) { result <= length }
  }

  claim @has(result)

  @mask.trailing_zeros() + 1
}

// Returns the shortest allowed length that's more than this many bits.
pub fn HashLengths.shortest_over(self, bits: Int) -> HashLength? {
  require 0 <= bits < 64

  claim if result is some(found) { @has(found) and found > bits }
  claim every length in 1..=64 {
    if @has(length) and length > bits { result is some(found) and found <= length }
  }

  longer = @mask >> bits
  if longer == 0 { none } else { bits + longer.trailing_zeros() + 1 }
}
