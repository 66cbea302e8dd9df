// The hash of a call sign, and its short forms. A short hash is the top bits of the full one.

import ./call_sign { CallSign }

must not panic

// 2^64 divided by the golden ratio. It's odd, so no two call signs have the same full hash.
const multiplier: u64 = 0x9e37_79b9_7f4a_7c15

// A number of bits.
pub type HashLength = Int where 1 <= it <= 64

// What's sent on the air. The value has no more bits than the length says.
pub data ShortHash { length: HashLength, value: u64 }
  where value <= u64.max_value() >> (64 - length)

// Subtracting 1 gives the highest hash to the number 0, which is no call sign. The table's vacant
// slots hold 0, so they stop a search without a test of their own.
pub fn full_hash(packed: u64) -> u64 { packed *% multiplier -% 1 }

pub fn ShortHash.of(call: CallSign, length: HashLength) -> ShortHash {
  claim result.length == length and result.fits(call)
  claim result.value == on_the_air(call, length)

  ShortHash { length, value: full_hash(call.packed) >> (64 - length) }
}

// Returns none if the length is out of range, or the value has too many bits for it.
pub fn ShortHash.from_bits(length: Int, value: u64) -> ShortHash? {
  claim (result is not none) == (1 <= length <= 64 and value < 1 << length)
  claim if result is some(hash) { hash.length == length and hash.value == value }

  if 1 <= length <= 64 and value <= u64.max_value() >> (64 - length) {
    ShortHash { length, value }
  } else {
    none
  }
}

// Whether this is the call sign's hash.
pub fn ShortHash.fits(self, call: CallSign) -> Bool {
  claim result == (@value == on_the_air(call, @length))

  full_hash(call.packed) >> (64 - @length) == @value
}

// Returns the lowest and the highest full hash that start with these bits.
pub fn ShortHash.bounds(self) -> (u64, u64) {
  claim every call: CallSign {
    @fits(call) == (result.0 <= full_hash(call.packed) <= result.1)
  }

  low = @value <<% (64 - @length)
  (low, low | (u64.max_value() >> (@length - 1) >> 1))
}

// The hash as README.md defines it. It shares nothing with the code, so that it can't change with
// it.
pub spec fn on_the_air(call: CallSign, length: HashLength) -> Int {
  opaque

  ((Int(call.packed) * 0x9e37_79b9_7f4a_7c15 - 1) % (1 << 64)) >> (64 - length)
}

// Whether two full hashes start with the same bits, up to this length.
pub spec fn start_alike(a: u64, b: u64, length: Int) -> Bool {
  opaque

  1 <= length <= 64 and a >> (64 - length) == b >> (64 - length)
}

// Two call signs can always be told apart by a long enough hash.
pub proof fn full_hashes_differ(a: u64, b: u64) {
  claim if a != b { full_hash(a) != full_hash(b) }

  hash_is_reversible(a)
  hash_is_reversible(b)
}

// The constant is the multiplier's inverse, modulo 2^64.
proof fn hash_is_reversible(packed: u64) {
  claim (full_hash(packed) +% 1) *% 0xf1de_83e1_9937_733d == packed
}
