import callsigns { Capacity, HashLength, Recommendation }

pub const usual_lengths: List<HashLength> = [10, 12, 22]

// The tests mostly use these call signs, with these hashes at 10 and 12 bits:
// K1ABC is 136 and 544, G4AHA is 136 and 547, and W9XYZ is 938 and 3753.
pub fn call(text: Str) -> CallSign { CallSign.parse(text) }

pub fn as_hash(value: u64, length: HashLength) -> Recommendation {
  :hash(ShortHash { length, value })
}

pub fn table_with_limits(capacity: Capacity = 3) -> Table {
  Table(capacity, usual_lengths, lifetime: 1800, repeat_interval: 600)
}

// Finds call signs whose hashes start with the given bits, so that a test can make them collide.
pub fn calls_starting_with(length: Int, value: u64, count: Int) -> List<CallSign> {
  var calls = List<CallSign>(), hash = value << (64 - length)
  while calls.size < count {
    if call_with_full_hash(hash) is some(call) { calls.push(call) }
    hash += 1 << max(54 - length, 0)
  }

  calls
}

// One of 26^3 call signs that differ only in the three letters between the prefix and the suffix.
pub fn look_alike(prefix: Str, n: Int, suffix: Str) -> CallSign {
  letters = "ABCDEFGHIJKLMNOPQRSTUVWXYZ"
  middle = [letters[n / 676], letters[n / 26 % 26], letters[n % 26]]
  CallSign.parse(concat([prefix, middle, suffix]))
}

pub type Pick = Int where 0 <= it < 24

// A few call signs for generated steps to pick from. They crowd both ends of the array, and pairs
// of them share anything from no bits to nearly all.
pub fn crowded_calls() -> List<CallSign> {
  var calls = ["K1ABC", "W9XYZ", "G4ABC", "JA1XYZ", "VK2/DL1AB", "ZS6A"].map(t => CallSign.parse(t))
  calls.append(calls_starting_with(54, 0, 3))
  calls.append(calls_starting_with(54, (1 << 54) - 1, 3))
  calls.append(calls_starting_with(1, 1, 4))
  calls.append(calls_starting_with(4, 7, 4))
  calls.append(calls_starting_with(12, 2047, 4))
  calls
}
