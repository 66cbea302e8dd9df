import ./tests/helpers { look_alike }

// These were worked out apart from this package. If they change, old and new stations can no longer
// read each other's hashes.
test "the hash on the air stays the same" {
  (text, values) = each(
    ("K1ABC", [u64(136), 544, 557_058, 0x2200_097c_a6f3_fa36]),
    ("PJ4/K1ABC", [u64(218), 874, 895_456, 0x36a7_80cf_7a6f_ba5a]),
    ("W9XYZ", [u64(938), 3753, 3_843_887, 0xea9c_bc31_b8f4_cb17]),
  )

  call = CallSign.parse(text)
  for at, length in [10, 12, 22, 64] { expect ShortHash.of(call, length).value == values[at] }
}

test "bits from the air have to fit their length" {
  expect ShortHash.from_bits(10, 1023) == ShortHash { length: 10, value: 1023 }
  expect ShortHash.from_bits(64, u64.max_value()) is not none
  expect ShortHash.from_bits(10, 1024) is none
  expect ShortHash.from_bits(each(-1, 0, 65), 0) is none
}

test "every length takes its lowest and highest values as they are, and nothing higher" {
  length = each(1..=64)
  highest = u64((i128(1) << length) - 1)
  for value in [0, 1, highest / 2 + 1, highest] {
    expect ShortHash.from_bits(length, value) == ShortHash { length, value }
  }

  if length < 64 { expect ShortHash.from_bits(length, highest + 1) is none }
}

test "a short hash stands for a range of full ones" {
  expect ShortHash { length: 1, value: 1 }.bounds() == (1 << 63, u64.max_value())
  expect ShortHash { length: 60, value: 2 }.bounds() == (32, 47)
  expect ShortHash { length: 64, value: 5 }.bounds() == (5, 5)
}

test "call signs that look alike are spread evenly" {
  prefix = each("K1", "DL4", "PJ4/W9")
  suffix = each("", "/P")
  var counts = [0; 1024]
  for n in 0..26 * 26 * 26 {
    call = look_alike(prefix, n, suffix)
    counts[Int(ShortHash.of(call, 10).value)] += 1
  }

  // The mean is 17. A random hash would seldom give any value more than 36.
  expect counts.all(count => 1 <= count <= 36)
}
