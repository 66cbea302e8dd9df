// Lemmas about the array. Nothing here is compiled.

part of slots

proof fn homes_are_in_order(calls: [u64], shift: HomeShift, hash: u64) {
  claim every packed in calls {
    (if full_hash(packed) <= hash { home(full_hash(packed), shift) <= home(hash, shift) })
      and (if full_hash(packed) >= hash { home(full_hash(packed), shift) >= home(hash, shift) })
  }
}

// A call sign goes in at `start`, and those from there move along to fill the vacant slot at `end`.
proof fn insertion_is_sound(
  before: [u64],
  after: [u64],
  shift: HomeShift,
  packed: u64,
  start: Int,
  end: Int,
) {
  require is_in_order(before), is_reachable(before, shift), packed != vacant, not before.has(packed)
  require home(full_hash(packed), shift) <= start <= end < before.size, after.size == before.size
  require every i in home(full_hash(packed), shift)..end { before[i] != vacant }
  require before[end] == vacant
  require every i, other in before {
    if other != vacant { (i < start) == (full_hash(other) < full_hash(packed)) }
  }

  require every i in 0..before.size {
    after[i]
      == if i < start or i > end { before[i] } else if i == start { packed } else { before[i - 1] }
  }

  claim is_in_order(after), is_reachable(after, shift)
  claim every other: u64 {
    if other != vacant { after.has(other) == (other == packed or before.has(other)) }
  }

  prove every other in before { full_hash(other) != full_hash(packed) } by {
    full_hashes_differ(other, packed)
  }

  prove after[start] == packed
  prove every i in 0..before.size {
    if i != end {
      before[i] == after[if start <= i < end { i + 1 } else { i }]
    }
  }
}

// The call sign at `start` is removed, and those after it move back, leaving `end` vacant.
proof fn removal_is_sound(before: [u64], after: [u64], shift: HomeShift, start: Int, end: Int) {
  require is_in_order(before), is_reachable(before, shift)
  require 0 <= start <= end,
    end + 1 < before.size,
    after.size == before.size,
    before[start] != vacant
  require every i in start + 1..end + 1 {
    before[i] != vacant and home(full_hash(before[i]), shift) < i
  }

  require before[end + 1] == vacant or home(full_hash(before[end + 1]), shift) > end
  require every i in 0..before.size {
    after[i]
      == if i < start or i > end { before[i] } else if i == end { vacant } else { before[i + 1] }
  }

  claim is_in_order(after), is_reachable(after, shift)
  claim every other: u64 {
    if other != vacant {
      after.has(other) == (other != before[start] and before.has(other))
    }
  }

  homes_are_in_order(before, shift, full_hash(before[end + 1]))
  prove every i in 0..before.size {
    if i != start {
      before[i] == after[if start < i <= end { i - 1 } else { i }]
    }
  }
}
