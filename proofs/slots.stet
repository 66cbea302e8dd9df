// Lemmas about the array. Nothing here is compiled.

part of slots

proof fn homes_are_in_order(calls: [u64], shift: HomeShift, hash: u64) {
  claim every packed in calls {
    (if full_hash(packed) <= hash { home(full_hash(packed), shift) <= home(hash, shift) })
      and (if full_hash(packed) >= hash { home(full_hash(packed), shift) >= home(hash, shift) })
  }
}

// The call signs in an array, without its vacant slots.
spec fn calls_in(calls: [u64]) -> [CallSign] {
  claim result.size == calls.count(packed => 1 <= packed <= max_packed)
  claim every call: CallSign { result.has(call) == calls.has(call.packed) }

  packed = calls.last() else return []
  before = calls_in(calls[..calls.size - 1])
  if 1 <= packed <= max_packed { before + [CallSign { packed }] } else { before }
}

proof fn order_leaves_no_twins(calls: [u64]) {
  require is_in_order(calls)

  claim calls_in(calls).all_distinct(call => call)

  if calls.size > 0 { order_leaves_no_twins(calls[..calls.size - 1]) }
}

// Until the array is full, its last two slots are vacant. A call sign in either would have an
// unbroken run of others between it and its home, and there aren't enough for that.
proof fn tail_has_room(calls: [u64], shift: HomeShift) {
  require is_reachable(calls, shift), occupied(calls) < calls.size - homes(shift)

  claim calls[calls.size - 2] == vacant

  if calls[calls.size - 2] != vacant { run_is_counted(calls, homes(shift) - 1, calls.size - 1) }
}

proof fn run_is_counted(calls: [u64], from: Int, to: Int) {
  require 0 <= from <= to <= calls.size, every i in from..to { calls[i] != vacant }

  claim occupied(calls) >= to - from
}

// An item has gone in at `start`, and the slots up to `end` hold what was one slot earlier.
spec fn is_moved_along<T: Exact + Equal>(
  before: [T],
  after: [T],
  start: Int,
  end: Int,
  item: T,
) -> Bool {
  after.size == before.size and start >= 0 and every i in 0..before.size {
    after[i]
      == if i < start or i >= end { before[i] } else if i == start { item } else { before[i - 1] }
  }
}

// The slots from `start` up to `end` hold what was one slot later.
spec fn is_moved_back<T: Exact + Equal>(before: [T], after: [T], start: Int, end: Int) -> Bool {
  after.size == before.size and end < before.size and every i in 0..before.size {
    after[i] == if i < start or i >= end { before[i] } else { before[i + 1] }
  }
}

// A call sign goes in at `start`, and those from there move along to fill the vacant slot at `end`.
proof fn insertion_is_sound(
  before: [u64],
  after: [u64],
  shift: HomeShift,
  packed: u64,
  start: Int,
  end: Int,
) {
  require is_in_order(before), is_reachable(before, shift), packed != vacant, not before.has(packed)
  require home(full_hash(packed), shift) <= start <= end < before.size, after.size == before.size
  require every i in home(full_hash(packed), shift)..end { before[i] != vacant }
  require before[end] == vacant
  require every i, other in before {
    if other != vacant { (i < start) == (full_hash(other) < full_hash(packed)) }
  }

  require is_moved_along(before, after, start, end + 1, packed)

  claim is_in_order(after), is_reachable(after, shift)
  claim every other: u64 {
    if other != vacant { after.has(other) == (other == packed or before.has(other)) }
  }

  prove every other in before { full_hash(other) != full_hash(packed) } by {
    full_hashes_differ(other, packed)
  }

  prove after[start] == packed
}

// The call sign at `start` is removed, and those after it move back, leaving `end` vacant.
proof fn removal_is_sound(before: [u64], after: [u64], shift: HomeShift, start: Int, end: Int) {
  require is_in_order(before), is_reachable(before, shift)
  require 0 <= start <= end,
    end + 1 < before.size,
    after.size == before.size,
    before[start] != vacant
  require every i in start + 1..end + 1 {
    before[i] != vacant and home(full_hash(before[i]), shift) < i
  }

  require before[end + 1] == vacant or home(full_hash(before[end + 1]), shift) > end
  require every i in 0..before.size {
    after[i]
      == if i < start or i > end { before[i] } else if i == end { vacant } else { before[i + 1] }
  }

  claim is_in_order(after), is_reachable(after, shift)
  claim every other: u64 {
    if other != vacant {
      after.has(other) == (other != before[start] and before.has(other))
    }
  }

  homes_are_in_order(before, shift, full_hash(before[end + 1]))
  prove every i in 0..before.size {
    if i != start {
      before[i] == after[if start < i <= end { i - 1 } else { i }]
    }
  }
}

proof fn each_call_has_one_id(calls: [u64], ids: [StationId]) {
  require is_in_order(calls), ids.size == calls.size

  claim every i, packed in calls {
    if packed != vacant { id_beside(calls, ids, packed) == ids[i] }
  }
}

proof fn ids_move_along(
  calls: [u64],
  ids: [StationId],
  new_calls: [u64],
  new_ids: [StationId],
  call: CallSign,
  id: StationId,
  start: Int,
  end: Int,
) {
  require is_in_order(calls), is_in_order(new_calls), ids.size == calls.size
  require 0 <= start <= end < calls.size, calls[end] == vacant
  require is_moved_along(calls, new_calls, start, end + 1, call.packed),
    is_moved_along(ids, new_ids, start, end + 1, id)

  claim id_beside(new_calls, new_ids, call.packed) == id
  claim every packed in calls {
    if packed != vacant {
      id_beside(new_calls, new_ids, packed) == id_beside(calls, ids, packed)
    }
  }

  each_call_has_one_id(new_calls, new_ids)
  prove new_calls[start] == call.packed and new_ids[start] == id
}

proof fn ids_move_back(
  calls: [u64],
  ids: [StationId],
  new_calls: [u64],
  new_ids: [StationId],
  start: Int,
  end: Int,
) {
  require is_in_order(calls),
    is_in_order(new_calls),
    ids.size == calls.size,
    new_calls.size == calls.size
  require 0 <= start <= end < calls.size,
    new_calls[end] == vacant,
    is_moved_back(ids, new_ids, start, end)
  require every i in 0..calls.size {
    i == end or new_calls[i] == calls[if start <= i < end { i + 1 } else { i }]
  }

  claim every packed in new_calls {
    if packed != vacant {
      id_beside(new_calls, new_ids, packed) == id_beside(calls, ids, packed)
    }
  }
}

// A hash that lies between two others starts with any bits that those two share.
proof fn between_starts_alike(a: u64, middle: u64, b: u64, length: HashLength) {
  claim if start_alike(a, b, length) and (a <= middle <= b or b <= middle <= a) {
    start_alike(a, middle, length)
  }
}

proof fn zeros_count_shared_bits(a: u64, b: u64, length: HashLength) {
  claim start_alike(a, b, length) == (length <= (a ^ b).leading_zeros()) by bits
}

proof fn shorter_starts_alike(a: u64, b: u64, shorter: HashLength, length: HashLength) {
  claim if shorter <= length and start_alike(a, b, length) { start_alike(a, b, shorter) }

  zeros_count_shared_bits(a, b, shorter)
}

proof fn fitting_is_in_bounds(hash: ShortHash, full: u64) {
  claim if full >> (64 - hash.length) == hash.value { hash.bounds().0 <= full <= hash.bounds().1 }
}

proof fn alike_is_in_bounds(call: CallSign, other: u64, shortest: HashLength, length: HashLength) {
  low = ShortHash.of(call, shortest).bounds().0
  high = ShortHash.of(call, shortest).bounds().1

  claim if length >= shortest and start_alike(full_hash(call.packed), other, length) {
    low <= other <= high
  }

  shorter_starts_alike(full_hash(call.packed), other, shortest, length)
  fitting_is_in_bounds(ShortHash.of(call, shortest), other)
}

// The slots at `before` and `after` show whether the call sign at `at` has a rival anywhere.
proof fn neighbors_decide(
  slots: Slots,
  call: CallSign,
  shortest: HashLength,
  at: Int,
  before: Int,
  after: Int,
  bits: Int,
) {
  calls = slots.calls
  hash = full_hash(call.packed)
  low = ShortHash.of(call, shortest).bounds().0
  high = ShortHash.of(call, shortest).bounds().1

  require -1 <= before < at < after < calls.size, calls[at] == call.packed
  require every i in before + 1..after { i == at or calls[i] == vacant }
  require before <= home(low, slots.home_shift) or calls[before] != vacant
  require after >= home(high, slots.home_shift) or calls[after] != vacant
  require every length in 1..=64 {
    (length <= bits)
      == (is_rival(calls, before, hash, length) or is_rival(calls, after, hash, length))
  }

  claim every length in shortest..=64 { slots.is_ambiguous(call, length) == (length <= bits) }

  homes_are_in_order(calls, slots.home_shift, low)
  homes_are_in_order(calls, slots.home_shift, high)
  prove every length in shortest..=64 {
    every i in 0..calls.size {
      if i != at and is_rival(calls, i, hash, length) { length <= bits }
    }
  } by {
    alike_is_in_bounds(call, full_hash(calls[i]), shortest, length)
    between_starts_alike(
      hash,
      full_hash(calls[if i < at { before } else { after }]),
      full_hash(calls[i]),
      length,
    )
  }
}

spec fn is_rival(calls: [u64], at: Int, hash: u64, length: Int) -> Bool {
  0 <= at < calls.size and calls[at] != vacant and start_alike(hash, full_hash(calls[at]), length)
}
