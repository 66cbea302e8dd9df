// The one array that answers lookups at every hash length.
//
// The top bits of a call sign's hash choose its home slot. If that's taken, it goes a little later,
// and the whole array is kept in order of hash. So the call signs that share a short hash are side
// by side, starting at that hash's first home.
//
// The array doesn't wrap around. It has a tail after the last home instead, which is long enough
// for every station to have that home and still leave the last slot vacant. That slot ends any
// scan.

part proofs/slots

must not panic

import ./call_sign { CallSign, max_packed }
import ./resident
import ./short_hash { HashLength, ShortHash, full_hash, full_hashes_differ, start_alike }

// Each station has a number of 32 bits, and one number is kept for bookkeeping.
pub type Capacity = Int where 1 <= it < 1 << 32

// A number that the owner keeps with a call sign.
pub type StationId = u32

const vacant: u64 = 0

// The ids are apart from the call signs, so that a lookup doesn't have to load them.
pub type Slots { calls: List<u64>, ids: List<StationId>, home_shift: HomeShift }
  where ids.size == calls.size
  claim every packed in @calls { packed <= max_packed }
  claim is_in_order(@calls)
  claim is_reachable(@calls, @home_shift)
  claim @capacity() >= 1 and @size() <= @capacity()
  claim @calls[@calls.size - 1] == vacant

  // Fewer homes would make the scans long, and more would waste memory.
  claim 2 * @capacity() <= homes(@home_shift) < 4 * @capacity()

type HomeShift = Int where 31 <= it <= 63

spec fn is_in_order(calls: [u64]) -> Bool {
  every j in 0..calls.size {
    every i in 0..j {
      if calls[i] != vacant and calls[j] != vacant { full_hash(calls[i]) < full_hash(calls[j]) }
    }
  }
}

// Each call sign is at its home or after it, with no vacant slot in between.
spec fn is_reachable(calls: [u64], shift: HomeShift) -> Bool {
  every j in 0..calls.size {
    if calls[j] != vacant {
      home(full_hash(calls[j]), shift) <= j and every i in 0..j {
        if home(full_hash(calls[j]), shift) <= i { calls[i] != vacant }
      }
    }
  }
}

// The tail has one slot for each call sign that the array can hold.
pub spec fn Slots.capacity(self) -> Int { @calls.size - homes(@home_shift) }

spec fn homes(shift: HomeShift) -> Int { 1 << (64 - shift) }

// The number of call signs in the array.
pub spec fn Slots.size(self) -> Int { occupied(@calls) }

spec fn occupied(calls: [u64]) -> Int { calls.count(packed => packed != vacant) }

pub spec fn Slots.stations(self) -> [CallSign] {
  claim result.size == @size() and result.all_distinct(call => call)
  claim every call: CallSign { result.has(call) == @has(call) }

  proof order_leaves_no_twins(@calls)

  calls_in(@calls)
}

// Whether a call sign is anywhere in the array, whether or not a search would find it.
pub spec fn Slots.has(self, call: CallSign) -> Bool { @calls.has(call.packed) }

// The id that's kept with a call sign, wherever that is.
pub spec fn Slots.stored_id(self, call: CallSign) -> StationId? {
  claim (result is not none) == @has(call)

  id_beside(@calls, @ids, call.packed)
}

spec fn id_beside(calls: [u64], ids: [StationId], packed: u64) -> StationId? {
  if calls.find(packed) is some(at) and at < ids.size { ids[at] } else { none }
}

pub fn Slots.new(capacity: Capacity) -> Slots {
  claim every call: CallSign { not result.has(call) }
  claim result.size() == 0 and result.capacity() == capacity

  // With at least two homes for each station, few are more than a slot from home.
  home_bits = u64(2 * capacity - 1).bit_width()
  size = (1 << home_bits) + capacity
  Slots {
    calls: resident.filled(size, vacant),
    ids: resident.filled(size, StationId(0)),
    home_shift: 64 - home_bits,
  }
}

fn home(hash: u64, shift: HomeShift) -> Int {
  claim 0 <= result < homes(shift)

  Int(hash >> shift)
}

// Returns the slot where the call sign with this hash is, or where it belongs.
fn Slots.position(self, hash: u64) -> Int {
  claim home(hash, @home_shift) <= result < @calls.size
  claim every i in home(hash, @home_shift)..result { @calls[i] != vacant }
  claim every i, packed in @calls {
    if packed != vacant { (i < result) == (full_hash(packed) < hash) }
  }

  proof homes_are_in_order(@calls, @home_shift, hash)
  var at = home(hash, @home_shift)

  // Most searches end within one step, so that step is taken without a branch to mispredict.
  at += Int(full_hash(@calls[at]) < hash)
  while full_hash(@calls[at]) < hash {
    invariant home(hash, @home_shift) <= at < @calls.size

    at += 1
  }

  at
}

pub fn Slots.id_of(self, call: CallSign) -> StationId? {
  claim result == @stored_id(call)

  // The id is at or near home too, so it can be loaded while the search waits for the call signs.
  hash = full_hash(call.packed)
  @ids.prefetch(home(hash, @home_shift))
  at = @position(hash)
  if @calls[at] == call.packed { @ids[at] } else { none }
}

// Adds a call sign that isn't here yet, and moves those after it along, up to the next vacant slot.
pub fn Slots.insert(edit self, call: CallSign, id: StationId) {
  proved require not @has(call) and @size() < @capacity()

  claim @size() == (old self).size() + 1 and @capacity() == (old self).capacity()
  claim every other: CallSign {
    @stored_id(other) == if other == call { some(id) } else { (old self).stored_id(other) }
  }

  var at = @position(full_hash(call.packed)), moving_call = call.packed, moving_id = id
  spec start = at
  spec calls = @calls
  spec ids = @ids
  proof tail_has_room(calls, @home_shift)
  while moving_call != vacant {
    invariant at < calls.size and (moving_call == vacant or at < calls.size - 1)
    invariant moving_call == if at == start { call.packed } else { calls[at - 1] }
    invariant moving_id == if at == start { id } else { ids[at - 1] }
    invariant is_moved_along(calls, @calls, start, at, call.packed)
    invariant is_moved_along(ids, @ids, start, at, id)
    invariant occupied(@calls) + Int(moving_call != vacant) == occupied(calls) + 1

    moving_call = replace(edit @calls[at], moving_call)
    moving_id = replace(edit @ids[at], moving_id)
    at += 1
  }

  proof insertion_is_sound(calls, @calls, @home_shift, call.packed, start, at - 1)
  proof ids_move_along(calls, ids, @calls, @ids, call, id, start, at - 1)
}

// Removes a call sign that's here, and closes the gap with those after it that are away from home.
pub fn Slots.remove(edit self, call: CallSign) {
  proved require @has(call)

  claim @size() == (old self).size() - 1 and @capacity() == (old self).capacity()
  claim every other: CallSign {
    @stored_id(other) == if other == call { none } else { (old self).stored_id(other) }
  }

  var at = @position(full_hash(call.packed))
  spec start = at
  spec calls = @calls
  spec ids = @ids
  while @calls[at + 1] != vacant and home(full_hash(@calls[at + 1]), @home_shift) <= at {
    // The gap has moved from start to here, and each id has stayed beside its call sign.
    invariant is_moved_back(calls, @calls, start, at) and is_moved_back(ids, @ids, start, at)

    @calls[at] = @calls[at + 1]
    @ids[at] = @ids[at + 1]
    at += 1
  }

  @calls[at] = vacant
  proof removal_is_sound(calls, @calls, @home_shift, start, at)
  proof ids_move_back(calls, ids, @calls, @ids, start, at)
}

// Whether another call sign in the array has the same hash as this one, at this length.
pub spec fn Slots.is_ambiguous(self, call: CallSign, length: Int) -> Bool {
  any packed in @calls {
    packed != vacant
      and packed != call.packed
      and start_alike(full_hash(call.packed), full_hash(packed), length)
  }
}

// That's the same as another call sign's fitting this one's short hash.
pub proof fn ambiguity_is_a_rival(slots: Slots, call: CallSign, length: HashLength) {
  claim slots.is_ambiguous(call, length) == any other: CallSign {
    other != call and slots.has(other) and ShortHash.of(call, length).fits(other)
  }

  prove every packed in slots.calls {
    if packed != vacant {
      slots.has(CallSign { packed })
        and ShortHash.of(call, length).fits(CallSign { packed })
          == start_alike(full_hash(call.packed), full_hash(packed), length)
    }
  }
}

// Returns the most leading bits that a call sign's hash shares with another one's. Any number below
// `shortest` may be given as 0, which keeps the scan short.
pub fn Slots.most_shared_bits(self, call: CallSign, shortest: HashLength) -> Int {
  proved require @has(call)

  claim 0 <= result < 64
  claim every length in shortest..=64 { @is_ambiguous(call, length) == (length <= result) }

  hash = full_hash(call.packed)
  at = @position(hash)

  // The array is in order, so no hash is more alike than the nearest one on either side.
  (low, high) = ShortHash.of(call, shortest).bounds()
  var before = at - 1, after = at + 1
  while before > home(low, @home_shift) and @calls[before] == vacant { before -= 1 }
  while after < home(high, @home_shift) and @calls[after] == vacant { after += 1 }

  shared_before = if before < 0 { 0 } else { shared_bits(hash, @calls[before]) }
  shared_after = shared_bits(hash, @calls[after])
  proof neighbors_decide(self, call, shortest, at, before, after, max(shared_before, shared_after))
  max(shared_before, shared_after)
}

fn shared_bits(hash: u64, neighbor: u64) -> Int {
  claim 0 <= result <= 64
  claim every length in 1..=64 {
    (length <= result) == (neighbor != vacant and start_alike(hash, full_hash(neighbor), length))
  }

  prove every length in 1..=64 {
    start_alike(hash, full_hash(neighbor), length)
      == (length <= (hash ^ full_hash(neighbor)).leading_zeros())
  } by {
    zeros_count_shared_bits(hash, full_hash(neighbor), length)
  }

  if neighbor == vacant { 0 } else { (hash ^ full_hash(neighbor)).leading_zeros() }
}

// The call signs that fit a short hash, in order of their full hashes. They're read from the array
// one at a time, so there can be any number of them.
pub type Candidates { calls: [u64], at: Int, last_home: Int, high: u64 }
  claim 0 <= @at < @calls.size and @last_home < @calls.size and @calls[@calls.size - 1] == vacant
  claim every packed in @calls { packed <= max_packed }
  claim is_in_order(@calls)

  // After the last home, a vacant slot has no candidate beyond it.
  claim every j, packed in @calls {
    if packed != vacant and full_hash(packed) <= @high {
      every i in 0..j {
        if i >= @last_home { @calls[i] != vacant }
      }
    }
  }

// Whether a call sign is among the candidates that are still to come.
pub spec fn Candidates.will_give(self, call: CallSign) -> Bool {
  full_hash(call.packed) <= @high and any i, packed in @calls { i >= @at and packed == call.packed }
}

pub fn Slots.candidates(self, hash: ShortHash) -> Candidates {
  claim every call: CallSign { result.will_give(call) == (@has(call) and hash.fits(call)) }

  (low, high) = hash.bounds()
  Candidates { calls: @calls, at: @position(low), last_home: home(high, @home_shift), high }
}

pub Candidates is Iterator {
  fn next(edit self) -> CallSign? {
    // Each candidate is given once.
    claim if result is some(given) { (old self).will_give(given) }
    claim every call: CallSign {
      @will_give(call) == ((old self).will_give(call) and result != call)
    }

    claim if result is none {
      every call: CallSign { not (old self).will_give(call) }
    }

    // They come in order of hash.
    claim if result is some(given) {
      every call: CallSign {
        if @will_give(call) { full_hash(given.packed) < full_hash(call.packed) }
      }
    }

    claim never allocates
    claim terminates

    // A hash with few bits has several homes, and any of them may be vacant.
    while @at < @last_home and @calls[@at] == vacant { @at += 1 }

    packed = @calls[@at]
    if packed == vacant or full_hash(packed) > @high { return none }
    @at += 1
    CallSign { packed }
  }
}
