// The one array that answers lookups at every hash length.
//
// The top bits of a call sign's hash choose its home slot. If that's taken, it goes a little later,
// and the whole array is kept in order of hash. So the call signs that share a short hash are side
// by side, starting at that hash's first home.
//
// The array doesn't wrap around. It has a tail after the last home instead, which is long enough
// for every station to have that home and still leave the last slot vacant. That slot ends any
// scan.

import ./call_sign { CallSign }
import ./short_hash { HashLength, ShortHash, full_hash }

// Each station has a number of 32 bits, and one number is kept for bookkeeping.
pub type Capacity = Int where 1 <= it < 1 << 32

// A number that the owner keeps with a call sign.
pub type StationId = u32

const vacant: u64 = 0

// The ids are apart from the call signs, so that a lookup doesn't have to load them.
pub type Slots { calls: List<u64>, ids: List<StationId>, home_shift: HomeShift }
  where ids.size == calls.size

type HomeShift = Int where 31 <= it <= 63

// The owner must never put in more call signs than the capacity.
pub fn Slots.new(capacity: Capacity) -> Slots {
  // With at least two homes for each station, few are more than a slot from home.
  home_bits = u64(2 * capacity - 1).bit_width()
  size = (1 << home_bits) + capacity
  Slots {
    calls: List.filled(size, vacant),
    ids: List.filled(size, StationId(0)),
    home_shift: 64 - home_bits,
  }
}

fn Slots.home(self, hash: u64) -> Int { Int(hash >> @home_shift) }

// Returns the slot where the call sign with this hash is, or where it belongs.
fn Slots.position(self, hash: u64) -> Int {
  var at = @home(hash)

  // Most searches end within one step, so that step is taken without a branch to mispredict.
  at += Int(full_hash(@calls[at]) < hash)
  while full_hash(@calls[at]) < hash { at += 1 }
  at
}

pub fn Slots.id_of(self, call: CallSign) -> StationId? {
  at = @position(full_hash(call.packed))
  if @calls[at] == call.packed { @ids[at] } else { none }
}

// Adds a call sign that isn't here yet, and moves those after it along, up to the next vacant slot.
pub fn Slots.insert(edit self, call: CallSign, id: StationId) {
  var at = @position(full_hash(call.packed)), moving_call = call.packed, moving_id = id
  while moving_call != vacant {
    moving_call = replace(edit @calls[at], moving_call)
    moving_id = replace(edit @ids[at], moving_id)
    at += 1
  }
}

// Removes a call sign that's here, and closes the gap with those after it that are away from home.
pub fn Slots.remove(edit self, call: CallSign) {
  var at = @position(full_hash(call.packed))
  if @calls[at] != call.packed { panic("the call sign to remove is in the array") }

  while @calls[at + 1] != vacant and @home(full_hash(@calls[at + 1])) <= at {
    @calls[at] = @calls[at + 1]
    @ids[at] = @ids[at + 1]
    at += 1
  }

  @calls[at] = vacant
}

// Returns the most leading bits that a call sign's hash shares with another one's, or none if the
// call sign isn't here. Any number below `shortest` may be given as 0, which keeps the scan short.
pub fn Slots.most_shared_bits(self, call: CallSign, shortest: HashLength) -> Int? {
  hash = full_hash(call.packed)
  at = @position(hash)
  if @calls[at] != call.packed { return none }

  // The array is in order, so no hash is more alike than the nearest one on either side.
  (low, high) = ShortHash.of(call, shortest).bounds()
  var before = at - 1, after = at + 1
  while before > @home(low) and @calls[before] == vacant { before -= 1 }
  while after < @home(high) and @calls[after] == vacant { after += 1 }

  shared_before = if before < 0 { 0 } else { shared_bits(hash, @calls[before]) }
  max(shared_before, shared_bits(hash, @calls[after]))
}

fn shared_bits(hash: u64, neighbor: u64) -> Int {
  if neighbor == vacant { 0 } else { (hash ^ full_hash(neighbor)).leading_zeros() }
}

// The call signs that fit a short hash, in order of their full hashes. They're read from the array
// one at a time, so there can be any number of them.
pub type Candidates { calls: [u64], at: Int, last_home: Int, high: u64 }

pub fn Slots.candidates(self, hash: ShortHash) -> Candidates {
  (low, high) = hash.bounds()
  Candidates { calls: @calls, at: @position(low), last_home: @home(high), high }
}

pub Candidates is Iterator {
  fn next(edit self) -> CallSign? {
    claim never allocates

    // A hash with few bits has several homes, and any of them may be vacant.
    while @at < @last_home and @calls[@at] == vacant { @at += 1 }

    packed = @calls[@at]
    if packed == vacant or full_hash(packed) > @high { return none }
    @at += 1
    CallSign { packed }
  }
}
