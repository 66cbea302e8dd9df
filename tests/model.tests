// A slow, plain version of the table, written from the requirements. It calls none of the package's
// code.

import callsigns { CallSign }

pub data Model {
  capacity: Int,
  lengths: List<Int>,
  lifetime: Int? = none,
  repeat_interval: Int? = none,
  stations: List<CallSign> = [],  // In the order that they were last heard, oldest first.
  talking: List<CallSign> = [],   // Once for each conversation.
  now: Int = 0,
  heard_at: Map<CallSign, Int> = Map(),
  heard_in_full: Map<CallSign, Int> = Map(),
}

// Returns how many stations were forgotten, or none if the time is refused.
pub fn Model.set_time(edit self, now: Int) -> Int? {
  if now < @now { return none }
  @now = now
  lifetime = @lifetime else return 0
  quiet = @stations.filter(call => not @talking.has(call) and @heard_at[call] <= now - lifetime)
  for call in quiet { @forget(call) }
  quiet.size
}

// Returns how many stations were forgotten.
pub fn Model.change_band(edit self) -> Int {
  left_behind = @stations.filter(call => not @talking.has(call))
  for call in left_behind { @forget(call) }
  @heard_in_full = Map()
  left_behind.size
}

fn Model.forget(edit self, call: CallSign) {
  @stations.retain(station => station != call)
  _ = (@heard_at.swap_remove(call), @heard_in_full.swap_remove(call))
}

pub fn Model.has_room_for(self, call: CallSign) -> Bool {
  @stations.has(call) or Set.of(@talking).size < @capacity
}

pub fn Model.hear(edit self, call: CallSign) -> CallSign? {
  @heard_in_full[call] = @now
  @count_as_heard(call)
}

fn Model.count_as_heard(edit self, call: CallSign) -> CallSign? {
  @stations.retain(station => station != call)
  @stations.push(call)
  @heard_at[call] = @now
  if @stations.size <= @capacity { return none }
  dropped = try @stations.first_where(station => not @talking.has(station))
  @forget(dropped)
  dropped
}

pub fn Model.begin_conversation(edit self, call: CallSign) -> CallSign? {
  dropped = @count_as_heard(call)
  @talking.push(call)
  dropped
}

// Returns false if there was no such conversation.
pub fn Model.end_conversation(edit self, call: CallSign) -> Bool {
  _ = @talking.remove(@talking.find(call) else return false)
  _ = @count_as_heard(call)
  true
}

pub fn Model.is_due(self, call: CallSign) -> Bool {
  if not @heard_in_full.has(call) { return true }
  interval = @repeat_interval else return false
  @heard_in_full[call] <= @now - interval
}

// The top bits of (packed * multiplier - 1) modulo 2^64, as README.md defines the hash.
pub fn hash_value(call: CallSign, length: Int) -> u64 {
  modulus = i128(1) << 64
  full = (i128(call.packed) * 0x9e37_79b9_7f4a_7c15 - 1) % modulus
  u64(full / (modulus >> length))
}

pub fn Model.matches(self, length: Int, value: u64) -> List<CallSign> {
  @stations.filter(station => hash_value(station, length) == value)
}

pub fn Model.shortest_unique_length(self, call: CallSign) -> Int? {
  @lengths.filter(length => @matches(length, hash_value(call, length)) == [call]).min()
}
