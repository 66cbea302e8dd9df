// A slow, plain version of the table, written from SPEC.md. It calls none of the package's code.

import ./call_sign { CallSign }

pub data Model {
  capacity: Int,
  lengths: List<Int>,
  stations: List<CallSign> = [],  // In the order that they were last heard, oldest first.
  talking: List<CallSign> = [],   // Once for each conversation.
}

pub fn Model.has_room_for(self, call: CallSign) -> Bool {
  @stations.has(call) or Set.of(@talking).size < @capacity
}

pub fn Model.hear(edit self, call: CallSign) -> CallSign? {
  @stations.retain(station => station != call)
  @stations.push(call)
  if @stations.size <= @capacity { return none }
  @stations.remove(try @stations.find_where(station => not @talking.has(station)))
}

pub fn Model.begin_conversation(edit self, call: CallSign) -> CallSign? {
  dropped = @hear(call)
  @talking.push(call)
  dropped
}

// Returns false if there was no such conversation.
pub fn Model.end_conversation(edit self, call: CallSign) -> Bool {
  _ = @talking.remove(@talking.find(call) else return false)
  _ = @hear(call)
  true
}

// The top bits of (packed * multiplier - 1) modulo 2^64, as README.md defines the hash.
pub fn hash_value(call: CallSign, length: Int) -> u64 {
  modulus = i128(1) << 64
  full = (i128(call.packed) * 0x9e37_79b9_7f4a_7c15 - 1) % modulus
  u64(full / (modulus >> length))
}

pub fn Model.matches(self, length: Int, value: u64) -> List<CallSign> {
  @stations.filter(station => hash_value(station, length) == value)
}

pub fn Model.shortest_unique_length(self, call: CallSign) -> Int? {
  @lengths.filter(length => @matches(length, hash_value(call, length)) == [call]).min()
}
