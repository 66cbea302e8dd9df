// A slow, plain version of the table, written from SPEC.md. It calls none of the package's code.

import ./call_sign { CallSign }

// The stations are in the order that they were last heard, with the oldest first.
pub data Model { capacity: Int, stations: List<CallSign> = [] }

pub fn Model.hear(edit self, call: CallSign) -> CallSign? {
  @stations.retain(station => station != call)
  @stations.push(call)
  if @stations.size > @capacity { @stations.remove(0) } else { none }
}
