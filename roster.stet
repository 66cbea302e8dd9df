// Decides which station is dropped to make room.
//
// Each station has an entry that never moves. The entries are linked in a ring, in the order that
// they were last heard, so that hearing a station and finding the oldest both take constant time.
// A station in a conversation is taken out of the ring, so the search for room never meets it.

import ./call_sign { CallSign }
import ./slots { Capacity, StationId }

type Entry { packed: u64, conversations: Size, older: StationId, newer: StationId }

// This entry is no station. It closes the ring, coming after the newest and before the oldest.
const anchor: StationId = 0

// The entries from 1 to size are in use.
pub type Roster { entries: List<Entry>, pub readonly size: Size } where size < entries.size

pub fn Roster.new(capacity: Capacity) -> Roster {
  unused = Entry { packed: 0, conversations: 0, older: anchor, newer: anchor }
  Roster { entries: List.filled(capacity + 1, unused), size: 0 }
}

pub fn Roster.capacity(self) -> Int { @entries.size - 1 }

// Adds a station as the newest. There has to be room.
pub fn Roster.add(edit self, call: CallSign) -> StationId {
  @size += 1
  id = StationId(@size)
  @entries[id].packed = call.packed
  @link_as_newest(id)
  id
}

// Gives the oldest station's entry to a new one. Returns its id, and the station that had it, or
// none if every station is in a conversation.
pub fn Roster.replace_oldest(edit self, call: CallSign) -> (StationId, CallSign)? {
  id = @entries[anchor].newer
  if id == anchor { return none }
  dropped = CallSign { packed: replace(edit @entries[id].packed, call.packed) }
  @mark_heard(id)
  (id, dropped)
}

pub fn Roster.mark_heard(edit self, id: StationId) {
  if @conversations(id) > 0 { return }
  @unlink(id)
  @link_as_newest(id)
}

pub fn Roster.conversations(self, id: StationId) -> Size { @entries[id].conversations }

pub fn Roster.begin_conversation(edit self, id: StationId) {
  if @conversations(id) == 0 { @unlink(id) }
  @entries[id].conversations += 1
}

// The station has to be in a conversation.
pub fn Roster.end_conversation(edit self, id: StationId) {
  @entries[id].conversations -= 1
  if @conversations(id) == 0 { @link_as_newest(id) }
}

fn Roster.unlink(edit self, id: StationId) {
  Entry { older, newer, .. } = @entries[id]
  @entries[older].newer = newer
  @entries[newer].older = older
}

fn Roster.link_as_newest(edit self, id: StationId) {
  newest = @entries[anchor].older
  @entries[id].older = newest
  @entries[id].newer = anchor
  @entries[newest].newer = id
  @entries[anchor].older = id
}
