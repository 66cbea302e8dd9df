// Decides which station is dropped to make room.
//
// Each station has an entry that never moves. The entries are linked in a ring, in the order that
// they were last heard, so that hearing a station and finding the oldest both take constant time.
// A station in a conversation is taken out of the ring, so the search for room never meets it.

import ./call_sign { CallSign }
import ./slots { Capacity, StationId }

type Entry { packed: u64, conversations: Size, older: StationId, newer: StationId }

// This entry is no station. It closes the ring, coming after the newest and before the oldest.
const anchor: StationId = 0

// The entries from 1 to size are in use.
pub type Roster { entries: List<Entry>, pub readonly size: Size } where size < entries.size
  claim @entries[anchor].conversations == 0
  claim every id in @size + 1..@entries.size { @entries[id].conversations == 0 }
  claim every id in 0..=@size {
    if @is_linked(id) { @has_sound_links(id) }
  }

spec fn Roster.is_linked(self, id: Int) -> Bool {
  0 <= id <= @size and @entries[id].conversations == 0
}

// An entry's neighbors are in the ring too, and point back at it.
spec fn Roster.has_sound_links(self, id: Int) -> Bool {
  require @is_linked(id)

  Entry { older, newer, .. } = @entries[id]
  @is_linked(older)
    and @is_linked(newer)
    and @entries[older].newer == id
    and @entries[newer].older == id
}

pub spec fn Roster.is_in_use(self, id: Int) -> Bool { 1 <= id <= @size }

pub spec data Station { packed: Int, conversations: Int }

// What an entry holds, apart from its links.
pub spec fn Roster.station(self, id: Int) -> Station {
  if not @is_in_use(id) { return Station { packed: 0, conversations: 0 } }
  Station { packed: @entries[id].packed, conversations: @entries[id].conversations }
}

pub fn Roster.new(capacity: Capacity) -> Roster {
  claim result.size == 0 and result.capacity() == capacity

  unused = Entry { packed: 0, conversations: 0, older: anchor, newer: anchor }
  Roster { entries: List.filled(capacity + 1, unused), size: 0 }
}

pub fn Roster.capacity(self) -> Int { @entries.size - 1 }

// Adds a station as the newest.
pub fn Roster.add(edit self, call: CallSign) -> StationId {
  proved require @size < @capacity()

  claim result == @size and @size == old @size + 1
  claim @station(result) == Station { packed: call.packed, conversations: 0 }
    and @is_same_except(old self, result)

  @size += 1
  id = StationId(@size)
  @entries[id].packed = call.packed
  link_as_newest(edit @entries, id)
  id
}

// Gives the oldest station's entry to a new one. Returns its id, and the station that had it, or
// none if every station is in a conversation.
pub fn Roster.replace_oldest(edit self, call: CallSign) -> (StationId, CallSign)? {
  claim @size == old @size
  claim if result is some((reused, before)) {
    @is_in_use(reused)
      and (old self).station(reused) == Station { packed: before.packed, conversations: 0 }
      and @station(reused) == Station { packed: call.packed, conversations: 0 }
      and @is_same_except(old self, reused)
  } else {
    identical(self, old self)
  }

  id = @entries[anchor].newer
  if id == anchor { return none }
  dropped = CallSign { packed: replace(edit @entries[id].packed, call.packed) }
  @mark_heard(id)
  (id, dropped)
}

pub fn Roster.mark_heard(edit self, id: StationId) {
  proved require @is_in_use(id)

  claim @size == old @size and @is_same_except(old self, anchor)

  if @conversations(id) > 0 { return }
  unlink(edit @entries, id)
  link_as_newest(edit @entries, id)
}

pub fn Roster.conversations(self, id: StationId) -> Size { @entries[id].conversations }

pub fn Roster.begin_conversation(edit self, id: StationId) {
  proved require @is_in_use(id)

  claim @size == old @size and @is_same_except(old self, id)
  claim @station(id).packed == (old self).station(id).packed
  claim @station(id).conversations == (old self).station(id).conversations + 1

  if @conversations(id) == 0 { unlink(edit @entries, id) }
  @entries[id].conversations += 1
}

pub fn Roster.end_conversation(edit self, id: StationId) {
  proved require @station(id).conversations > 0

  claim @size == old @size and @is_same_except(old self, id)
  claim @station(id).packed == (old self).station(id).packed
  claim @station(id).conversations == (old self).station(id).conversations - 1

  @entries[id].conversations -= 1
  if @entries[id].conversations == 0 { link_as_newest(edit @entries, id) }
}

pub spec fn Roster.is_same_except(self, before: Roster, changed: Int) -> Bool {
  @entries.size == before.entries.size
    and every id: StationId { id == changed or @station(id) == before.station(id) }
}

fn unlink(edit entries: [Entry], id: StationId) {
  Entry { older, newer, .. } = entries[id]
  entries[older].newer = newer
  entries[newer].older = older
}

fn link_as_newest(edit entries: [Entry], id: StationId) {
  newest = entries[anchor].older
  entries[id].older = newest
  entries[id].newer = anchor
  entries[newest].newer = id
  entries[anchor].older = id
}
