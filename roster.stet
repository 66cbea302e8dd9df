// Keeps track of when each station was heard, and decides which one is dropped to make room.
//
// Each station has an entry that never moves. The entries are linked in a ring, in the order that
// they were last heard, so that hearing a station and finding the oldest both take constant time.
// A station in a conversation is taken out of the ring, so the search for room never meets it.

import ./call_sign { CallSign, max_packed }
import ./resident
import ./slots { Capacity, StationId }

// Whole seconds, from whenever the caller likes.
pub type Time = Int where it >= 0

// A `Time?` would take twice the memory, which a table has no room for.
type TimeOrNever = Int where it >= never_heard

const never_heard = -1

type Entry {
  packed: u64,
  conversations: Size,
  heard_in_full: TimeOrNever,
  older: StationId,
  newer: StationId,
}

// This entry is no station. It closes the ring, coming after the newest and before the oldest.
const anchor: StationId = 0

// The turn on which each entry was last heard, by a count that only goes up. Only the proofs keep
// this.
spec data Turns { latest: Int, of: List<Int> }

// The entries from 1 to size are in use.
pub type Roster {
  entries: List<Entry>,
  pub readonly size: Size,
  pub readonly now: Time,
  turns: ProofOnly<Turns>,
} where size < entries.size
  claim @entries.size <= 1 << 32
  claim every id in 1..=@size { 1 <= @entries[id].packed <= max_packed }
  claim every entry in @entries { entry.heard_in_full <= @now }
  claim @entries[anchor].conversations == 0
  claim every id in @size + 1..@entries.size { @entries[id].conversations == 0 }
  claim every id in 0..=@size {
    if @is_linked(id) { @has_sound_links(id) }
  }

  // The anchor's turn is the earliest, and no two entries have the same.
  claim @turns.of.size == @entries.size and @turns.of[anchor] == 0 and @turns.latest >= 0
  claim every id in 1..=@size { 0 < @turns.of[id] <= @turns.latest }
  claim every a in 0..=@size {
    every b in 0..a { @turns.of[a] != @turns.of[b] }
  }

  // The ring is in order of turn, and leaves out nobody who isn't in a conversation.
  claim every a in 0..=@size {
    every b in 0..=@size {
      if @is_linked(a) and @is_linked(b) and @turns.of[a] < @turns.of[b] {
        @turns.of[a] < @last_heard(@entries[a].newer) <= @turns.of[b]
      }
    }
  }

spec fn Roster.is_linked(self, id: Int) -> Bool {
  0 <= id <= @size and @entries[id].conversations == 0
}

// An entry's neighbors are in the ring too, and point back at it.
spec fn Roster.has_sound_links(self, id: Int) -> Bool {
  require @is_linked(id)

  Entry { older, newer, .. } = @entries[id]
  @is_linked(older)
    and @is_linked(newer)
    and @entries[older].newer == id
    and @entries[newer].older == id
}

pub spec fn Roster.is_in_use(self, id: Int) -> Bool { 1 <= id <= @size }

pub spec data Station { packed: Int, conversations: Int = 0, heard_in_full: Time? = none }

// What an entry holds, apart from its links.
pub spec fn Roster.station(self, id: Int) -> Station {
  if not @is_in_use(id) { return Station { packed: 0 } }
  Entry { packed, conversations, heard_in_full, .. } = @entries[id]
  Station { packed, conversations, heard_in_full: Time.of(heard_in_full) }
}

pub spec fn Roster.last_heard(self, id: Int) -> Int { @turns.of.get(id) else 0 }

// This entry has been heard later than any other, and no other's turn has changed.
pub spec fn Roster.has_just_heard(self, before: Roster, heard: Int) -> Bool {
  every id: StationId {
    (if before.is_in_use(id) { @last_heard(heard) > before.last_heard(id) })
      and (id == heard or @last_heard(id) == before.last_heard(id))
  }
}

pub spec fn Roster.has_same_turns(self, before: Roster) -> Bool {
  every id: StationId { @last_heard(id) == before.last_heard(id) }
}

spec fn Turns.after_hearing(self, id: Int) -> Turns {
  require 0 <= id < @of.size

  Turns { latest: @latest + 1, of: @of.with_item_at(id, @latest + 1) }
}

pub fn Roster.new(capacity: Capacity) -> Roster {
  claim result.size == 0 and result.capacity() == capacity and result.now == 0

  unused = Entry {
    packed: 0,
    conversations: 0,
    heard_in_full: never_heard,
    older: anchor,
    newer: anchor,
  }

  Roster {
    entries: resident.filled(capacity + 1, unused),
    size: 0,
    now: 0,
    turns: proof_only(Turns { latest: 0, of: range_list(0, capacity + 1).map(_ => 0) }),
  }
}

pub fn Roster.capacity(self) -> Int { @entries.size - 1 }

pub fn Roster.set_time(edit self, now: Time) {
  proved require now >= @now

  claim identical(self, Roster { ..old self, now })

  @now = now
}

// Adds a station as the newest.
pub fn Roster.add(edit self, call: CallSign) -> StationId {
  proved require @size < @capacity()

  claim result == @size and @size == old @size + 1
  claim @station(result) == Station { packed: call.packed } and @is_same_except(old self, result)
  claim @has_just_heard(old self, result)

  @size += 1
  id = StationId(@size)
  @entries[id].packed = call.packed
  @entries[id].heard_in_full = never_heard
  link_as_newest(edit @entries, id)
  @turns = proof_only(@turns.after_hearing(id))
  id
}

// Gives the oldest station's entry to a new one. Returns its id, and the station that had it, or
// none if every station is in a conversation.
pub fn Roster.replace_oldest(edit self, call: CallSign) -> (StationId, CallSign)? {
  claim @size == old @size
  claim if result is some((reused, before)) {
    @is_in_use(reused)
      and (old self).station(reused).packed == before.packed
      and (old self).station(reused).conversations == 0
      and @station(reused) == Station { packed: call.packed }
      and @is_same_except(old self, reused)
      and @has_just_heard(old self, reused)
  } else {
    identical(self, old self)
  }

  claim every id: StationId {
    if (old self).is_in_use(id) and (old self).station(id).conversations == 0 {
      result is some((reused, _))
        and (id == reused or (old self).last_heard(reused) < (old self).last_heard(id))
    }
  }

  id = @entries[anchor].newer
  if id == anchor { return none }
  dropped = CallSign { packed: replace(edit @entries[id].packed, call.packed) }
  @entries[id].heard_in_full = never_heard
  @mark_heard(id)
  (id, dropped)
}

pub fn Roster.mark_heard(edit self, id: StationId) {
  proved require @is_in_use(id)

  claim @size == old @size and @is_same_except(old self, anchor)
  claim @has_just_heard(old self, id)

  if @conversations(id) == 0 {
    unlink(edit @entries, id)
    link_as_newest(edit @entries, id)
  }

  @turns = proof_only(@turns.after_hearing(id))
}

pub fn Roster.heard_in_full(self, id: StationId) -> Time? {
  proved require @is_in_use(id)

  Time.of(@entries[id].heard_in_full)
}

pub fn Roster.mark_heard_in_full(edit self, id: StationId) {
  proved require @is_in_use(id)

  claim @size == old @size and @is_same_except(old self, id) and @has_same_turns(old self)
  claim @station(id) == Station { ..(old self).station(id), heard_in_full: @now }

  @entries[id].heard_in_full = @now
}

pub fn Roster.conversations(self, id: StationId) -> Size {
  proved require @is_in_use(id)

  @entries[id].conversations
}

pub fn Roster.begin_conversation(edit self, id: StationId) {
  proved require @is_in_use(id)

  claim @size == old @size and @is_same_except(old self, id)
  claim @station(id).packed == (old self).station(id).packed
  claim @station(id).heard_in_full == (old self).station(id).heard_in_full
  claim @station(id).conversations == (old self).station(id).conversations + 1
  claim @has_same_turns(old self)

  count = @conversations(id)
  if count == 0 { unlink(edit @entries, id) }
  @entries[id].conversations = Size.of(count + 1) else too_many_conversations()
}

pub fn too_many_conversations() -> never { panic("a station is in more than 2^56 conversations") }

pub fn Roster.end_conversation(edit self, id: StationId) {
  proved require @station(id).conversations > 0

  claim @size == old @size and @is_same_except(old self, id)
  claim @station(id).packed == (old self).station(id).packed
  claim @station(id).heard_in_full == (old self).station(id).heard_in_full
  claim @station(id).conversations == (old self).station(id).conversations - 1
  claim if @station(id).conversations == 0 {
    @has_just_heard(old self, id)
  } else {
    @has_same_turns(old self)
  }

  @entries[id].conversations -= 1
  if @entries[id].conversations == 0 {
    link_as_newest(edit @entries, id)
    @turns = proof_only(@turns.after_hearing(id))
  }
}

pub spec fn Roster.is_same_except(self, before: Roster, changed: Int) -> Bool {
  @entries.size == before.entries.size
    and @now == before.now
    and every id: StationId { id == changed or @station(id) == before.station(id) }
}

fn unlink(edit entries: [Entry], id: StationId) {
  proved require id < entries.size and max(entries[id].older, entries[id].newer) < entries.size

  Entry { older, newer, .. } = entries[id]
  entries[older].newer = newer
  entries[newer].older = older
}

fn link_as_newest(edit entries: [Entry], id: StationId) {
  proved require id < entries.size and entries[anchor].older < entries.size

  newest = entries[anchor].older
  entries[id].older = newest
  entries[id].newer = anchor
  entries[newest].newer = id
  entries[anchor].older = id
}
