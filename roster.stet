// Keeps track of when each station was heard, and decides which one is dropped to make room.
//
// Each station has an entry that never moves. The entries are linked in a ring, in the order that
// they were last heard, so that hearing a station and finding the oldest both take constant time.
// A station in a conversation is taken out of the ring, so the search for room never meets it.
// The entries that hold no station are on a stack, which is linked by their `newer` fields.
//
// Each time that a station counts as heard, whether in full or not, it gets a time and a turn. The
// time, `heard_at`, decides when it's forgotten. The turn decides who's dropped first, since many
// stations can be heard in one second. Only the proofs keep turns, and the code has the ring.

import ./call_sign { CallSign, max_packed }
import ./slots { Capacity, StationId }

// Whole seconds, from whenever the caller likes.
pub type Time = Int where it >= 0

// A `Time?` would take twice the memory, which a table has no room for.
type TimeOrNever = Int where it >= never_heard

const never_heard = -1

type Entry {
  packed: u64,
  conversations: Size,
  heard_at: Time,
  heard_in_full: TimeOrNever,
  older: StationId,
  newer: StationId,
}

// This entry is no station. It closes the ring, coming after the newest and before the oldest.
const anchor: StationId = 0

// What a free entry holds in place of a call sign.
const nobody: u64 = 0

// Each entry's turn, by a count that only goes up.
spec data Turns { latest: Int, of: List<Int> }

// The ids of the free entries, from the bottom of the stack up. Only the proofs keep this.
spec data Stack { ids: List<Int> }

pub type Roster {
  entries: List<Entry>,
  pub readonly size: Size,
  pub readonly now: Time,
  first_free: StationId,
  free: ProofOnly<Stack>,
  turns: ProofOnly<Turns>,
} where size < entries.size
  claim @entries.size <= 1 << 32
  claim every entry in @entries { entry.packed <= max_packed }
  claim every entry in @entries { entry.heard_at <= @now and entry.heard_in_full <= @now }
  claim @entries[anchor].packed == nobody
  claim every entry in @entries {
    if entry.packed == nobody { entry.conversations == 0 }
  }

  claim every id in 0..@entries.size {
    if @is_linked(id) { @has_sound_links(id) }
  }

  // The stack has a different free entry for each station that there's room for.
  claim @free.ids.size == @capacity() - @size and @free.ids.all_distinct(id => id)
  claim if @free.ids.last() is some(top) { @first_free == top }
  claim every at, id in @free.ids {
    1 <= id < @entries.size
      and @entries[id].packed == nobody
      and (at == 0 or @entries[id].newer == @free.ids[at - 1])
  }

  // The anchor's turn is the earliest, and no two stations have the same.
  claim @turns.of.size == @entries.size and @turns.of[anchor] == 0 and @turns.latest >= 0
  claim every id in 0..@entries.size {
    if @is_in_use(id) { 0 < @turns.of[id] <= @turns.latest }
  }

  claim every a in 0..@entries.size {
    every b in 0..a {
      if @is_in_use(a) and @is_in_use(b) { @turns.of[a] != @turns.of[b] }
    }
  }

  // A later turn never has an earlier time.
  claim every a in 0..@entries.size {
    every b in 0..@entries.size {
      if @is_in_use(a) and @is_in_use(b) and @turns.of[a] < @turns.of[b] {
        @entries[a].heard_at <= @entries[b].heard_at
      }
    }
  }

  // The ring is in order of turn, and leaves out nobody who isn't in a conversation.
  claim every a in 0..@entries.size {
    every b in 0..@entries.size {
      if @is_linked(a) and @is_linked(b) and @turns.of[a] < @turns.of[b] {
        @turns.of[a] < @turn(@entries[a].newer) <= @turns.of[b]
      }
    }
  }

spec fn Roster.is_linked(self, id: Int) -> Bool {
  (id == anchor or @is_in_use(id)) and @entries[id].conversations == 0
}

// An entry's neighbors are in the ring too, and point back at it.
spec fn Roster.has_sound_links(self, id: Int) -> Bool {
  require @is_linked(id)

  Entry { older, newer, .. } = @entries[id]
  @is_linked(older)
    and @is_linked(newer)
    and @entries[older].newer == id
    and @entries[newer].older == id
}

pub spec fn Roster.is_in_use(self, id: Int) -> Bool {
  0 <= id < @entries.size and @entries[id].packed != nobody
}

pub spec data Station { packed: Int, conversations: Int = 0, heard_in_full: Time? = none }

// What an entry holds, apart from its links and when it last counted as heard.
pub spec fn Roster.station(self, id: Int) -> Station {
  if not @is_in_use(id) { return Station { packed: 0 } }
  Entry { packed, conversations, heard_in_full, .. } = @entries[id]
  Station { packed, conversations, heard_in_full: Time.of(heard_in_full) }
}

pub spec fn Roster.turn(self, id: Int) -> Int { @turns.of.get(id) else 0 }

pub spec fn Roster.heard_at(self, id: Int) -> Int { @entries.get(id)?.heard_at else 0 }

// This entry has been heard now, and later than any other, and no other has been heard.
pub spec fn Roster.has_just_heard(self, before: Roster, heard: Int) -> Bool {
  @heard_at(heard) == @now and every id: StationId {
    (if before.is_in_use(id) { @turn(heard) > before.turn(id) })
      and (id == heard or @is_unheard_since(before, id))
  }
}

pub spec fn Roster.has_heard_nobody(self, before: Roster) -> Bool {
  every id: StationId { @is_unheard_since(before, id) }
}

spec fn Roster.is_unheard_since(self, before: Roster, id: Int) -> Bool {
  @turn(id) == before.turn(id) and @heard_at(id) == before.heard_at(id)
}

pub fn Roster.new(capacity: Capacity) -> Roster {
  claim result.size == 0 and result.capacity() == capacity and result.now == 0
  claim every id: StationId { not result.is_in_use(id) }

  // This writes every entry, so they're all resident.
  entries = List.filled_by(capacity + 1, id => Entry {
    packed: nobody,
    conversations: 0,
    heard_at: 0,
    heard_in_full: never_heard,
    older: anchor,
    newer: if id == anchor { anchor } else { StationId(id - 1) },
  })

  Roster {
    entries,
    size: 0,
    now: 0,
    first_free: StationId(capacity),
    free: proof_only(Stack { ids: range_list(1, capacity + 1) }),
    turns: proof_only(Turns { latest: 0, of: range_list(0, capacity + 1).map(_ => 0) }),
  }
}

pub fn Roster.capacity(self) -> Int { @entries.size - 1 }

pub fn Roster.set_time(edit self, now: Time) {
  proved require now >= @now

  claim identical(self, Roster { ..old self, now })

  @now = now
}

// Adds a station as the newest.
pub fn Roster.add(edit self, call: CallSign) -> StationId {
  proved require @size < @capacity()

  claim not (old self).is_in_use(result) and @size == old @size + 1
  claim @station(result) == Station { packed: call.packed } and @is_same_except(old self, result)
  claim @has_just_heard(old self, result)

  @size += 1
  id = @first_free
  @first_free = @entries[id].newer
  @free = proof_only(Stack { ids: @free.ids[..@free.ids.size - 1] })
  @entries[id].packed = call.packed
  @entries[id].heard_in_full = never_heard
  link_as_newest(edit @entries, id)
  count_as_heard(edit @entries, edit @turns, id, @now)
  id
}

// The station that has gone unheard for longest, of those in no conversation.
pub fn Roster.oldest(self) -> StationId? {
  claim if result is some(oldest) { @is_in_use(oldest) and @station(oldest).conversations == 0 }
  claim every id: StationId {
    if @is_in_use(id) and @station(id).conversations == 0 {
      result is some(oldest) and (id == oldest or @turn(oldest) < @turn(id))
    }
  }

  id = @entries[anchor].newer
  if id == anchor { none } else { id }
}

pub fn Roster.call(self, id: StationId) -> CallSign {
  proved require @is_in_use(id)

  CallSign { packed: @entries[id].packed }
}

// Frees the entry of a station that's in no conversation.
pub fn Roster.remove(edit self, id: StationId) {
  proved require @is_in_use(id) and @station(id).conversations == 0 and @size > 0

  claim not @is_in_use(id) and @size == old @size - 1
  claim @is_same_except(old self, id) and @has_heard_nobody(old self)

  unlink(edit @entries, id)
  @entries[id].packed = nobody
  @entries[id].newer = @first_free
  @first_free = id
  @free = proof_only(Stack { ids: @free.ids + [id] })
  @size -= 1
}

pub fn Roster.mark_heard(edit self, id: StationId) {
  proved require @is_in_use(id)

  claim @size == old @size and @has_changed_no_station(old self)
  claim @has_just_heard(old self, id)

  if @conversations(id) == 0 {
    unlink(edit @entries, id)
    link_as_newest(edit @entries, id)
  }

  count_as_heard(edit @entries, edit @turns, id, @now)
}

// How long it is since a station counted as heard.
pub fn Roster.unheard_for(self, id: StationId) -> Int {
  proved require @is_in_use(id)

  @now - @entries[id].heard_at
}

pub fn Roster.heard_in_full(self, id: StationId) -> Time? {
  proved require @is_in_use(id)

  Time.of(@entries[id].heard_in_full)
}

pub fn Roster.mark_heard_in_full(edit self, id: StationId) {
  proved require @is_in_use(id)

  claim @size == old @size and @is_same_except(old self, id) and @has_heard_nobody(old self)
  claim @station(id) == Station { ..(old self).station(id), heard_in_full: @now }

  @entries[id].heard_in_full = @now
}

pub fn Roster.mark_nobody_heard_in_full(edit self) {
  claim @size == old @size and @capacity() == (old self).capacity() and @now == old @now
  claim every id: StationId {
    @station(id) == Station { ..(old self).station(id), heard_in_full: none }
  }

  claim @has_heard_nobody(old self)

  for edit entry in @entries { entry.heard_in_full = never_heard }
}

pub fn Roster.conversations(self, id: StationId) -> Size {
  proved require @is_in_use(id)

  @entries[id].conversations
}

pub fn Roster.begin_conversation(edit self, id: StationId) {
  proved require @is_in_use(id)

  claim @size == old @size and @is_same_except(old self, id)
  claim @station(id).packed == (old self).station(id).packed
  claim @station(id).heard_in_full == (old self).station(id).heard_in_full
  claim @station(id).conversations == (old self).station(id).conversations + 1
  claim @has_heard_nobody(old self)

  count = @conversations(id)
  if count == 0 { unlink(edit @entries, id) }
  @entries[id].conversations = Size.of(count + 1) else too_many_conversations()
}

pub fn too_many_conversations() -> never { panic("a station is in more than 2^56 conversations") }

pub fn Roster.end_conversation(edit self, id: StationId) {
  proved require @station(id).conversations > 0

  claim @size == old @size and @is_same_except(old self, id)
  claim @station(id).packed == (old self).station(id).packed
  claim @station(id).heard_in_full == (old self).station(id).heard_in_full
  claim @station(id).conversations == (old self).station(id).conversations - 1
  claim if @station(id).conversations == 0 {
    @has_just_heard(old self, id)
  } else {
    @has_heard_nobody(old self)
  }

  @entries[id].conversations -= 1
  if @entries[id].conversations == 0 {
    link_as_newest(edit @entries, id)
    count_as_heard(edit @entries, edit @turns, id, @now)
  }
}

pub spec fn Roster.has_changed_no_station(self, before: Roster) -> Bool {
  @entries.size == before.entries.size
    and @now == before.now
    and every id: StationId { @station(id) == before.station(id) }
}

pub spec fn Roster.is_same_except(self, before: Roster, changed: Int) -> Bool {
  @entries.size == before.entries.size
    and @now == before.now
    and every id: StationId { id == changed or @station(id) == before.station(id) }
}

// Nothing has changed, except that some stations are gone. Each of those was in no conversation,
// and had gone unheard for at least this long.
pub spec fn Roster.has_only_lost_quiet(self, before: Roster, min_seconds: Int) -> Bool {
  @capacity() == before.capacity()
    and @now == before.now
    and @has_heard_nobody(before)
    and every id: StationId {
      @station(id) == before.station(id)
        or (not @is_in_use(id)
          and before.station(id).conversations == 0
          and @heard_at(id) + min_seconds <= @now)
    }
}

// Gives an entry the present time and the next turn. The caller sees to the ring, since it already
// knows whether the entry is in it and whether it belongs there.
fn count_as_heard(edit entries: [Entry], edit turns: ProofOnly<Turns>, id: StationId, now: Time) {
  proved require id < entries.size and turns.of.size == entries.size

  entries[id].heard_at = now
  spec next = turns.latest + 1
  turns = proof_only(Turns { latest: next, of: turns.of.with_item_at(id, next) })
}

fn unlink(edit entries: [Entry], id: StationId) {
  proved require id < entries.size and max(entries[id].older, entries[id].newer) < entries.size

  Entry { older, newer, .. } = entries[id]
  entries[older].newer = newer
  entries[newer].older = older
}

fn link_as_newest(edit entries: [Entry], id: StationId) {
  proved require id < entries.size and entries[anchor].older < entries.size

  newest = entries[anchor].older
  entries[id].older = newest
  entries[id].newer = anchor
  entries[newest].newer = id
  entries[anchor].older = id
}
