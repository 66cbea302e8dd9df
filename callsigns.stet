// Resolves short hashes back to recently heard call signs, and tells a sender how short a hash is
// safe.

pub module

// Anyone on the air can choose the call signs and the hashes. This covers the imported modules too.
must only panic explicitly

import ./call_sign
import ./hash_lengths { HashLengths }
import ./roster { Roster }
import ./short_hash
import ./slots { Slots, StationId }

pub type CallSign = call_sign.CallSign
pub type InvalidCallSign = call_sign.InvalidCallSign
pub type HashLength = short_hash.HashLength
pub type ShortHash = short_hash.ShortHash
pub type Capacity = slots.Capacity
pub type Candidates = slots.Candidates
pub type Time = roster.Time

// A lifetime or a repeat interval, in seconds.
pub type Period = Int where it >= 1

// What a short hash stands for. An ambiguous one has at least two candidates.
pub type Resolution = unknown | station(CallSign) | ambiguous(Candidates)

// What to send in place of a call sign, or else why it has to go in full.
pub type Recommendation = hash(ShortHash) | in_full(InFullReason)
pub type InFullReason = not_remembered | ambiguous_at_every_length | due

// A new station wasn't remembered, and nothing changed.
pub data Full {}

Full is Shown {
  fn text(self) -> Text {
    "the table is full, and every station in it is in a conversation"
  }
}

pub data NotInConversation { call: CallSign }

NotInConversation is Shown {
  fn text(self) -> Text { "{@call} isn't in a conversation" }
}

// A table was given a time before its own, and nothing changed.
pub data EarlierTime { given: Int, now: Time }

EarlierTime is Shown {
  fn text(self) -> Text { "the time can't go back from {@now} to {@given}" }
}

// The stations that were heard most recently. All of its memory is resident once it's made.
pub type Table {
  slots: Slots,
  roster: Roster,
  lengths: HashLengths,
  lifetime: Period?,
  repeat_interval: Period?,
}
  claim have_same_stations(@slots, @roster)

  // Outside a conversation, nobody is remembered once they've gone unheard for the lifetime.
  claim every call: CallSign { not (@has(call) and @is_expired(call, @now())) }

  // No call drops or forgets a station that's in a conversation.
  claim every pub method {
    every call: CallSign {
      if (old self).conversation_count(call) > 0 { @has(call) }
    }
  }

  claim every pub method {
    @lengths == old @lengths and @capacity() == (old self).capacity()
  }

  claim every pub method {
    @lifetime == old @lifetime and @repeat_interval == old @repeat_interval
  }

  claim every pub method except [set_time] { @now() == (old self).now() }

// The lengths are those that the mode can send, in any order. With a lifetime, a station that goes
// unheard for that long is forgotten. A call sign is due until it's been heard in full. With a
// repeat interval, it's due again once it has gone that long without being heard in full.
pub fn Table.new(
  capacity: Capacity,
  lengths: [HashLength],
  lifetime: Period? = none,
  repeat_interval: Period? = none,
) -> Table {
  require not lengths.is_empty()

  claim every call: CallSign { not result.has(call) }
  claim result.size() == 0 and result.capacity() == capacity and result.now() == 0
  claim every length in 1..=64 { result.allows(length) == lengths.has(length) }
  claim result.lifetime == lifetime and result.repeat_interval == repeat_interval
  claim never panics
  claim terminates

  Table {
    slots: Slots(capacity),
    roster: Roster(capacity),
    lengths: HashLengths.of(lengths),
    lifetime,
    repeat_interval,
  }
}

// The most stations that the table can remember.
pub fn Table.capacity(self) -> Int { @roster.capacity() }

// The number of stations that it remembers now.
pub fn Table.size(self) -> Int {
  claim result == @stations().size and result <= @capacity()
  claim never allocates
  claim never panics
  claim terminates

  @roster.size
}

pub fn Table.remembers(self, call: CallSign) -> Bool {
  claim result == @has(call)
  claim never allocates
  claim never panics
  claim terminates

  @slots.id_of(call) is not none
}

// The number of conversations that a station is in.
pub fn Table.conversations(self, call: CallSign) -> Int {
  claim result == @conversation_count(call)
  claim never allocates
  claim never panics
  claim terminates

  id = @slots.id_of(call) else return 0
  @roster.conversations(id)
}

// When `hear` was last given a call sign, or none if it hasn't been since the station came in or
// since the latest change of band.
pub fn Table.last_heard_in_full(self, call: CallSign) -> Time? {
  claim result == @heard_in_full(call)
  claim if not @has(call) { result is none }
  claim never allocates
  claim never panics
  claim terminates

  @roster.heard_in_full(try @slots.id_of(call))
}

// Sets the time, in seconds, at which everything happens from now on. Forgets the stations that are
// in no conversation and have gone unheard for the lifetime, and returns how many there were.
pub fn Table.set_time(edit self, now: Int) -> Int fails EarlierTime {
  claim fails == (now < (old self).now())
  claim if fails EarlierTime(refusal) { refusal.given == now and refusal.now == @now() }
  claim if succeeds {
    @now() == now and result == (old self).size() - @size()
  } else {
    identical(self, old self)
  }

  claim if succeeds {
    every call: CallSign {
      @has(call) == ((old self).has(call) and not (old self).is_expired(call, now))
    }
  }

  claim @has_same_conversations(old self)
  claim @has_heard_nobody(old self) and @has_heard_nobody_in_full(old self)
  claim never allocates
  claim never panics
  claim terminates

  if now < @roster.now { fail EarlierTime { given: now, now: @roster.now } }
  @roster.set_time(now)
  lifetime = @lifetime else return 0
  forget_quiet(edit @slots, edit @roster, min_seconds: lifetime)
}

// Forgets every station that's in no conversation, however lately it was heard, and returns how
// many there were. Those in one stay, but no longer count as heard in full.
pub fn Table.change_band(edit self) -> Int {
  claim result == (old self).size() - @size()
  claim every call: CallSign { @has(call) == ((old self).conversation_count(call) > 0) }
  claim @has_same_conversations(old self)
  claim every call: CallSign { @heard_in_full(call) is none }
  claim @has_heard_nobody(old self)
  claim never allocates
  claim never panics
  claim terminates

  @roster.mark_nobody_heard_in_full()

  // Even a station that was heard this second has gone unheard for 0 seconds, so none is spared.
  forget_quiet(edit @slots, edit @roster, min_seconds: 0)
}

// Remembers a call sign that was heard in full. If a new one needs room, this drops and returns the
// station that has gone unheard for longest, of those that aren't in a conversation.
//
// Report your own call sign only when you send it in full yourself. This restarts its repeat
// interval, and your listeners may not hear a station that calls you.
pub fn Table.hear(edit self, call: CallSign) -> CallSign? fails Full {
  claim fails == (old self).must_refuse(call)
  claim if succeeds { @has_taken_in(old self, call, result) } else { identical(self, old self) }
  claim @has_same_conversations(old self)
  claim if succeeds { @has_just_heard_in_full(old self, call) }
  claim never allocates
  claim never panics
  claim terminates

  Remembered { id, dropped } = @remember(call)
  @roster.mark_heard_in_full(id)
  dropped
}

// Hears a station, though not in full, and keeps it until the conversation ends. It may be in
// several at once.
pub fn Table.begin_conversation(edit self, call: CallSign) -> CallSign? fails Full {
  claim fails == (old self).must_refuse(call)
  claim if succeeds { @has_taken_in(old self, call, result) } else { identical(self, old self) }
  claim if succeeds { @counts_differ(old self, call, 1) }
  claim @has_heard_nobody_in_full(old self)
  claim never allocates
  claim never panics except [roster.too_many_conversations]
  claim before roster.too_many_conversations() { (old self).conversation_count(call) == 1 << 56 }
  claim terminates

  Remembered { id, dropped } = @remember(call)
  @roster.begin_conversation(id)
  dropped
}

// Ends one of a station's conversations. After its last, it counts as just heard.
pub fn Table.end_conversation(edit self, call: CallSign) fails NotInConversation {
  claim succeeds == ((old self).conversation_count(call) > 0)
  claim if succeeds { @counts_differ(old self, call, -1) } else { identical(self, old self) }
  claim if fails NotInConversation(refusal) { refusal.call == call }
  claim every other: CallSign { @has(other) == (old self).has(other) }
  claim @has_heard_nobody_in_full(old self)
  claim if succeeds and @conversation_count(call) == 0 {
    @has_just_heard(old self, call)
  } else {
    @has_heard_nobody(old self)
  }

  claim never allocates
  claim never panics
  claim terminates

  id = @slots.id_of(call) else fail NotInConversation { call }
  if @roster.conversations(id) == 0 { fail NotInConversation { call } }
  @roster.end_conversation(id)
}

type Remembered { id: StationId, dropped: CallSign? = none }

fn Table.remember(edit self, call: CallSign) -> Remembered {
  claim fails == (old self).must_refuse(call)
  claim if succeeds {
    @has_taken_in(old self, call, result.dropped) and @slots.stored_id(call) == result.id
  } else {
    identical(self, old self)
  }

  claim @has_same_conversations(old self) and @has_heard_nobody_in_full(old self)

  if @slots.id_of(call) is some(known) {
    @roster.mark_heard(known)
    return Remembered { id: known }
  }

  var dropped: CallSign? = none
  if @size() == @capacity() {
    oldest = @roster.oldest() else fail Full {}
    dropped = drop_station(edit @slots, edit @roster, oldest)
  }

  id = @roster.add(call)
  @slots.insert(call, id)
  Remembered { id, dropped }
}

// Forgets the stations that are in no conversation and have gone unheard for at least this long,
// and returns how many there were. It's inline since `set_time` mostly forgets nobody, and a call
// would nearly double what that costs.
inline fn forget_quiet(edit slots: Slots, edit roster: Roster, min_seconds: Int) -> Int {
  proved require have_same_stations(slots, roster)

  size_before = roster.size
  while roster.oldest() is some(oldest) and roster.unheard_for(oldest) >= min_seconds {
    invariant have_same_stations(slots, roster) and roster.size <= size_before
    invariant roster.has_only_lost_quiet(old roster, min_seconds)
    decreases roster.size

    _ = drop_station(edit slots, edit roster, oldest)
  }

  size_before - roster.size
}

fn drop_station(edit slots: Slots, edit roster: Roster, id: StationId) -> CallSign {
  proved require have_same_stations(slots, roster)
  proved require roster.is_in_use(id) and roster.station(id).conversations == 0

  claim have_same_stations(slots, roster) and (old slots).stored_id(result) == id
  claim every other: CallSign {
    slots.stored_id(other) == if other == result { none } else { (old slots).stored_id(other) }
  }

  claim not roster.is_in_use(id) and roster.size == old roster.size - 1
  claim roster.is_same_except(old roster, id) and roster.has_heard_nobody(old roster)

  call = roster.call(id)
  slots.remove(call)
  roster.remove(id)
  call
}

// Finds the remembered stations that fit a hash of any length. This doesn't count as hearing them.
pub fn Table.resolve(self, hash: ShortHash) -> Resolution {
  claim if result is :unknown {
    every call: CallSign { not (@has(call) and hash.fits(call)) }
  }

  claim if result is :station(found) {
    every call: CallSign { (@has(call) and hash.fits(call)) == (call == found) }
  }

  claim if result is :ambiguous(rivals) {
    (every call: CallSign { (@has(call) and hash.fits(call)) == rivals.will_give(call) })
      and any one: CallSign {
        any other: CallSign {
          one != other and rivals.will_give(one) and rivals.will_give(other)
        }
      }
  }

  claim never allocates
  claim never panics
  claim terminates

  candidates = @slots.candidates(hash)
  var rest = copy candidates
  first = rest.next() else return :unknown
  if rest.next() is none { :station(first) } else { :ambiguous(candidates) }
}

// Gives the shortest allowed hash of a call sign that fits no other remembered station, unless it's
// due in full. Ask before each message, since a station that's heard later may need a longer one.
pub fn Table.recommend(self, call: CallSign) -> Recommendation {
  claim (result is :in_full(:not_remembered)) == not @has(call)
  claim (result is :in_full(:due)) == (@has(call) and @is_due(call))
  claim if result is :hash(hash) {
    @allows(hash.length) and every length in 1..hash.length {
      if @allows(length) { @is_ambiguous(call, length) }
    }
  }

  claim if result is :in_full(:ambiguous_at_every_length) {
    every length in 1..=64 {
      if @allows(length) { @is_ambiguous(call, length) }
    }
  }

  // A receiver who remembers the same stations can't take the hash for anyone else.
  claim if result is :hash(hash) {
    every other: CallSign { (@has(other) and hash.fits(other)) == (other == call) }
  }

  // A listener can't know the hash of a call sign that hasn't gone in full.
  claim if result is :hash(_) { @heard_in_full(call) is not none }

  // Someone who has listened for the repeat interval has had the chance to hear it in full.
  claim if result is :hash(_) and @repeat_interval is some(interval) {
    @heard_in_full(call) is some(heard) and @now() - interval < heard <= @now()
  }

  claim never allocates
  claim never panics
  claim terminates

  prove every length in 1..=64 {
    @is_ambiguous(call, length) == @slots.is_ambiguous(call, length)
  } by {
    slots.ambiguity_is_a_rival(@slots, call, length)
  }

  id = @slots.id_of(call) else return :in_full(:not_remembered)
  if @is_station_due(id) { return :in_full(:due) }
  shared = @slots.most_shared_bits(call, @lengths.shortest())
  length = @lengths.shortest_over(shared) else return :in_full(:ambiguous_at_every_length)
  :hash(ShortHash.of(call, length))
}

// Whether a station has no time when it was last heard in full, or its repeat interval is over.
fn Table.is_station_due(self, id: StationId) -> Bool {
  proved require @roster.is_in_use(id)

  heard = @roster.heard_in_full(id) else return true
  @repeat_interval is some(interval) and @roster.now - heard >= interval
}

// The rest of this file defines the words that the claims use. None of it is compiled.

// The array and the roster have the same stations, under the same ids.
spec fn have_same_stations(slots: Slots, roster: Roster) -> Bool {
  slots.size() == roster.size
    and slots.capacity() == roster.capacity()
    and (every call: CallSign {
      if slots.stored_id(call) is some(id) { roster.station(id).packed == call.packed }
    })
    and every call: CallSign {
      every id: StationId {
        if roster.station(id).packed == call.packed { slots.stored_id(call) == id }
      }
    }
}

// Whether a station is remembered. This looks through the whole array, and trusts no search.
pub spec fn Table.has(self, call: CallSign) -> Bool { @slots.has(call) }

// Each remembered station once, and nobody else.
pub spec fn Table.stations(self) -> [CallSign] {
  claim result.all_distinct(call => call)
  claim every call: CallSign { result.has(call) == @has(call) }

  @slots.stations()
}

pub spec fn Table.allows(self, length: Int) -> Bool { @lengths.has(length) }

// Whether another remembered station has the same hash as this one, at this length.
pub spec fn Table.is_ambiguous(self, call: CallSign, length: HashLength) -> Bool {
  any other: CallSign {
    other != call and @has(other) and ShortHash.of(call, length).fits(other)
  }
}

pub spec fn Table.conversation_count(self, call: CallSign) -> Int {
  if @slots.stored_id(call) is some(id) { @roster.station(id).conversations } else { 0 }
}

// Whether a station can be heard without dropping another.
pub spec fn Table.has_room_for(self, call: CallSign) -> Bool { @has(call) or @size() < @capacity() }

pub spec fn Table.is_everyone_talking(self) -> Bool {
  every call: CallSign {
    if @has(call) { @conversation_count(call) > 0 }
  }
}

// Whether there's no room for a station, and nobody can be dropped to make some.
pub spec fn Table.must_refuse(self, call: CallSign) -> Bool {
  not @has_room_for(call) and @is_everyone_talking()
}

pub spec fn Table.forgets_after(self) -> Period? { @lifetime }
pub spec fn Table.repeats_after(self) -> Period? { @repeat_interval }
pub spec fn Table.now(self) -> Time { @roster.now }

pub spec fn Table.heard_in_full(self, call: CallSign) -> Time? {
  if @slots.stored_id(call) is some(id) { @roster.station(id).heard_in_full } else { none }
}

// This doesn't call `is_station_due`, which it checks, so that it can't change with it.
pub spec fn Table.is_due(self, call: CallSign) -> Bool {
  heard = @heard_in_full(call) else return true
  @repeat_interval is some(interval) and heard + interval <= @now()
}

// This station has been heard in full now, and no other has.
pub spec fn Table.has_just_heard_in_full(self, before: Table, call: CallSign) -> Bool {
  every other: CallSign {
    if @has(other) {
      @heard_in_full(other)
        == if other == call { some(@now()) } else { before.heard_in_full(other) }
    }
  }
}

// Each station was last heard in full when it was before. So a newcomer has no such time.
pub spec fn Table.has_heard_nobody_in_full(self, before: Table) -> Bool {
  every call: CallSign {
    if @has(call) { @heard_in_full(call) == before.heard_in_full(call) }
  }
}

// The turn on which a remembered station last counted as heard. Turns only say who came first.
pub spec fn Table.turn(self, call: CallSign) -> Int {
  if @slots.stored_id(call) is some(id) { @roster.turn(id) } else { 0 }
}

// The time when a remembered station last counted as heard.
pub spec fn Table.heard_at(self, call: CallSign) -> Int {
  if @slots.stored_id(call) is some(id) { @roster.heard_at(id) } else { 0 }
}

// Whether a station's lifetime is over by this time, if it isn't heard again.
pub spec fn Table.is_expired(self, call: CallSign, time: Int) -> Bool {
  @lifetime is some(lifetime)
    and @conversation_count(call) == 0
    and @heard_at(call) + lifetime <= time
}

// This station has been heard now, and later than all the others. None of them has been heard.
pub spec fn Table.has_just_heard(self, before: Table, call: CallSign) -> Bool {
  @heard_at(call) == @now() and every other: CallSign {
    if other != call and @has(other) {
      @is_unheard_since(before, other) and @turn(other) < @turn(call)
    }
  }
}

pub spec fn Table.has_heard_nobody(self, before: Table) -> Bool {
  every call: CallSign {
    if @has(call) { @is_unheard_since(before, call) }
  }
}

pub spec fn Table.is_unheard_since(self, before: Table, call: CallSign) -> Bool {
  @turn(call) == before.turn(call) and @heard_at(call) == before.heard_at(call)
}

// This station is in no conversation, and every other that's in none has been heard since.
pub spec fn Table.is_unheard_for_longest(self, call: CallSign) -> Bool {
  @conversation_count(call) == 0 and every other: CallSign {
    if other != call and @has(other) and @conversation_count(other) == 0 {
      @turn(call) < @turn(other)
    }
  }
}

// The table has just heard this station, and has all that it had before except any that it dropped.
pub spec fn Table.has_taken_in(self, before: Table, call: CallSign, dropped: CallSign?) -> Bool {
  @has_just_heard(before, call)
    and (if dropped is some(station) { before.may_drop_for(call, station) })
    and every other: CallSign {
      @has(other) == (other == call or (before.has(other) and dropped != other))
    }
}

// A station is only dropped for a newcomer that has no room, and only if it's unheard for longest.
pub spec fn Table.may_drop_for(self, newcomer: CallSign, station: CallSign) -> Bool {
  not @has_room_for(newcomer) and @has(station) and @is_unheard_for_longest(station)
}

// No station's count of conversations has changed.
pub spec fn Table.has_same_conversations(self, before: Table) -> Bool {
  every call: CallSign { @conversation_count(call) == before.conversation_count(call) }
}

// One station's count of conversations has changed by this much, and no other's has.
pub spec fn Table.counts_differ(self, before: Table, call: CallSign, change: Int) -> Bool {
  every other: CallSign {
    @conversation_count(other)
      == before.conversation_count(other) + if other == call { change } else { 0 }
  }
}
