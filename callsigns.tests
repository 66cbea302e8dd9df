import sim
import tasks
import ./tests/helpers {
  as_hash, call, calls_starting_with, stations, table_with_limits, usual_lengths,
}
import ./tests/model { hash_value }

test "the station that has gone unheard for longest makes room" {
  var table = Table(2, usual_lengths)
  for text in ["K1ABC", "W9XYZ", "k1abc"] { expect table.hear(call(text)) is none }
  expect table.size() == 2 and table.capacity() == 2

  expect table.hear(call("G4ABC")) == call("W9XYZ")
  expect table.remembers(call("K1ABC")) and table.remembers(call("G4ABC"))
  expect not table.remembers(call("W9XYZ"))
}

test "a hash gives one station, the competing ones, or none" {
  // These two have the same first 10 bits, and differ in the next two.
  (first, second) = (call("K1ABC"), call("G4AHA"))
  var table = Table(10, usual_lengths)
  expect stations(table, 136, 10).is_empty()

  _ = table.hear(first)
  expect stations(table, 136, 10) == [first]

  _ = table.hear(second)
  expect stations(table, 136, 10) == [first, second]
  expect stations(table, 547, 12) == [second]
  expect stations(table, 938, 10).is_empty()
}

test "a table that has just been made knows nobody" {
  table = Table(3_000_000, usual_lengths)
  expect table.size() == 0
  for value in [u64(0), 136, 1023] { expect stations(table, value, 10).is_empty() }
  for value in [u64(0), 1] { expect stations(table, value, 1).is_empty() }
  expect table.recommend(call("K1ABC")) == :in_full(:not_remembered)
}

test "a station that was dropped makes no hash ambiguous" {
  (first, second) = (call("K1ABC"), call("G4AHA"))
  var table = Table(2, usual_lengths)
  for station in [first, second] { _ = table.hear(station) }
  expect stations(table, 136, 10) == [first, second]
  expect stations(table, 544, 12) == [first]

  expect table.hear(call("W9XYZ")) == first
  expect stations(table, 136, 10) == [second]
  expect table.recommend(second) == as_hash(136, 10)
  expect table.recommend(first) == :in_full(:not_remembered)
}

test "every candidate is given, even if that's the whole table" {
  value = each(u64(0), 500, 1023)
  calls = calls_starting_with(10, value, 300)
  var table = Table(300, usual_lengths)
  for station in reverse calls { _ = table.hear(station) }
  expect stations(table, value, 10) == calls
}

test "the recommended hash grows as rivals are heard, and shrinks when they're dropped" {
  mine = call("K1ABC")
  var table = Table(3, [22, 10, 12, 10])
  expect table.recommend(mine) == :in_full(:not_remembered)

  // The rivals share 10 and 12 bits with K1ABC, and the last two push them out.
  for (text, length) in [("K1ABC", 10), ("G4AHA", 12), ("G4EZN", 22), ("W9XYZ", 22), ("ZS6A", 10)] {
    _ = table.hear(mine)
    _ = table.hear(call(text))
    expect table.recommend(mine) == :hash(ShortHash.of(mine, length))
  }
}

test "a call sign goes in full if no allowed length tells it from another" {
  twins = calls_starting_with(54, 0, 3)[1..]
  expect hash_value(twins[0], 63) == hash_value(twins[1], 63)

  var short = Table(2, [10, 63]), long = Table(2, [10, 64])
  for twin in twins { _ = (short.hear(twin), long.hear(twin)) }
  for twin in twins {
    expect short.recommend(twin) == :in_full(:ambiguous_at_every_length)
    expect long.recommend(twin) == :hash(ShortHash.of(twin, 64))
  }
}

test "a rival is noticed across a long run of vacant slots" {
  calls = calls_starting_with(2, 0, 1) + calls_starting_with(2, 1, 1)
  var table = Table(1000, [1, 2])
  for station in calls { _ = table.hear(station) }
  for station in calls {
    expect table.recommend(station) == :hash(ShortHash.of(station, 2))
  }

  expect stations(table, 0, 1) == calls
}

test "a station is kept until its last conversation ends" {
  friend = call("K1ABC")
  var table = Table(2, usual_lengths)
  for _ in 0..2 { _ = table.begin_conversation(friend) }
  table.end_conversation(friend)
  for n in 0..100 { expect table.hear(call("W{n}XYZ")) != friend }

  // It now counts as just heard, so the other station goes first.
  table.end_conversation(friend)
  expect table.hear(call("G4ABC")) == call("W99XYZ")
  expect table.hear(call("ZS6A")) == friend
}

test "a newcomer is refused if every station is in a conversation" {
  var table = Table(1, usual_lengths)
  _ = table.begin_conversation(call("K1ABC"))
  expect table.hear(call("W9XYZ")) fails Full {}
  expect table.begin_conversation(call("W9XYZ")) fails Full {}
  expect table.hear(call("K1ABC")) is none
  expect table.conversations(call("K1ABC")) == 1 and not table.remembers(call("W9XYZ"))
}

test "a conversation that never began can't be ended" {
  station = call(each("K1ABC", "W9XYZ"))
  var table = Table(2, usual_lengths)
  _ = table.hear(call("K1ABC"))
  expect table.end_conversation(station) fails NotInConversation(e) and e.call == station
}

test "a refusal says what's wrong" {
  expect "{Full {}}" == "the table is full, and every station in it is in a conversation"
  expect "{NotInConversation { call: call("k1abc") }}" == "K1ABC isn't in a conversation"
  expect "{EarlierTime { given: 999, now: 1000 }}" == "the time can't go back from 1000 to 999"
}

test "an earlier time is refused, and the same one isn't" {
  var table = Table(3, usual_lengths)
  expect table.set_time(-1) fails EarlierTime { given: -1, now: 0 }
  expect table.set_time(1000) == 0
  earlier = each(999, 0, -1, Int.min_value())
  expect table.set_time(earlier) fails EarlierTime(e) and e.given == earlier and e.now == 1000

  _ = table.hear(call("K1ABC"))
  expect table.last_heard_in_full(call("K1ABC")) == 1000
  expect table.set_time(1000) == 0
}

test "without limits, time only says when a call sign was last heard in full" {
  (friend, other) = (call("K1ABC"), call("W9XYZ"))
  var table = Table(3, usual_lengths)
  _ = (table.begin_conversation(friend), table.hear(other))
  expect table.set_time(1_000_000) == 0
  expect table.recommend(friend) == :in_full(:due)
  expect table.recommend(other) == as_hash(938, 10)
  expect table.last_heard_in_full(other) == 0 and table.last_heard_in_full(friend) is none
}

test "being due comes before being ambiguous at every length" {
  (first, second) = (call("K1ABC"), call("G4AHA"))
  var table = Table(3, [10], repeat_interval: 600)
  _ = (table.hear(first), table.hear(second))
  expect table.set_time(599) == 0
  expect table.recommend(first) == :in_full(:ambiguous_at_every_length)
  expect table.set_time(600) == 0
  expect table.recommend(first) == :in_full(:due)
  expect table.set_time(1_000_000) == 0
  expect stations(table, 136, 10) == [first, second]
}

test "a station that has gone quiet is forgotten, and makes no hash ambiguous" {
  (first, second) = (call("K1ABC"), call("G4AHA"))
  var table = table_with_limits()
  _ = table.hear(first)
  expect table.set_time(1500) == 0
  _ = table.hear(second)
  expect table.set_time(1799) == 0
  expect stations(table, 136, 10) == [first, second]
  expect table.recommend(second) == as_hash(547, 12)

  expect table.set_time(1800) == 1 and table.size() == 1
  expect stations(table, 136, 10) == [second] and stations(table, 544, 12).is_empty()
  expect table.recommend(second) == as_hash(136, 10)
  expect table.recommend(first) == :in_full(:not_remembered)
  expect table.last_heard_in_full(first) is none
}

test "hearing another station's call sign in full restarts its repeat interval" {
  other = call("W9XYZ")
  var table = table_with_limits()
  _ = table.hear(other)
  expect table.set_time(500) == 0
  _ = table.hear(other)
  expect table.set_time(1099) == 0 and table.recommend(other) == as_hash(938, 10)
  expect table.set_time(1100) == 0 and table.recommend(other) == :in_full(:due)
}

test "a station in a conversation outlasts its lifetime, and is a rival even when it's due" {
  (friend, other) = (call("K1ABC"), call("G4AHA"))
  var table = table_with_limits()
  _ = table.begin_conversation(friend)
  expect table.recommend(friend) == :in_full(:due) and table.last_heard_in_full(friend) is none

  _ = table.hear(friend)
  expect table.set_time(599) == 0 and table.recommend(friend) == as_hash(136, 10)
  expect table.set_time(600) == 0 and table.recommend(friend) == :in_full(:due)
  expect table.set_time(100_000) == 0 and stations(table, 136, 10) == [friend]

  _ = table.hear(other)
  expect table.recommend(other) == as_hash(547, 12)
  _ = table.hear(friend)
  expect table.recommend(friend) == as_hash(544, 12) and table.last_heard_in_full(friend) == 100_000
}

test "ending the last conversation starts the lifetime afresh, but not the repeat interval" {
  friend = call("W9XYZ")
  var table = table_with_limits()
  _ = table.hear(friend)
  expect table.set_time(700) == 0
  for _ in 0..2 { _ = table.begin_conversation(friend) }
  expect table.recommend(friend) == :in_full(:due)

  for time in [3000, 5000] {
    expect table.set_time(time) == 0
    table.end_conversation(friend)
  }

  expect table.recommend(friend) == :in_full(:due) and table.last_heard_in_full(friend) == 0
  expect table.set_time(6799) == 0 and stations(table, 938, 10) == [friend]
  expect table.set_time(6800) == 1 and stations(table, 938, 10).is_empty()
}

test "stations heard in the same second are dropped in order, and a forgotten one leaves room" {
  friend = call("ZS6A")
  var table = table_with_limits(2)
  expect table.set_time(50) == 0
  for text in ["W9XYZ", "K1ABC", "W9XYZ"] { _ = table.hear(call(text)) }
  expect table.begin_conversation(friend) == call("K1ABC")
  expect table.last_heard_in_full(friend) is none and table.recommend(friend) == :in_full(:due)

  expect table.set_time(1850) == 1 and not table.remembers(call("W9XYZ"))
  expect table.hear(call("G4AHA")) is none and table.size() == 2
}

test "the time can go to the last second, and never back" {
  (first, second) = (call("K1ABC"), call("ZS6A"))
  var table = table_with_limits()
  expect table.set_time(1000) == 0
  _ = table.hear(first)
  for earlier in [999, -1] { expect table.set_time(earlier) fails EarlierTime { .. } }
  expect table.set_time(1000) == 0
  _ = table.hear(second)
  expect table.last_heard_in_full(second) == 1000

  expect table.set_time(Int.max_value()) == 2
  _ = table.hear(first)
  expect table.recommend(first) == as_hash(136, 10)
  expect table.set_time(Int.max_value()) == 0
}

test "the longest limits run out at the last second, for a station heard at 0" {
  (early, late, longest) = (call("K1ABC"), call("W9XYZ"), Int.max_value())
  var table = Table(3, usual_lengths, lifetime: longest, repeat_interval: longest)
  _ = table.hear(early)
  expect table.set_time(1) == 0
  _ = table.hear(late)
  expect table.set_time(longest - 1) == 0 and table.recommend(early) == as_hash(136, 10)
  expect table.set_time(longest) == 1 and not table.remembers(early)
  expect table.recommend(late) == as_hash(938, 10)
}

test "a limit of less than a second panics, as a capacity of 0 does" {
  bad = each(0, -1, Int.min_value())
  (capacity, lifetime, repeat_interval) = each((bad, 1, 1), (1, bad, 1), (1, 1, bad))
  sim.allow_panics(1)
  expect tasks.isolated(
    () => Table(capacity, usual_lengths, lifetime, repeat_interval).size()
  ) fails tasks.StopReport { reason: :panic, .. }
}

test "after a change of band, the old band's stations are unknown and are nobody's rivals" {
  (first, newcomer) = (call("K1ABC"), call("G4AHA"))
  var table = table_with_limits()
  _ = (table.hear(first), table.hear(call("W9XYZ")))
  expect table.set_time(100) == 0
  expect table.change_band() == 2
  expect table.size() == 0 and stations(table, 136, 10).is_empty()
  expect table.recommend(first) == :in_full(:not_remembered)
  expect table.last_heard_in_full(first) is none

  _ = table.hear(newcomer)
  expect stations(table, 136, 10) == [newcomer] and table.recommend(newcomer) == as_hash(136, 10)
}

test "an empty table can change band, and going back brings nobody back" {
  var table = table_with_limits()
  expect table.change_band() == 0
  _ = table.hear(call("K1ABC"))
  expect table.change_band() == 1
  expect table.change_band() == 0
  expect stations(table, 136, 10).is_empty()
}

test "a change of band leaves all the room, and no more" {
  var table = table_with_limits(2)
  for text in ["K1ABC", "W9XYZ"] { _ = table.hear(call(text)) }
  expect table.change_band() == 2
  for text in ["ZS6A", "G4AHA"] { expect table.hear(call(text)) is none }
  expect table.hear(call("K1ABC")) == call("ZS6A")
}

test "a change of band keeps the time and both limits" {
  station = call("K1ABC")
  var table = table_with_limits()
  expect table.set_time(1000) == 0
  _ = table.hear(station)
  expect table.change_band() == 1
  expect table.set_time(999) fails EarlierTime { given: 999, now: 1000 }

  _ = table.hear(station)
  expect table.last_heard_in_full(station) == 1000
  expect table.set_time(1599) == 0 and table.recommend(station) == as_hash(136, 10)
  expect table.set_time(1600) == 0 and table.recommend(station) == :in_full(:due)
  expect table.set_time(2799) == 0
  expect table.set_time(2800) == 1
}

test "only what's reported after a change of band counts as heard in full, in the same second" {
  friend = call("K1ABC")
  var table = table_with_limits()
  expect table.set_time(50) == 0
  _ = table.hear(friend)
  expect table.change_band() == 1

  _ = table.begin_conversation(friend)
  expect table.last_heard_in_full(friend) is none and table.recommend(friend) == :in_full(:due)
  _ = table.hear(friend)
  expect table.recommend(friend) == as_hash(136, 10)
}

test "time and a change of band never forget the same station twice" {
  var table = table_with_limits()
  _ = table.hear(call("ZS6A"))
  expect table.set_time(1000) == 0
  _ = table.hear(call("K1ABC"))
  expect table.set_time(1800) == 1
  expect table.change_band() == 1
  expect table.set_time(2800) == 0
}

test "a change of band needs neither limit, and keeps the allowed lengths" {
  newcomer = call("W9XYZ")
  var table = Table(3, [12, 22])
  for text in ["K1ABC", "ZS6A"] { _ = table.hear(call(text)) }
  expect table.change_band() == 2

  _ = table.hear(newcomer)
  expect table.set_time(1_000_000) == 0
  expect table.recommend(newcomer) == as_hash(3753, 12) and stations(table, 544, 12).is_empty()
}

test "a station in a conversation stays through a change of band, but is due" {
  friend = call("K1ABC")
  var table = table_with_limits()
  expect table.set_time(each(0, 50, Int.max_value())) == 0
  for _ in 0..2 { _ = table.begin_conversation(friend) }
  _ = (table.hear(friend), table.hear(call("G4AHA")))
  expect table.change_band() == 1
  expect stations(table, 136, 10) == [friend] and table.conversations(friend) == 2
  expect table.last_heard_in_full(friend) is none and table.recommend(friend) == :in_full(:due)

  _ = table.hear(friend)
  expect table.recommend(friend) == as_hash(136, 10)
  for _ in 0..2 { table.end_conversation(friend) }
  expect table.change_band() == 1 and table.size() == 0
}

test "ending a conversation after a change of band starts the lifetime afresh, and it's still due" {
  friend = call("K1ABC")
  var table = table_with_limits()
  _ = (table.hear(friend), table.begin_conversation(friend))
  expect table.change_band() == 0
  expect table.set_time(100) == 0
  table.end_conversation(friend)
  expect table.set_time(1899) == 0 and stations(table, 136, 10) == [friend]
  expect table.recommend(friend) == :in_full(:due)
  expect table.set_time(1900) == 1 and stations(table, 136, 10).is_empty()
}

test "without a repeat interval, a station that stays through a change of band is due" {
  friend = call("K1ABC")
  var table = Table(3, usual_lengths, lifetime: each(none, some(1800)))
  _ = (table.hear(friend), table.begin_conversation(friend))
  expect table.recommend(friend) == as_hash(136, 10)
  expect table.change_band() == 0
  expect table.last_heard_in_full(friend) is none and table.recommend(friend) == :in_full(:due)
  expect stations(table, 136, 10) == [friend]

  _ = table.hear(friend)
  expect table.recommend(friend) == as_hash(136, 10)
  expect table.set_time(1_000_000) == 0 and table.recommend(friend) == as_hash(136, 10)
}

test "without a repeat interval, a station that only began a conversation is due, and is a rival" {
  (friend, other) = (call("K1ABC"), call("G4AHA"))
  var table = Table(3, usual_lengths)
  _ = table.begin_conversation(friend)
  expect table.recommend(friend) == :in_full(:due)
  _ = table.hear(other)
  expect table.recommend(other) == as_hash(547, 12)

  table.end_conversation(friend)
  expect table.recommend(friend) == :in_full(:due)
  _ = table.hear(friend)
  expect table.recommend(friend) == as_hash(544, 12)
}

test "without a repeat interval, the reasons for going in full keep their order" {
  (friend, other) = (call("K1ABC"), call("G4AHA"))
  var table = Table(3, [10])
  _ = (table.hear(other), table.begin_conversation(friend))
  expect table.recommend(friend) == :in_full(:due)
  expect table.recommend(other) == :in_full(:ambiguous_at_every_length)
  expect table.recommend(call("W9XYZ")) == :in_full(:not_remembered)

  _ = table.hear(friend)
  expect table.recommend(friend) == :in_full(:ambiguous_at_every_length)
}

test "without a repeat interval, a forgotten station that comes back in a conversation is due" {
  friend = call("K1ABC")
  var table = Table(3, usual_lengths, lifetime: 1800)
  _ = table.hear(friend)
  expect table.set_time(1800) == 1
  _ = table.begin_conversation(friend)
  expect table.recommend(friend) == :in_full(:due)

  _ = table.hear(friend)
  expect table.set_time(100_000) == 0 and table.recommend(friend) == as_hash(136, 10)
}

test "without a repeat interval, a dropped station that comes back in a conversation is due" {
  (friend, other) = (call("K1ABC"), call("W9XYZ"))
  var table = Table(1, usual_lengths)
  _ = table.hear(friend)
  expect table.hear(other) == friend and table.last_heard_in_full(friend) is none
  expect table.begin_conversation(friend) == other
  expect table.last_heard_in_full(friend) is none and table.recommend(friend) == :in_full(:due)
  expect table.recommend(other) == :in_full(:not_remembered)
}

test "a station that was refused is nobody's rival, and comes in later as a newcomer" {
  (friend, refused) = (call("K1ABC"), call("G4AHA"))
  var table = table_with_limits(1)
  _ = (table.hear(friend), table.begin_conversation(friend))
  expect table.set_time(100) == 0
  expect table.hear(refused) fails Full {}
  expect stations(table, 136, 10) == [friend] and table.recommend(friend) == as_hash(136, 10)
  expect table.recommend(refused) == :in_full(:not_remembered)

  table.end_conversation(friend)
  expect table.begin_conversation(refused) == friend
  expect table.last_heard_in_full(refused) is none and table.recommend(refused) == :in_full(:due)
}

test "asking about a station doesn't count as hearing it" {
  (first, second) = (call("K1ABC"), call("W9XYZ"))
  var table = table_with_limits(2)
  _ = (table.hear(first), table.hear(second))
  expect table.set_time(500) == 0
  expect stations(table, 136, 10) == [first] and table.recommend(first) == as_hash(136, 10)
  expect table.last_heard_in_full(first) == 0
  expect table.hear(call("ZS6A")) == first

  expect table.set_time(1799) == 0 and stations(table, 938, 10) == [second]
  expect table.set_time(1800) == 1 and stations(table, 938, 10).is_empty()
}

test "failing to end a conversation doesn't count as hearing the station" {
  (first, second, third) = (call("K1ABC"), call("W9XYZ"), call("ZS6A"))
  var table = table_with_limits(2)
  _ = (table.hear(first), table.hear(second))
  expect table.set_time(1000) == 0
  expect table.end_conversation(first) fails NotInConversation { .. }
  expect table.hear(third) == first

  expect table.end_conversation(second) fails NotInConversation { .. }
  expect table.set_time(1800) == 1 and not table.remembers(second) and table.remembers(third)
}

test "the lifetime can be shorter than the repeat interval" {
  (other, friend) = (call("K1ABC"), call("W9XYZ"))
  var table = Table(3, usual_lengths, lifetime: 100, repeat_interval: 600)
  _ = (table.hear(other), table.hear(friend), table.begin_conversation(friend))
  expect table.set_time(99) == 0 and table.recommend(other) == as_hash(136, 10)
  expect table.set_time(100) == 1 and table.recommend(other) == :in_full(:not_remembered)
  expect table.recommend(friend) == as_hash(938, 10)
  expect table.set_time(600) == 0 and table.recommend(friend) == :in_full(:due)
}

test "the shortest limits run out after one second" {
  (other, friend) = (call("K1ABC"), call("W9XYZ"))
  var table = Table(3, usual_lengths, lifetime: 1, repeat_interval: 1)
  _ = (table.hear(other), table.hear(friend), table.begin_conversation(friend))
  expect table.set_time(0) == 0 and table.recommend(other) == as_hash(136, 10)
  expect table.set_time(1) == 1 and table.recommend(other) == :in_full(:not_remembered)
  expect table.recommend(friend) == :in_full(:due)
}

test "a hash resolves at a length that the table doesn't allow for sending" {
  (first, second) = (call("K1ABC"), call("G4AHA"))
  var table = Table(3, [22])
  _ = (table.hear(first), table.hear(second))
  expect stations(table, 136, 10) == [first, second]
  expect stations(table, 272, 11) == [first] and stations(table, 273, 11) == [second]
  expect table.recommend(first) == as_hash(557_058, 22)
}

test "stations that stay through a change of band still take up room, and are still rivals" {
  (first, second, newcomer) = (call("K1ABC"), call("G4AHA"), call("W9XYZ"))
  var table = table_with_limits(2)
  _ = (table.hear(first), table.hear(second))
  _ = (table.begin_conversation(first), table.begin_conversation(second))
  expect table.change_band() == 0
  expect table.hear(newcomer) fails Full {}
  expect stations(table, 136, 10) == [first, second]

  _ = table.hear(first)
  expect table.recommend(first) == as_hash(544, 12) and table.recommend(second) == :in_full(:due)
  table.end_conversation(second)
  expect table.hear(newcomer) == second and table.recommend(first) == as_hash(136, 10)
}

test "call signs of any shape are stations, and a leading zero makes a different one" {
  var table = Table(3, usual_lengths)
  for text in ["///", "0", "00"] { expect table.hear(call(text)) is none }
  expect table.size() == 3
  expect table.recommend(call("///")) == as_hash(236, 10)
  expect table.recommend(call("0")) == as_hash(632, 10)
  expect table.recommend(call("00")) == as_hash(496, 10)
}
