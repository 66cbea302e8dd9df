// The table's tests that have no file of their own in tests/.
import sim
import tasks
import ./tests/helpers { as_hash, call, stations, table_with_limits, usual_lengths }

test "a table that has just been made knows nobody" {
  table = Table(3_000_000, usual_lengths)
  expect table.size() == 0
  for value in [u64(0), 136, 1023] { expect stations(table, value, 10).is_empty() }
  for value in [u64(0), 1] { expect stations(table, value, 1).is_empty() }
  expect table.recommend(call("K1ABC")) == :in_full(:not_remembered)
}

test "a refusal says what's wrong" {
  expect "{Full {}}" == "the table is full, and every station in it is in a conversation"
  expect "{NotInConversation { call: call("k1abc") }}" == "K1ABC isn't in a conversation"
  expect "{EarlierTime { given: 999, now: 1000 }}" == "the time can't go back from 1000 to 999"
}

test "an earlier time is refused, and the same one isn't" {
  var table = Table(3, usual_lengths)
  expect table.set_time(-1) fails EarlierTime { given: -1, now: 0 }
  expect table.set_time(1000) == 0
  earlier = each(999, 0, -1, Int.min_value())
  expect table.set_time(earlier) fails EarlierTime(e) and e.given == earlier and e.now == 1000

  _ = table.hear(call("K1ABC"))
  expect table.last_heard_in_full(call("K1ABC")) == 1000
  expect table.set_time(1000) == 0
}

test "without limits, time only says when a call sign was last heard in full" {
  (friend, other) = (call("K1ABC"), call("W9XYZ"))
  var table = Table(3, usual_lengths)
  _ = (table.begin_conversation(friend), table.hear(other))
  expect table.set_time(1_000_000) == 0
  expect table.recommend(friend) == :in_full(:due)
  expect table.recommend(other) == as_hash(938, 10)
  expect table.last_heard_in_full(other) == 0 and table.last_heard_in_full(friend) is none
}

test "a station that has gone quiet is forgotten, and makes no hash ambiguous" {
  (first, second) = (call("K1ABC"), call("G4AHA"))
  var table = table_with_limits()
  _ = table.hear(first)
  expect table.set_time(1500) == 0
  _ = table.hear(second)
  expect table.set_time(1799) == 0
  expect stations(table, 136, 10) == [first, second]
  expect table.recommend(second) == as_hash(547, 12)

  expect table.set_time(1800) == 1 and table.size() == 1
  expect stations(table, 136, 10) == [second] and stations(table, 544, 12).is_empty()
  expect table.recommend(second) == as_hash(136, 10)
  expect table.recommend(first) == :in_full(:not_remembered)
  expect table.last_heard_in_full(first) is none
}

test "hearing another station's call sign in full restarts its repeat interval" {
  other = call("W9XYZ")
  var table = table_with_limits()
  _ = table.hear(other)
  expect table.set_time(500) == 0
  _ = table.hear(other)
  expect table.set_time(1099) == 0 and table.recommend(other) == as_hash(938, 10)
  expect table.set_time(1100) == 0 and table.recommend(other) == :in_full(:due)
}

test "the time can go to the last second, and never back" {
  (first, second) = (call("K1ABC"), call("ZS6A"))
  var table = table_with_limits()
  expect table.set_time(1000) == 0
  _ = table.hear(first)
  for earlier in [999, -1] { expect table.set_time(earlier) fails EarlierTime { .. } }
  expect table.set_time(1000) == 0
  _ = table.hear(second)
  expect table.last_heard_in_full(second) == 1000

  expect table.set_time(Int.max_value()) == 2
  _ = table.hear(first)
  expect table.recommend(first) == as_hash(136, 10)
  expect table.set_time(Int.max_value()) == 0
}

test "the longest limits run out at the last second, for a station heard at 0" {
  (early, late, longest) = (call("K1ABC"), call("W9XYZ"), Int.max_value())
  var table = Table(3, usual_lengths, lifetime: longest, repeat_interval: longest)
  _ = table.hear(early)
  expect table.set_time(1) == 0
  _ = table.hear(late)
  expect table.set_time(longest - 1) == 0 and table.recommend(early) == as_hash(136, 10)
  expect table.set_time(longest) == 1 and not table.remembers(early)
  expect table.recommend(late) == as_hash(938, 10)
}

test "a limit of less than a second panics, as a capacity of 0 does" {
  bad = each(0, -1, Int.min_value())
  (capacity, lifetime, repeat_interval) = each((bad, 1, 1), (1, bad, 1), (1, 1, bad))
  sim.allow_panics(1)
  expect tasks.isolated(
    () => Table(capacity, usual_lengths, lifetime, repeat_interval).size()
  ) fails tasks.StopReport { reason: :panic, .. }
}

test "after a change of band, the old band's stations are unknown and are nobody's rivals" {
  (first, newcomer) = (call("K1ABC"), call("G4AHA"))
  var table = table_with_limits()
  _ = (table.hear(first), table.hear(call("W9XYZ")))
  expect table.set_time(100) == 0
  expect table.change_band() == 2
  expect table.size() == 0 and stations(table, 136, 10).is_empty()
  expect table.recommend(first) == :in_full(:not_remembered)
  expect table.last_heard_in_full(first) is none

  _ = table.hear(newcomer)
  expect stations(table, 136, 10) == [newcomer] and table.recommend(newcomer) == as_hash(136, 10)
}

test "an empty table can change band, and going back brings nobody back" {
  var table = table_with_limits()
  expect table.change_band() == 0
  _ = table.hear(call("K1ABC"))
  expect table.change_band() == 1
  expect table.change_band() == 0
  expect stations(table, 136, 10).is_empty()
}

test "a change of band leaves all the room, and no more" {
  var table = table_with_limits(2)
  for text in ["K1ABC", "W9XYZ"] { _ = table.hear(call(text)) }
  expect table.change_band() == 2
  for text in ["ZS6A", "G4AHA"] { expect table.hear(call(text)) is none }
  expect table.hear(call("K1ABC")) == call("ZS6A")
}

test "a change of band keeps the time and both limits" {
  station = call("K1ABC")
  var table = table_with_limits()
  expect table.set_time(1000) == 0
  _ = table.hear(station)
  expect table.change_band() == 1
  expect table.set_time(999) fails EarlierTime { given: 999, now: 1000 }

  _ = table.hear(station)
  expect table.last_heard_in_full(station) == 1000
  expect table.set_time(1599) == 0 and table.recommend(station) == as_hash(136, 10)
  expect table.set_time(1600) == 0 and table.recommend(station) == :in_full(:due)
  expect table.set_time(2799) == 0
  expect table.set_time(2800) == 1
}

test "only what's reported after a change of band counts as heard in full, in the same second" {
  friend = call("K1ABC")
  var table = table_with_limits()
  expect table.set_time(50) == 0
  _ = table.hear(friend)
  expect table.change_band() == 1

  _ = table.begin_conversation(friend)
  expect table.last_heard_in_full(friend) is none and table.recommend(friend) == :in_full(:due)
  _ = table.hear(friend)
  expect table.recommend(friend) == as_hash(136, 10)
}

test "time and a change of band never forget the same station twice" {
  var table = table_with_limits()
  _ = table.hear(call("ZS6A"))
  expect table.set_time(1000) == 0
  _ = table.hear(call("K1ABC"))
  expect table.set_time(1800) == 1
  expect table.change_band() == 1
  expect table.set_time(2800) == 0
}

test "a change of band needs neither limit, and keeps the allowed lengths" {
  newcomer = call("W9XYZ")
  var table = Table(3, [12, 22])
  for text in ["K1ABC", "ZS6A"] { _ = table.hear(call(text)) }
  expect table.change_band() == 2

  _ = table.hear(newcomer)
  expect table.set_time(1_000_000) == 0
  expect table.recommend(newcomer) == as_hash(3753, 12) and stations(table, 544, 12).is_empty()
}

test "a station in a conversation stays through a change of band, but is due" {
  friend = call("K1ABC")
  var table = table_with_limits()
  expect table.set_time(each(0, 50, Int.max_value())) == 0
  for _ in 0..2 { _ = table.begin_conversation(friend) }
  _ = (table.hear(friend), table.hear(call("G4AHA")))
  expect table.change_band() == 1
  expect stations(table, 136, 10) == [friend] and table.conversations(friend) == 2
  expect table.last_heard_in_full(friend) is none and table.recommend(friend) == :in_full(:due)

  _ = table.hear(friend)
  expect table.recommend(friend) == as_hash(136, 10)
  for _ in 0..2 { table.end_conversation(friend) }
  expect table.change_band() == 1 and table.size() == 0
}

test "ending a conversation after a change of band starts the lifetime afresh, and it's still due" {
  friend = call("K1ABC")
  var table = table_with_limits()
  _ = (table.hear(friend), table.begin_conversation(friend))
  expect table.change_band() == 0
  expect table.set_time(100) == 0
  table.end_conversation(friend)
  expect table.set_time(1899) == 0 and stations(table, 136, 10) == [friend]
  expect table.recommend(friend) == :in_full(:due)
  expect table.set_time(1900) == 1 and stations(table, 136, 10).is_empty()
}

test "without a repeat interval, a station that stays through a change of band is due" {
  friend = call("K1ABC")
  var table = Table(3, usual_lengths, lifetime: each(none, some(1800)))
  _ = (table.hear(friend), table.begin_conversation(friend))
  expect table.recommend(friend) == as_hash(136, 10)
  expect table.change_band() == 0
  expect table.last_heard_in_full(friend) is none and table.recommend(friend) == :in_full(:due)
  expect stations(table, 136, 10) == [friend]

  _ = table.hear(friend)
  expect table.recommend(friend) == as_hash(136, 10)
  expect table.set_time(1_000_000) == 0 and table.recommend(friend) == as_hash(136, 10)
}

test "without a repeat interval, a station that only began a conversation is due, and is a rival" {
  (friend, other) = (call("K1ABC"), call("G4AHA"))
  var table = Table(3, usual_lengths)
  _ = table.begin_conversation(friend)
  expect table.recommend(friend) == :in_full(:due)
  _ = table.hear(other)
  expect table.recommend(other) == as_hash(547, 12)

  table.end_conversation(friend)
  expect table.recommend(friend) == :in_full(:due)
  _ = table.hear(friend)
  expect table.recommend(friend) == as_hash(544, 12)
}

test "without a repeat interval, a forgotten station that comes back in a conversation is due" {
  friend = call("K1ABC")
  var table = Table(3, usual_lengths, lifetime: 1800)
  _ = table.hear(friend)
  expect table.set_time(1800) == 1
  _ = table.begin_conversation(friend)
  expect table.recommend(friend) == :in_full(:due)

  _ = table.hear(friend)
  expect table.set_time(100_000) == 0 and table.recommend(friend) == as_hash(136, 10)
}

test "without a repeat interval, a dropped station that comes back in a conversation is due" {
  (friend, other) = (call("K1ABC"), call("W9XYZ"))
  var table = Table(1, usual_lengths)
  _ = table.hear(friend)
  expect table.hear(other) == friend and table.last_heard_in_full(friend) is none
  expect table.begin_conversation(friend) == other
  expect table.last_heard_in_full(friend) is none and table.recommend(friend) == :in_full(:due)
  expect table.recommend(other) == :in_full(:not_remembered)
}

test "the lifetime can be shorter than the repeat interval" {
  (other, friend) = (call("K1ABC"), call("W9XYZ"))
  var table = Table(3, usual_lengths, lifetime: 100, repeat_interval: 600)
  _ = (table.hear(other), table.hear(friend), table.begin_conversation(friend))
  expect table.set_time(99) == 0 and table.recommend(other) == as_hash(136, 10)
  expect table.set_time(100) == 1 and table.recommend(other) == :in_full(:not_remembered)
  expect table.recommend(friend) == as_hash(938, 10)
  expect table.set_time(600) == 0 and table.recommend(friend) == :in_full(:due)
}

test "the shortest limits run out after one second" {
  (other, friend) = (call("K1ABC"), call("W9XYZ"))
  var table = Table(3, usual_lengths, lifetime: 1, repeat_interval: 1)
  _ = (table.hear(other), table.hear(friend), table.begin_conversation(friend))
  expect table.set_time(0) == 0 and table.recommend(other) == as_hash(136, 10)
  expect table.set_time(1) == 1 and table.recommend(other) == :in_full(:not_remembered)
  expect table.recommend(friend) == :in_full(:due)
}

test "stations that stay through a change of band still take up room, and are still rivals" {
  (first, second, newcomer) = (call("K1ABC"), call("G4AHA"), call("W9XYZ"))
  var table = table_with_limits(2)
  _ = (table.hear(first), table.hear(second))
  _ = (table.begin_conversation(first), table.begin_conversation(second))
  expect table.change_band() == 0
  expect table.hear(newcomer) fails Full {}
  expect stations(table, 136, 10) == [first, second]

  _ = table.hear(first)
  expect table.recommend(first) == as_hash(544, 12) and table.recommend(second) == :in_full(:due)
  table.end_conversation(second)
  expect table.hear(newcomer) == second and table.recommend(first) == as_hash(136, 10)
}

test "call signs of any shape are stations, and a leading zero makes a different one" {
  var table = Table(3, usual_lengths)
  for text in ["///", "0", "00"] { expect table.hear(call(text)) is none }
  expect table.size() == 3
  expect table.recommend(call("///")) == as_hash(236, 10)
  expect table.recommend(call("0")) == as_hash(632, 10)
  expect table.recommend(call("00")) == as_hash(496, 10)
}
