// Who is forgotten on a change of band, and what stays.
import callsigns { EarlierTime, Full, Table }
import ./helpers { as_hash, call, stations, table_with_limits, usual_lengths }

test "after a change of band, the old band's stations are unknown and are nobody's rivals" {
  (first, newcomer) = (call("K1ABC"), call("G4AHA"))
  var table = table_with_limits()
  _ = (table.hear(first), table.hear(call("W9XYZ")))
  expect table.set_time(100) == 0
  expect table.change_band() == 2
  expect table.size() == 0 and stations(table, 136, 10).is_empty()
  expect table.recommend(first) == :in_full(:not_remembered)
  expect table.last_heard_in_full(first) is none

  _ = table.hear(newcomer)
  expect stations(table, 136, 10) == [newcomer] and table.recommend(newcomer) == as_hash(136, 10)
}

test "an empty table can change band, and going back brings nobody back" {
  var table = table_with_limits()
  expect table.change_band() == 0
  _ = table.hear(call("K1ABC"))
  expect table.change_band() == 1
  expect table.change_band() == 0
  expect stations(table, 136, 10).is_empty()
}

test "a change of band leaves all the room, and no more" {
  var table = table_with_limits(2)
  for text in ["K1ABC", "W9XYZ"] { _ = table.hear(call(text)) }
  expect table.change_band() == 2
  for text in ["ZS6A", "G4AHA"] { expect table.hear(call(text)) is none }
  expect table.hear(call("K1ABC")) == call("ZS6A")
}

test "a change of band keeps the time and both limits" {
  station = call("K1ABC")
  var table = table_with_limits()
  expect table.set_time(1000) == 0
  _ = table.hear(station)
  expect table.change_band() == 1
  expect table.set_time(999) fails EarlierTime { given: 999, now: 1000 }

  _ = table.hear(station)
  expect table.last_heard_in_full(station) == 1000
  expect table.set_time(1599) == 0 and table.recommend(station) == as_hash(136, 10)
  expect table.set_time(1600) == 0 and table.recommend(station) == :in_full(:due)
  expect table.set_time(2799) == 0
  expect table.set_time(2800) == 1
}

test "a change of band needs neither limit, and keeps the allowed lengths" {
  newcomer = call("W9XYZ")
  var table = Table(3, [12, 22])
  for text in ["K1ABC", "ZS6A"] { _ = table.hear(call(text)) }
  expect table.change_band() == 2

  _ = table.hear(newcomer)
  expect table.set_time(1_000_000) == 0
  expect table.recommend(newcomer) == as_hash(3753, 12) and stations(table, 544, 12).is_empty()
}

test "time and a change of band never forget the same station twice" {
  var table = table_with_limits()
  _ = table.hear(call("ZS6A"))
  expect table.set_time(1000) == 0
  _ = table.hear(call("K1ABC"))
  expect table.set_time(1800) == 1
  expect table.change_band() == 1
  expect table.set_time(2800) == 0
}

test "only what's reported after a change of band counts as heard in full, in the same second" {
  friend = call("K1ABC")
  var table = table_with_limits()
  expect table.set_time(50) == 0
  _ = table.hear(friend)
  expect table.change_band() == 1

  _ = table.begin_conversation(friend)
  expect table.last_heard_in_full(friend) is none and table.recommend(friend) == :in_full(:due)
  _ = table.hear(friend)
  expect table.recommend(friend) == as_hash(136, 10)
}

test "a station in a conversation stays through a change of band, but is due" {
  friend = call("K1ABC")
  var table = table_with_limits()
  expect table.set_time(each(0, 50, Int.max_value())) == 0
  for _ in 0..2 { _ = table.begin_conversation(friend) }
  _ = (table.hear(friend), table.hear(call("G4AHA")))
  expect table.change_band() == 1
  expect stations(table, 136, 10) == [friend] and table.conversations(friend) == 2
  expect table.last_heard_in_full(friend) is none and table.recommend(friend) == :in_full(:due)

  _ = table.hear(friend)
  expect table.recommend(friend) == as_hash(136, 10)
  for _ in 0..2 { table.end_conversation(friend) }
  expect table.change_band() == 1 and table.size() == 0
}

test "stations that stay through a change of band still take up room, and are still rivals" {
  (first, second, newcomer) = (call("K1ABC"), call("G4AHA"), call("W9XYZ"))
  var table = table_with_limits(2)
  _ = (table.hear(first), table.hear(second))
  _ = (table.begin_conversation(first), table.begin_conversation(second))
  expect table.change_band() == 0
  expect table.hear(newcomer) fails Full {}
  expect stations(table, 136, 10) == [first, second]

  _ = table.hear(first)
  expect table.recommend(first) == as_hash(544, 12) and table.recommend(second) == :in_full(:due)
  table.end_conversation(second)
  expect table.hear(newcomer) == second and table.recommend(first) == as_hash(136, 10)
}

test "ending a conversation after a change of band starts the lifetime afresh, and it's still due" {
  friend = call("K1ABC")
  var table = table_with_limits()
  _ = (table.hear(friend), table.begin_conversation(friend))
  expect table.change_band() == 0
  expect table.set_time(100) == 0
  table.end_conversation(friend)
  expect table.set_time(1899) == 0 and stations(table, 136, 10) == [friend]
  expect table.recommend(friend) == :in_full(:due)
  expect table.set_time(1900) == 1 and stations(table, 136, 10).is_empty()
}

test "without a repeat interval, a station that stays through a change of band is due" {
  friend = call("K1ABC")
  var table = Table(3, usual_lengths, lifetime: each(none, some(1800)))
  _ = (table.hear(friend), table.begin_conversation(friend))
  expect table.recommend(friend) == as_hash(136, 10)
  expect table.change_band() == 0
  expect table.last_heard_in_full(friend) is none and table.recommend(friend) == :in_full(:due)
  expect stations(table, 136, 10) == [friend]

  _ = table.hear(friend)
  expect table.recommend(friend) == as_hash(136, 10)
  expect table.set_time(1_000_000) == 0 and table.recommend(friend) == as_hash(136, 10)
}
