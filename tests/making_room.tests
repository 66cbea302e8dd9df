// Who is dropped from a full table, and when a newcomer is refused.
import callsigns { Full, Table }
import ./helpers { as_hash, call, stations, table_with_limits, usual_lengths }

test "the station that has gone unheard for longest makes room" {
  var table = Table(2, usual_lengths)
  for text in ["K1ABC", "W9XYZ", "k1abc"] { expect table.hear(call(text)) is none }
  expect table.size() == 2 and table.capacity() == 2

  expect table.hear(call("G4ABC")) == call("W9XYZ")
  expect table.remembers(call("K1ABC")) and table.remembers(call("G4ABC"))
  expect not table.remembers(call("W9XYZ"))
}

test "stations heard in the same second are dropped in order, and a forgotten one leaves room" {
  friend = call("ZS6A")
  var table = table_with_limits(2)
  expect table.set_time(50) == 0
  for text in ["W9XYZ", "K1ABC", "W9XYZ"] { _ = table.hear(call(text)) }
  expect table.begin_conversation(friend) == call("K1ABC")
  expect table.last_heard_in_full(friend) is none and table.recommend(friend) == :in_full(:due)

  expect table.set_time(1850) == 1 and not table.remembers(call("W9XYZ"))
  expect table.hear(call("G4AHA")) is none and table.size() == 2
}

test "asking about a station doesn't count as hearing it" {
  (first, second) = (call("K1ABC"), call("W9XYZ"))
  var table = table_with_limits(2)
  _ = (table.hear(first), table.hear(second))
  expect table.set_time(500) == 0
  expect stations(table, 136, 10) == [first] and table.recommend(first) == as_hash(136, 10)
  expect table.last_heard_in_full(first) == 0
  expect table.hear(call("ZS6A")) == first

  expect table.set_time(1799) == 0 and stations(table, 938, 10) == [second]
  expect table.set_time(1800) == 1 and stations(table, 938, 10).is_empty()
}

test "a newcomer is refused if every station is in a conversation" {
  var table = Table(1, usual_lengths)
  _ = table.begin_conversation(call("K1ABC"))
  expect table.hear(call("W9XYZ")) fails Full {}
  expect table.begin_conversation(call("W9XYZ")) fails Full {}
  expect table.hear(call("K1ABC")) is none
  expect table.conversations(call("K1ABC")) == 1 and not table.remembers(call("W9XYZ"))
}

test "a station that was refused is nobody's rival, and comes in later as a newcomer" {
  (friend, refused) = (call("K1ABC"), call("G4AHA"))
  var table = table_with_limits(1)
  _ = (table.hear(friend), table.begin_conversation(friend))
  expect table.set_time(100) == 0
  expect table.hear(refused) fails Full {}
  expect stations(table, 136, 10) == [friend] and table.recommend(friend) == as_hash(136, 10)
  expect table.recommend(refused) == :in_full(:not_remembered)

  table.end_conversation(friend)
  expect table.begin_conversation(refused) == friend
  expect table.last_heard_in_full(refused) is none and table.recommend(refused) == :in_full(:due)
}
