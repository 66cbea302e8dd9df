// What beginning and ending a conversation do for a station.
import callsigns { NotInConversation, Table }
import ./helpers { as_hash, call, stations, table_with_limits, usual_lengths }

test "a station is kept until its last conversation ends" {
  friend = call("K1ABC")
  var table = Table(2, usual_lengths)
  for _ in 0..2 { _ = table.begin_conversation(friend) }
  table.end_conversation(friend)
  for n in 0..100 { expect table.hear(call("W{n}XYZ")) != friend }

  // It now counts as just heard, so the other station goes first.
  table.end_conversation(friend)
  expect table.hear(call("G4ABC")) == call("W99XYZ")
  expect table.hear(call("ZS6A")) == friend
}

test "a station in a conversation outlasts its lifetime, and is a rival even when it's due" {
  (friend, other) = (call("K1ABC"), call("G4AHA"))
  var table = table_with_limits()
  _ = table.begin_conversation(friend)
  expect table.recommend(friend) == :in_full(:due) and table.last_heard_in_full(friend) is none

  _ = table.hear(friend)
  expect table.set_time(599) == 0 and table.recommend(friend) == as_hash(136, 10)
  expect table.set_time(600) == 0 and table.recommend(friend) == :in_full(:due)
  expect table.set_time(100_000) == 0 and stations(table, 136, 10) == [friend]

  _ = table.hear(other)
  expect table.recommend(other) == as_hash(547, 12)
  _ = table.hear(friend)
  expect table.recommend(friend) == as_hash(544, 12) and table.last_heard_in_full(friend) == 100_000
}

test "ending the last conversation starts the lifetime afresh, but not the repeat interval" {
  friend = call("W9XYZ")
  var table = table_with_limits()
  _ = table.hear(friend)
  expect table.set_time(700) == 0
  for _ in 0..2 { _ = table.begin_conversation(friend) }
  expect table.recommend(friend) == :in_full(:due)

  for time in [3000, 5000] {
    expect table.set_time(time) == 0
    table.end_conversation(friend)
  }

  expect table.recommend(friend) == :in_full(:due) and table.last_heard_in_full(friend) == 0
  expect table.set_time(6799) == 0 and stations(table, 938, 10) == [friend]
  expect table.set_time(6800) == 1 and stations(table, 938, 10).is_empty()
}

test "a conversation that never began can't be ended" {
  station = call(each("K1ABC", "W9XYZ"))
  var table = Table(2, usual_lengths)
  _ = table.hear(call("K1ABC"))
  expect table.end_conversation(station) fails NotInConversation(e) and e.call == station
}

test "failing to end a conversation doesn't count as hearing the station" {
  (first, second, third) = (call("K1ABC"), call("W9XYZ"), call("ZS6A"))
  var table = table_with_limits(2)
  _ = (table.hear(first), table.hear(second))
  expect table.set_time(1000) == 0
  expect table.end_conversation(first) fails NotInConversation { .. }
  expect table.hear(third) == first

  expect table.end_conversation(second) fails NotInConversation { .. }
  expect table.set_time(1800) == 1 and not table.remembers(second) and table.remembers(third)
}
