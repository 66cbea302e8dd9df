// When a call sign is due to go in full. After a change of band, see changing_band.tests.
import callsigns { Table }
import ./helpers { as_hash, call, table_with_limits, usual_lengths }

test "hearing another station's call sign in full restarts its repeat interval" {
  other = call("W9XYZ")
  var table = table_with_limits()
  _ = table.hear(other)
  expect table.set_time(500) == 0
  _ = table.hear(other)
  expect table.set_time(1099) == 0 and table.recommend(other) == as_hash(938, 10)
  expect table.set_time(1100) == 0 and table.recommend(other) == :in_full(:due)
}

test "without limits, time only says when a call sign was last heard in full" {
  (friend, other) = (call("K1ABC"), call("W9XYZ"))
  var table = Table(3, usual_lengths)
  _ = (table.begin_conversation(friend), table.hear(other))
  expect table.set_time(1_000_000) == 0
  expect table.recommend(friend) == :in_full(:due)
  expect table.recommend(other) == as_hash(938, 10)
  expect table.last_heard_in_full(other) == 0 and table.last_heard_in_full(friend) is none
}

test "without a repeat interval, a station that only began a conversation is due, and is a rival" {
  (friend, other) = (call("K1ABC"), call("G4AHA"))
  var table = Table(3, usual_lengths)
  _ = table.begin_conversation(friend)
  expect table.recommend(friend) == :in_full(:due)
  _ = table.hear(other)
  expect table.recommend(other) == as_hash(547, 12)

  table.end_conversation(friend)
  expect table.recommend(friend) == :in_full(:due)
  _ = table.hear(friend)
  expect table.recommend(friend) == as_hash(544, 12)
}

test "without a repeat interval, a forgotten station that comes back in a conversation is due" {
  friend = call("K1ABC")
  var table = Table(3, usual_lengths, lifetime: 1800)
  _ = table.hear(friend)
  expect table.set_time(1800) == 1
  _ = table.begin_conversation(friend)
  expect table.recommend(friend) == :in_full(:due)

  _ = table.hear(friend)
  expect table.set_time(100_000) == 0 and table.recommend(friend) == as_hash(136, 10)
}

test "without a repeat interval, a dropped station that comes back in a conversation is due" {
  (friend, other) = (call("K1ABC"), call("W9XYZ"))
  var table = Table(1, usual_lengths)
  _ = table.hear(friend)
  expect table.hear(other) == friend and table.last_heard_in_full(friend) is none
  expect table.begin_conversation(friend) == other
  expect table.last_heard_in_full(friend) is none and table.recommend(friend) == :in_full(:due)
  expect table.recommend(other) == :in_full(:not_remembered)
}
