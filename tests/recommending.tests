// Which hash to send, or else why a call sign goes in full. When it's due is in due.tests.
import callsigns { ShortHash, Table }
import ./helpers { call, calls_starting_with, stations }
import ./model { hash_value }

test "the recommended hash grows as rivals are heard, and shrinks when they're dropped" {
  mine = call("K1ABC")
  var table = Table(3, [22, 10, 12, 10])
  expect table.recommend(mine) == :in_full(:not_remembered)

  // The rivals share 10 and 12 bits with K1ABC, and the last two push them out.
  for (text, length) in [("K1ABC", 10), ("G4AHA", 12), ("G4EZN", 22), ("W9XYZ", 22), ("ZS6A", 10)] {
    _ = table.hear(mine)
    _ = table.hear(call(text))
    expect table.recommend(mine) == :hash(ShortHash.of(mine, length))
  }
}

test "a call sign goes in full if no allowed length tells it from another" {
  twins = calls_starting_with(54, 0, 3)[1..]
  expect hash_value(twins[0], 63) == hash_value(twins[1], 63)

  var short = Table(2, [10, 63]), long = Table(2, [10, 64])
  for twin in twins { _ = (short.hear(twin), long.hear(twin)) }
  for twin in twins {
    expect short.recommend(twin) == :in_full(:ambiguous_at_every_length)
    expect long.recommend(twin) == :hash(ShortHash.of(twin, 64))
  }
}

test "a rival is noticed across a long run of vacant slots" {
  calls = calls_starting_with(2, 0, 1) + calls_starting_with(2, 1, 1)
  var table = Table(1000, [1, 2])
  for station in calls { _ = table.hear(station) }
  for station in calls {
    expect table.recommend(station) == :hash(ShortHash.of(station, 2))
  }

  expect stations(table, 0, 1) == calls
}

test "being due comes before being ambiguous at every length" {
  (first, second) = (call("K1ABC"), call("G4AHA"))
  var table = Table(3, [10], repeat_interval: 600)
  _ = (table.hear(first), table.hear(second))
  expect table.set_time(599) == 0
  expect table.recommend(first) == :in_full(:ambiguous_at_every_length)
  expect table.set_time(600) == 0
  expect table.recommend(first) == :in_full(:due)
  expect table.set_time(1_000_000) == 0
  expect stations(table, 136, 10) == [first, second]
}

test "without a repeat interval, the reasons for going in full keep their order" {
  (friend, other) = (call("K1ABC"), call("G4AHA"))
  var table = Table(3, [10])
  _ = (table.hear(other), table.begin_conversation(friend))
  expect table.recommend(friend) == :in_full(:due)
  expect table.recommend(other) == :in_full(:ambiguous_at_every_length)
  expect table.recommend(call("W9XYZ")) == :in_full(:not_remembered)

  _ = table.hear(friend)
  expect table.recommend(friend) == :in_full(:ambiguous_at_every_length)
}
