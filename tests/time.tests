// Setting the time, and forgetting the stations whose lifetime is over.
import callsigns { EarlierTime, Table }
import ./helpers { as_hash, call, stations, table_with_limits, usual_lengths }

test "an earlier time is refused, and the same one isn't" {
  var table = Table(3, usual_lengths)
  expect table.set_time(-1) fails EarlierTime { given: -1, now: 0 }
  expect table.set_time(1000) == 0
  earlier = each(999, 0, -1, Int.min_value())
  expect table.set_time(earlier) fails EarlierTime(e) and e.given == earlier and e.now == 1000

  _ = table.hear(call("K1ABC"))
  expect table.last_heard_in_full(call("K1ABC")) == 1000
  expect table.set_time(1000) == 0
}

test "the time can go to the last second, and never back" {
  (first, second) = (call("K1ABC"), call("ZS6A"))
  var table = table_with_limits()
  expect table.set_time(1000) == 0
  _ = table.hear(first)
  for earlier in [999, -1] { expect table.set_time(earlier) fails EarlierTime { .. } }
  expect table.set_time(1000) == 0
  _ = table.hear(second)
  expect table.last_heard_in_full(second) == 1000

  expect table.set_time(Int.max_value()) == 2
  _ = table.hear(first)
  expect table.recommend(first) == as_hash(136, 10)
  expect table.set_time(Int.max_value()) == 0
}

test "a station that has gone quiet is forgotten, and makes no hash ambiguous" {
  (first, second) = (call("K1ABC"), call("G4AHA"))
  var table = table_with_limits()
  _ = table.hear(first)
  expect table.set_time(1500) == 0
  _ = table.hear(second)
  expect table.set_time(1799) == 0
  expect stations(table, 136, 10) == [first, second]
  expect table.recommend(second) == as_hash(547, 12)

  expect table.set_time(1800) == 1 and table.size() == 1
  expect stations(table, 136, 10) == [second] and stations(table, 544, 12).is_empty()
  expect table.recommend(second) == as_hash(136, 10)
  expect table.recommend(first) == :in_full(:not_remembered)
  expect table.last_heard_in_full(first) is none
}

test "the lifetime can be shorter than the repeat interval" {
  (other, friend) = (call("K1ABC"), call("W9XYZ"))
  var table = Table(3, usual_lengths, lifetime: 100, repeat_interval: 600)
  _ = (table.hear(other), table.hear(friend), table.begin_conversation(friend))
  expect table.set_time(99) == 0 and table.recommend(other) == as_hash(136, 10)
  expect table.set_time(100) == 1 and table.recommend(other) == :in_full(:not_remembered)
  expect table.recommend(friend) == as_hash(938, 10)
  expect table.set_time(600) == 0 and table.recommend(friend) == :in_full(:due)
}

test "the shortest limits run out after one second" {
  (other, friend) = (call("K1ABC"), call("W9XYZ"))
  var table = Table(3, usual_lengths, lifetime: 1, repeat_interval: 1)
  _ = (table.hear(other), table.hear(friend), table.begin_conversation(friend))
  expect table.set_time(0) == 0 and table.recommend(other) == as_hash(136, 10)
  expect table.set_time(1) == 1 and table.recommend(other) == :in_full(:not_remembered)
  expect table.recommend(friend) == :in_full(:due)
}

test "the longest limits run out at the last second, for a station heard at 0" {
  (early, late, longest) = (call("K1ABC"), call("W9XYZ"), Int.max_value())
  var table = Table(3, usual_lengths, lifetime: longest, repeat_interval: longest)
  _ = table.hear(early)
  expect table.set_time(1) == 0
  _ = table.hear(late)
  expect table.set_time(longest - 1) == 0 and table.recommend(early) == as_hash(136, 10)
  expect table.set_time(longest) == 1 and not table.remembers(early)
  expect table.recommend(late) == as_hash(938, 10)
}
