// A new table, and the wording of its refusals. Each of its other subjects has a file in tests/.
import sim
import tasks
import ./tests/helpers { as_hash, call, stations, usual_lengths }

test "a table that has just been made knows nobody" {
  table = Table(3_000_000, usual_lengths)
  expect table.size() == 0
  for value in [u64(0), 136, 1023] { expect stations(table, value, 10).is_empty() }
  for value in [u64(0), 1] { expect stations(table, value, 1).is_empty() }
  expect table.recommend(call("K1ABC")) == :in_full(:not_remembered)
}

test "a limit of less than a second panics, as a capacity of 0 does" {
  bad = each(0, -1, Int.min_value())
  (capacity, lifetime, repeat_interval) = each((bad, 1, 1), (1, bad, 1), (1, 1, bad))
  sim.allow_panics(1)
  expect tasks.isolated(
    () => Table(capacity, usual_lengths, lifetime, repeat_interval).size()
  ) fails tasks.StopReport { reason: :panic, .. }
}

test "call signs of any shape are stations, and a leading zero makes a different one" {
  var table = Table(3, usual_lengths)
  for text in ["///", "0", "00"] { expect table.hear(call(text)) is none }
  expect table.size() == 3
  expect table.recommend(call("///")) == as_hash(236, 10)
  expect table.recommend(call("0")) == as_hash(632, 10)
  expect table.recommend(call("00")) == as_hash(496, 10)
}

test "a refusal says what's wrong" {
  expect "{Full {}}" == "the table is full, and every station in it is in a conversation"
  expect "{NotInConversation { call: call("k1abc") }}" == "K1ABC isn't in a conversation"
  expect "{EarlierTime { given: 999, now: 1000 }}" == "the time can't go back from 1000 to 999"
}
