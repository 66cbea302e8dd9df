// Which stations a hash stands for.
import callsigns { Table }
import ./helpers { as_hash, call, calls_starting_with, stations, usual_lengths }

test "a hash gives one station, the competing ones, or none" {
  // These two have the same first 10 bits, and differ in the next two.
  (first, second) = (call("K1ABC"), call("G4AHA"))
  var table = Table(10, usual_lengths)
  expect stations(table, 136, 10).is_empty()

  _ = table.hear(first)
  expect stations(table, 136, 10) == [first]

  _ = table.hear(second)
  expect stations(table, 136, 10) == [first, second]
  expect stations(table, 547, 12) == [second]
  expect stations(table, 938, 10).is_empty()
}

test "every candidate is given, even if that's the whole table" {
  value = each(u64(0), 500, 1023)
  calls = calls_starting_with(10, value, 300)
  var table = Table(300, usual_lengths)
  for station in reverse calls { _ = table.hear(station) }
  expect stations(table, value, 10) == calls
}

test "a hash resolves at a length that the table doesn't allow for sending" {
  (first, second) = (call("K1ABC"), call("G4AHA"))
  var table = Table(3, [22])
  _ = (table.hear(first), table.hear(second))
  expect stations(table, 136, 10) == [first, second]
  expect stations(table, 272, 11) == [first] and stations(table, 273, 11) == [second]
  expect table.recommend(first) == as_hash(557_058, 22)
}

test "a station that was dropped makes no hash ambiguous" {
  (first, second) = (call("K1ABC"), call("G4AHA"))
  var table = Table(2, usual_lengths)
  for station in [first, second] { _ = table.hear(station) }
  expect stations(table, 136, 10) == [first, second]
  expect stations(table, 544, 12) == [first]

  expect table.hear(call("W9XYZ")) == first
  expect stations(table, 136, 10) == [second]
  expect table.recommend(second) == as_hash(136, 10)
  expect table.recommend(first) == :in_full(:not_remembered)
}
