import ./helpers { Pick, calls_starting_with, crowded_calls }
import ./model { Model, hash_value }

fn call(text: Str) -> CallSign { CallSign.parse(text) }

test "the station that has gone unheard for longest makes room" {
  var table = Table(2)
  for text in ["K1ABC", "W9XYZ", "k1abc"] { expect table.hear(call(text)) is none }
  expect table.size() == 2 and table.capacity() == 2

  expect table.hear(call("G4ABC")) == call("W9XYZ")
  expect table.remembers(call("K1ABC")) and table.remembers(call("G4ABC"))
  expect not table.remembers(call("W9XYZ"))
}

test "a hash gives one station, the competing ones, or none" {
  // These two have the same first 10 bits, and differ in the next two.
  (first, second) = (call("K1ABC"), call("G4AHA"))
  var table = Table(10)
  expect table.resolve(ShortHash.of(first, 10)) is :unknown

  _ = table.hear(first)
  expect table.resolve(ShortHash.of(second, 10)) is :station(found) and found == first

  _ = table.hear(second)
  expect table.resolve(ShortHash.of(first, 10)) is :ambiguous(both)
    and both.list() == [first, second]
  expect table.resolve(ShortHash.of(second, 12)) is :station(other) and other == second
  expect table.resolve(ShortHash.of(call("W9XYZ"), 10)) is :unknown
}

test "every candidate is given, even if that's the whole table" {
  value = each(u64(0), 500, 1023)
  calls = calls_starting_with(10, value, 300)
  var table = Table(300)
  for station in reverse calls { _ = table.hear(station) }
  expect table.resolve(ShortHash { length: 10, value }) is :ambiguous(all) and all.list() == calls
}

fn expect_same_matches(table: Table, model: Model, length: HashLength, value: u64) {
  expected = model.matches(length, value).sorted_by(station => hash_value(station, 64))
  match table.resolve(ShortHash { length, value }) {
    :unknown => expect expected.is_empty()
    :station(station) => expect expected == [station]
    :ambiguous(candidates) => expect expected.size >= 2 and candidates.list() == expected
  }
}

type SmallCapacity = Int where 1 <= it <= 20

test "the table agrees with a plain list" (capacity: SmallCapacity, picks: List<Pick>) {
  calls = crowded_calls()
  var table = Table(capacity), model = Model { capacity }
  for pick in picks {
    expect table.hear(calls[pick]) == model.hear(calls[pick])
    expect table.size() == model.stations.size
    for other in calls { expect table.remembers(other) == model.stations.has(other) }
  }

  for other in calls {
    for length in 1..=64 {
      expect_same_matches(table, model, length, hash_value(other, length))
    }
  }
}
