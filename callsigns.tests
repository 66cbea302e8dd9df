import ./helpers { Pick, crowded_calls }
import ./model { Model }

fn call(text: Str) -> CallSign { CallSign.parse(text) }

test "the station that has gone unheard for longest makes room" {
  var table = Table(2)
  for text in ["K1ABC", "W9XYZ", "k1abc"] { expect table.hear(call(text)) is none }
  expect table.size() == 2 and table.capacity() == 2

  expect table.hear(call("G4ABC")) == call("W9XYZ")
  expect table.remembers(call("K1ABC")) and table.remembers(call("G4ABC"))
  expect not table.remembers(call("W9XYZ"))
}

type SmallCapacity = Int where 1 <= it <= 20

test "the table agrees with a plain list" (capacity: SmallCapacity, picks: List<Pick>) {
  calls = crowded_calls()
  var table = Table(capacity), model = Model { capacity }
  for pick in picks {
    expect table.hear(calls[pick]) == model.hear(calls[pick])
    expect table.size() == model.stations.size
    for other in calls { expect table.remembers(other) == model.stations.has(other) }
  }
}
