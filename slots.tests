import ./tests/helpers { Pick, calls_starting_with, crowded_calls, look_alike }

// What the scans rely on.
fn Slots.expect_sound(self) {
  hashes = @calls.filter(packed => packed != vacant).map(packed => full_hash(packed))
  expect hashes.is_sorted() and Set.of(hashes).size == hashes.size
  expect @calls.last() == vacant
  for at, packed in @calls {
    if packed == vacant { continue }
    start = home(full_hash(packed), @home_shift)
    expect start <= at and not @calls[start..at].has(vacant)
  }
}

type SmallCapacity = Int where 1 <= it <= 24

test "the array agrees with a Map, and stays in order" (
  capacity: SmallCapacity,
  picks: List<Pick>,
) {
  calls = crowded_calls()
  var slots = Slots(capacity), model = Map<CallSign, StationId>()
  for step, pick in picks {
    call = calls[pick]
    if model.swap_remove(call) is not none {
      slots.remove(call)
    } else if model.size < capacity {
      slots.insert(call, u32(step))
      model[call] = u32(step)
    }

    slots.expect_sound()
    for other in calls { expect slots.id_of(other) == model.get(other) }
  }
}

test "every station can have the first home, or the last" {
  capacity = each(1, 2, 3, 64, 65)
  calls = calls_starting_with(20, each(0, (1 << 20) - 1), capacity)
  var slots = Slots(capacity)
  for id, call in reverse calls { slots.insert(call, u32(id)) }
  slots.expect_sound()

  for id, call in calls {
    expect slots.id_of(call) == u32(id)
    slots.remove(call)
  }

  expect slots.calls.all(packed => packed == vacant)
}

// A capacity that's a power of two has the fewest homes for each station.
test "call signs that look alike lie close to their homes" {
  prefix = each("K1", "DL4")
  suffix = each("", "/P", "/MM", "/QRP", "/VE3/P")
  capacity = 1 << 14
  var slots = Slots(capacity)
  for n in 0..capacity { slots.insert(look_alike(prefix, n, suffix), u32(n)) }

  // A random hash would seldom put any of them more than 16 slots away.
  for at, packed in slots.calls {
    if packed != vacant { expect at - home(full_hash(packed), slots.home_shift) <= 16 }
  }
}
