// Times each of the table's calls, on a table that's full, and lookups on one that's nearly empty.
import callsigns { CallSign, ShortHash, Table }
import random

const calls_per_case = 2_000_000

// Distinct call signs of the usual shape, such as "DL4ABC".
fn station(n: Int) -> CallSign {
  letters = "ABCDEFGHIJKLMNOPQRSTUVWXYZ"
  (prefix, digit, suffix) = (n % 676, n / 676 % 10, n / 6760)
  CallSign.parse([
    letters[prefix / 26],
    letters[prefix % 26],
    "0123456789"[digit],
    letters[suffix / 676],
    letters[suffix / 26 % 26],
    letters[suffix % 26],
  ])
}

// The count is printed so that the compiler can't drop the work.
fn time<E>(name: Str, calls: [CallSign], action: fn(CallSign) -> Bool fails E) fails E {
  start = Clock.monotonic()
  var count = 0
  for call in calls { count += Int(action(call)) }
  nanoseconds = (Clock.monotonic() - start).float_seconds() * 1e9 / F64(calls.size)
  Console.print("  {name.pad_end(20)}{nanoseconds.to_fixed(1).pad_start(10)} ns  ({count} true)")
}

// With one station in a large table, a lookup crosses all the vacant slots that belong to its hash.
fn time_nearly_empty(capacity: Int) {
  Console.print("1 station, with room for {capacity.with_commas()}")
  only = station(0)
  for length in [1, 4, 10, 22] {
    var table = Table(capacity, [length])
    _ = table.hear(only)
    calls = List.filled(1000, only)
    time(
      "resolve {length} bits",
      calls,
      call => table.resolve(ShortHash.of(call, length)) is :station(_),
    )

    time("recommend {length} bits", calls, call => table.recommend(call) is :hash(_))
  }
}

// One station is heard each second, so that each new second forgets one.
fn time_with_limits(capacity: Int, known: [CallSign]) {
  var table = Table(capacity, [10, 12, 22, 32], lifetime: capacity, repeat_interval: capacity)
  var now = 0
  for n in 0..capacity {
    now += 1
    _ = table.set_time(now)
    _ = table.hear(station(n))
  }

  time("recommend, not due", known, call => table.recommend(call) is :hash(_))
  time("set the same time", known, _ => table.set_time(now) == 0)
  time("forget and hear", List.filled_by(calls_per_case, n => station(capacity + n)), call => {
    now += 1
    table.set_time(now) == 1 and table.hear(call) is none
  })
}

fn main() {
  var rng = random.new(1)
  for capacity in [1000, 100_000, 3_000_000] {
    Console.print("{capacity.with_commas()} stations")
    var table = Table(capacity, [10, 12, 22, 32])
    for n in 0..capacity { _ = table.hear(station(n)) }

    known = List.filled_by(calls_per_case, _ => station(rng.below(capacity)))
    for length in [10, 22, 32] {
      time(
        "resolve {length} bits",
        known,
        call => table.resolve(ShortHash.of(call, length)) is :station(_),
      )
    }

    time("recommend", known, call => table.recommend(call) is :hash(hash) and hash.length <= 22)
    time("hear again", known, call => table.hear(call) is none)
    newcomers = List.filled_by(calls_per_case, n => station(capacity + n))
    time("hear and drop", newcomers, call => table.hear(call) is not none)
    time_with_limits(capacity, known)
  }

  for capacity in [1000, 100_000, 3_000_000] { time_nearly_empty(capacity) }
}
