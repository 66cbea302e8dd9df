// Checks the built package's answers and speed, with room for about as many stations as there are
// hams. `main` lists the checks, and test/memory.sh checks the memory.
import callsigns { CallSign, ShortHash, Table }
import random
import /tests/helpers { check, nth_call, stations }

const capacity = 3_000_000
const talking = 1000

fn main() {
  check_turning_over()
  check_nearly_empty_table()
  check_forgetting()
  check_changing_band()
  check_filling_from_another_table()
}

// Hears twice as many stations as there's room for, while a few stay in conversations.
fn check_turning_over() {
  var table = Table(capacity, [10, 22, 64])
  for n in 0..talking { _ = table.begin_conversation(nth_call(n)) }
  for n in talking..2 * capacity {
    oldest = if n < capacity { none } else { some(nth_call(n - capacity + talking)) }
    check(table.hear(nth_call(n)) == oldest, "the wrong station was dropped")
  }

  for n in 0..talking {
    check(table.recommend(nth_call(n)) == :in_full(:due), "a station unheard in full isn't due")
    _ = table.hear(nth_call(n))
  }

  remembered = List.filled_by(capacity, n => nth_call(if n < talking { n } else { n + capacity }))
  check_every_lookup(table, remembered)
}

// Compares what each 22-bit hash resolves to, and each recommendation, with a plain count.
fn check_every_lookup(table: Table, remembered: [CallSign]) {
  var counts = List.filled(1 << 22, 0)
  for call in remembered { counts[Int(ShortHash.of(call, 22).value)] += 1 }

  for value, count in counts {
    check(stations(table, u64(value), 22).size == count, "a hash has the wrong number of stations")
  }

  for call in remembered {
    length = if counts[Int(ShortHash.of(call, 22).value)] == 1 { 22 } else { 64 }
    check(
      table.recommend(call) == :hash(ShortHash.of(call, length)),
      "the wrong hash was recommended",
    )
  }
}

// These lookups take a few milliseconds in all, or over half a minute if they cross the array.
fn check_nearly_empty_table() {
  var table = Table(capacity, [22])
  only = nth_call(0)
  _ = table.hear(only)

  deadline = Clock.monotonic() + 5s
  for _ in 0..20_000 {
    :hash(hash) = table.recommend(only) else panic("no hash was recommended")
    check(table.resolve(hash) is :station(_), "a recommended hash wasn't resolved")
    check(Clock.monotonic() < deadline, "lookups scan far more than their hash's stretch")
  }
}

// Each of the two timed parts takes a small fraction of its limit, or hours if it crosses the
// table.
fn check_forgetting() {
  var table = Table(capacity, [10, 12, 22], lifetime: 1800, repeat_interval: 600)
  for n in 0..capacity { _ = table.hear(nth_call(n)) }

  var deadline = Clock.monotonic() + 1s
  for _ in 0..1000 {
    for _ in 0..1000 {
      check(table.set_time(1799) == 0, "a station was forgotten early")
    }

    check(Clock.monotonic() < deadline, "setting the time is slow when it forgets nobody")
  }

  check(table.set_time(1800) == capacity and table.size() == 0, "a station wasn't forgotten")
  for n in 0..capacity {
    check(table.hear(nth_call(capacity + n)) is none, "a station was dropped")
  }

  // Stations that are in a conversation aren't looked at either.
  for n in 0..capacity { _ = table.begin_conversation(nth_call(capacity + n)) }
  deadline = Clock.monotonic() + 20s
  for n in 0..1_000_000 {
    table.end_conversation(nth_call(capacity + n))
    check(table.set_time(1800 * (n + 2)) == 1, "the wrong number of stations was forgotten")
    check(Clock.monotonic() < deadline, "setting the time is slow when it forgets one station")
  }
}

fn check_changing_band() {
  var table = Table(capacity, [10, 12, 22], lifetime: 1800, repeat_interval: 600)
  for n in 0..capacity { _ = table.hear(nth_call(n)) }

  deadline = Clock.monotonic() + 5s
  check(table.change_band() == capacity and table.size() == 0, "a station wasn't forgotten")
  check(Clock.monotonic() < deadline, "a change of band is slow")
  for n in 0..capacity {
    check(not table.remembers(nth_call(n)), "a station from the old band is remembered")
    check(table.hear(nth_call(capacity + n)) is none, "a station was dropped")
  }
}

// This takes a fraction of a second, or far longer than its limit if the table gets crowded.
fn check_quick_to_hear(calls: [CallSign], room: Int, how: Str) {
  var table = Table(room, [22])
  deadline = Clock.monotonic() + 10s
  for call in calls {
    _ = table.hear(call)
    if Clock.monotonic() >= deadline { panic("filling a table is slow {how}") }
  }

  check(table.size() == min(calls.size, room), "a station wasn't remembered")
}

fn check_filling_from_another_table() {
  var source = Table(capacity, [22])
  for n in 0..capacity { _ = source.hear(nth_call(n)) }

  var all = stations(source, 0, 1) + stations(source, 1, 1)
  neighbors = stations(source, 5, 3)
  check(all.size == capacity and neighbors.size > capacity / 10, "too few candidates")

  check_quick_to_hear(all, capacity, "with room for them all")
  check_quick_to_hear(all.sorted_by(call => call.packed), capacity / 10, "in order of number")
  var rng = random.new(1)
  rng.shuffle(edit all)
  check_quick_to_hear(all, capacity / 10, "after shuffling")
  check_quick_to_hear(neighbors, capacity, "with one hash's candidates")
}
