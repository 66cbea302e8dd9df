// Checks the built package's answers and speed, with room for about as many stations as there are
// hams. `main` lists the checks, and test/memory.sh checks the memory.
import callsigns { CallSign, ShortHash, Table }
import random

const capacity = 3_000_000
const talking = 1000

// Distinct call signs of about seven characters.
fn station(n: Int) -> CallSign { CallSign { packed: u64(3_000_000_000 + n * n) } }

fn check(holds: Bool, what: Str) {
  if not holds { panic("{what}") }
}

fn main() {
  check_turning_over()
  check_nearly_empty_table()
  check_forgetting()
  check_changing_band()
  check_filling_from_another_table()
}

// Hears twice as many stations as there's room for, while a few stay in conversations.
fn check_turning_over() {
  var table = Table(capacity, [10, 22, 64])
  for n in 0..talking { _ = table.begin_conversation(station(n)) }
  for n in talking..2 * capacity {
    oldest = if n < capacity { none } else { some(station(n - capacity + talking)) }
    check(table.hear(station(n)) == oldest, "the wrong station was dropped")
  }

  for n in 0..talking {
    check(table.recommend(station(n)) == :in_full(:due), "a station unheard in full isn't due")
    _ = table.hear(station(n))
  }

  remembered = List.filled_by(capacity, n => station(if n < talking { n } else { n + capacity }))
  check_every_lookup(table, remembered)
}

// Compares what each 22-bit hash resolves to, and each recommendation, with a plain count.
fn check_every_lookup(table: Table, remembered: [CallSign]) {
  var counts = List.filled(1 << 22, 0)
  for call in remembered { counts[Int(ShortHash.of(call, 22).value)] += 1 }

  for value, count in counts {
    found = match table.resolve(ShortHash { length: 22, value: u64(value) }) {
      :unknown => 0
      :station(_) => 1
      :ambiguous(candidates) => candidates.count()
    }

    check(found == count, "a hash has the wrong number of stations")
  }

  for call in remembered {
    length = if counts[Int(ShortHash.of(call, 22).value)] == 1 { 22 } else { 64 }
    check(
      table.recommend(call) == :hash(ShortHash.of(call, length)),
      "the wrong hash was recommended",
    )
  }
}

// These lookups take a few milliseconds in all, or over half a minute if they cross the array.
fn check_nearly_empty_table() {
  var table = Table(capacity, [22])
  only = station(0)
  _ = table.hear(only)

  deadline = Clock.monotonic() + 5s
  for _ in 0..20_000 {
    :hash(hash) = table.recommend(only) else panic("no hash was recommended")
    check(table.resolve(hash) is :station(_), "a recommended hash wasn't resolved")
    check(Clock.monotonic() < deadline, "lookups scan far more than their hash's stretch")
  }
}

// Each of the two timed parts takes a small fraction of its limit, or hours if it crosses the
// table.
fn check_forgetting() {
  var table = Table(capacity, [10, 12, 22], lifetime: 1800, repeat_interval: 600)
  for n in 0..capacity { _ = table.hear(station(n)) }

  var deadline = Clock.monotonic() + 1s
  for _ in 0..1000 {
    for _ in 0..1000 {
      check(table.set_time(1799) == 0, "a station was forgotten early")
    }

    check(Clock.monotonic() < deadline, "setting the time is slow when it forgets nobody")
  }

  check(table.set_time(1800) == capacity and table.size() == 0, "a station wasn't forgotten")
  for n in 0..capacity {
    check(table.hear(station(capacity + n)) is none, "a station was dropped")
  }

  // Stations that are in a conversation aren't looked at either.
  for n in 0..capacity { _ = table.begin_conversation(station(capacity + n)) }
  deadline = Clock.monotonic() + 20s
  for n in 0..1_000_000 {
    table.end_conversation(station(capacity + n))
    check(table.set_time(1800 * (n + 2)) == 1, "the wrong number of stations was forgotten")
    check(Clock.monotonic() < deadline, "setting the time is slow when it forgets one station")
  }
}

fn check_changing_band() {
  var table = Table(capacity, [10, 12, 22], lifetime: 1800, repeat_interval: 600)
  for n in 0..capacity { _ = table.hear(station(n)) }

  deadline = Clock.monotonic() + 5s
  check(table.change_band() == capacity and table.size() == 0, "a station wasn't forgotten")
  check(Clock.monotonic() < deadline, "a change of band is slow")
  for n in 0..capacity {
    check(not table.remembers(station(n)), "a station from the old band is remembered")
    check(table.hear(station(capacity + n)) is none, "a station was dropped")
  }
}

fn candidates(table: Table, length: Int, value: u64) -> List<CallSign> {
  :ambiguous(all) = table.resolve(ShortHash { length, value }) else panic("too few candidates")
  all.list()
}

// This takes a fraction of a second, or far longer than its limit if the table gets crowded.
fn check_quick_to_hear(calls: [CallSign], room: Int, how: Str) {
  var table = Table(room, [22])
  deadline = Clock.monotonic() + 10s
  for call in calls {
    _ = table.hear(call)
    if Clock.monotonic() >= deadline { panic("filling a table is slow {how}") }
  }

  check(table.size() == min(calls.size, room), "a station wasn't remembered")
}

fn check_filling_from_another_table() {
  var source = Table(capacity, [22])
  for n in 0..capacity { _ = source.hear(station(n)) }

  var all = candidates(source, 1, 0) + candidates(source, 1, 1)
  check_quick_to_hear(all, capacity, "with room for them all")
  check_quick_to_hear(all.sorted_by(call => call.packed), capacity / 10, "in order of number")
  var rng = random.new(1)
  rng.shuffle(edit all)
  check_quick_to_hear(all, capacity / 10, "after shuffling")
  check_quick_to_hear(candidates(source, 3, 5), capacity, "with one hash's candidates")
}
