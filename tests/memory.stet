// Makes one table with the capacity that it's given, and checks that all of the table's memory is
// resident from then on, as stations are dropped, or else as they're forgotten by time and by a
// change of band. test/memory.sh runs this. It can't be in test/ itself, where each program is run
// without arguments.
import callsigns { CallSign, Period, ShortHash, Table }
import io
import ./helpers { call_with_full_hash, check, nth_call, stations }

// Room for this script's own code, stack and buffers.
const slack = 64 * 1024

// Each of a table's three lists may be rounded up to a whole number of 2 MB pages.
const max_rounding = 3 * (2 << 20)

fn resident_bytes() -> Int {
  // Linux counts the pages when this is read. The figure in /proc/self/status can lag behind.
  report = io.read_text("/proc/self/smaps_rollup")
  line = report.lines().first_where(line => line.starts_with("Rss:")) else panic("no Rss line")
  1024 * (line.words().get(1)?.to_int() else panic("no number in the Rss line"))
}

fn check_no_growth(made: Int, after: Str) {
  growth = resident_bytes() - made
  check(growth <= slack, "memory had grown by {growth.with_commas()} bytes after {after}")
}

// Also returns how much memory is resident just after the table is made.
fn make_table(
  capacity: Int,
  lifetime: Period? = none,
  repeat_interval: Period? = none,
) -> (Table, Int) {
  _ = resident_bytes()  // The first reading takes some memory of its own.
  before = resident_bytes()
  table = Table(capacity, [10, 12, 22], lifetime, repeat_interval)
  made = resident_bytes()

  // These are README.md's figures. The lower one covers memory that no call below happens to use.
  check(
    76 * capacity - slack <= made - before <= 100 * capacity + max_rounding,
    "making the table took {(made - before).with_commas()} bytes",
  )

  (table, made)
}

fn check_forgetting(capacity: Int) {
  var (table, made) = make_table(capacity, lifetime: 1800, repeat_interval: 600)
  for n in 0..capacity { _ = table.hear(nth_call(n)) }
  check(table.set_time(1800) == capacity, "a station wasn't forgotten")
  for n in capacity..2 * capacity {
    check(table.hear(nth_call(n)) is none, "a station was dropped")
  }

  check_no_growth(made, "forgetting every station and hearing others")

  check(table.change_band() == capacity, "a station outlasted a change of band")
  for n in 2 * capacity..3 * capacity {
    check(table.hear(nth_call(n)) is none, "a station was dropped on the new band")
  }

  check_no_growth(made, "changing band and hearing others")

  // This also keeps the table from being freed before it's measured.
  check(table.size() == capacity, "the table isn't full")
}

fn check_dropping(capacity: Int) {
  var (table, made) = make_table(capacity)
  for n in 0..capacity { _ = table.hear(nth_call(n)) }
  check_no_growth(made, "filling the table")

  talking = min(1000, capacity / 2)
  for n in 0..talking { _ = table.begin_conversation(nth_call(n)) }
  for n in capacity..2 * capacity { _ = table.hear(nth_call(n)) }
  for n in 0..talking {
    check(is_found(table, nth_call(n)), "a station in a conversation wasn't found")
    table.end_conversation(nth_call(n))
  }

  check_no_growth(made, "turning the table over")

  crowd_the_end(edit table, min(capacity, 20_000))
  check_no_growth(made, "hearing call signs that collide")

  // This also keeps the table from being freed before it's measured.
  check(table.size() == capacity, "the table isn't full")
}

// Hears call signs with the very highest hashes. Only those reach far into the array's tail.
fn crowd_the_end(edit table: Table, count: Int) {
  var hash = u64.max_value(), heard = 0
  while heard < count {
    hash -= 1
    call = call_with_full_hash(hash) else continue
    _ = table.hear(call)
    heard += 1
  }
}

// Whether a station is found by the hash that's recommended for it, or at 22 bits if there's none.
fn is_found(table: Table, call: CallSign) -> Bool {
  hash = if table.recommend(call) is :hash(short) { short } else { ShortHash.of(call, 22) }
  stations(table, hash.value, hash.length).has(call)
}

fn main() {
  [argument, way] = Env.args() else panic("give a capacity, and `dropping` or `forgetting`")
  capacity = argument.to_int() else panic("the capacity isn't a number")
  if way == "forgetting" { check_forgetting(capacity) } else { check_dropping(capacity) }
}
