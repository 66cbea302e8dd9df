// Checks that a table's resident memory doesn't grow after it's made. The script runs itself once
// for each capacity, since memory that an earlier table had freed could hide the growth.
import callsigns { CallSign, ShortHash, Table }
import exec
import io

const max_growth = 1_000_000

// Linux counts the pages when this is read. The figure in /proc/self/status can lag behind.
const memory_report = "/proc/self/smaps_rollup"

fn resident_bytes() -> Int {
  report = io.read_text(memory_report)
  line = report.lines().first_where(line => line.starts_with("Rss:")) else panic("no Rss line")
  1024 * (line.words().get(1)?.to_int() else panic("no number in the Rss line"))
}

// Distinct call signs of about seven characters.
fn station(n: Int) -> CallSign { CallSign { packed: u64(3_000_000_000 + n * n) } }

fn check(holds: Bool, what: Str) {
  if not holds { panic("{what}") }
}

fn check_no_growth(made: Int, after: Str) {
  growth = resident_bytes() - made
  check(growth < max_growth, "memory had grown by {growth.with_commas()} bytes after {after}")
}

fn check_table(capacity: Int) {
  var table = Table(capacity, [10, 12, 22])
  made = resident_bytes()

  for n in 0..capacity { _ = table.hear(station(n)) }
  check_no_growth(made, "filling the table")

  talking = min(1000, capacity / 2)
  for n in 0..talking { _ = table.begin_conversation(station(n)) }
  for n in capacity..2 * capacity { _ = table.hear(station(n)) }
  for n in 0..talking {
    check(is_found(table, station(n)), "a station in a conversation wasn't found")
    table.end_conversation(station(n))
  }

  check_no_growth(made, "turning the table over")

  // This also keeps the table from being freed before it's measured.
  check(table.size() == capacity, "the table isn't full")
}

// Whether a station is found by the hash that's recommended for it, or at 22 bits if there's none.
fn is_found(table: Table, call: CallSign) -> Bool {
  hash = if table.recommend(call) is :hash(short) { short } else { ShortHash.of(call, 22) }
  match table.resolve(hash) {
    :unknown => false
    :station(found) => found == call
    :ambiguous(candidates) => candidates.has(call)
  }
}

fn main() {
  if Env.args() is [argument] {
    check_table(argument.to_int() else panic("the argument is a capacity"))
    return
  }

  if not io.exists(memory_report) {
    skip_file = Env.get("SKIP_FILE") else panic("no SKIP_FILE")
    io.save("{skip_file}", "there's no {memory_report}")
    return
  }

  var failures = 0
  for capacity in [3_000_000, 100_000] {
    run = exec.run("/proc/self/exe {capacity}", exec.Start { error: :inherit })
    if run.code() != 0 {
      Log.line("the table with room for {capacity} failed")
      failures += 1
    }
  }

  check(failures == 0, "{failures} tables failed")
}
