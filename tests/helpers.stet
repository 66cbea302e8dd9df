// Helpers that the tests share with the scripts in test/. A script can't import a .tests file, so
// they're here, and those that only tests use are in helpers.tests.
import callsigns { CallSign, ShortHash, Table }

// A script's `expect`.
pub fn check(holds: Bool, what: Str) {
  if not holds { panic("{what}") }
}

// Distinct call signs of about seven characters.
pub fn nth_call(n: Int) -> CallSign { CallSign { packed: u64(3_000_000_000 + n * n) } }

// All the stations that a hash may stand for, in the order that they're given. The size of the list
// tells exactly which kind of resolution it was.
pub fn stations(table: Table, value: u64, length: Int) -> List<CallSign> {
  match table.resolve(ShortHash { length, value }) {
    :unknown => []
    :station(found) => [found]
    :ambiguous(candidates) => {
      all = candidates.list()
      check(all.size >= 2, "an ambiguous hash has fewer than two candidates")
      all
    }
  }
}

// The hash's multiplier times this is 1, modulo 2^64, so multiplying by this undoes it.
const inverse_multiplier: u64 = 0xf1de_83e1_9937_733d

// Runs the hash backward, so that a test can choose where a call sign goes. Most full hashes give
// none, since they come from a number that's too large to be a call sign.
pub fn call_with_full_hash(hash: u64) -> CallSign? {
  CallSign.from_packed((hash +% 1) *% inverse_multiplier)
}
