// A short spell on the air, as K1ABC's station sees it.
import callsigns { CallSign, ShortHash, Table }

// Our own call sign only counts when we send it, since our listeners may not hear who calls us.
fn hear(edit table: Table, text: Str, me: CallSign) {
  call = CallSign.parse(text)
  Console.print("heard {call}")
  if call != me { report(edit table, call) }
}

fn report(edit table: Table, call: CallSign) {
  if table.hear(call) is some(dropped) { Console.print("  {dropped} is dropped to make room") }
}

fn receive(table: Table, length: Int, bits: u64) {
  hash = ShortHash.from_bits(length, bits) else panic("the demo's hashes fit their lengths")
  sender = match table.resolve(hash) {
    :unknown => "nobody that we know"
    :station(call) => "{call}"
    :ambiguous(candidates) => "one of {candidates.map(call => call.text()).join(", ")}"
  }

  Console.print("received {bits} in {length} bits, which is {sender}")
}

fn send(edit table: Table, call: CallSign) {
  match table.recommend(call) {
    :hash(hash) => Console.print("send {call} as {hash.value} in {hash.length} bits")
    :in_full(_) => {
      Console.print("send {call} in full")
      report(edit table, call)
    }
  }
}

fn main() {
  var table = Table(3, [10, 12, 22])

  // Nobody has heard our call sign yet, so it goes in full.
  me = CallSign.parse("K1ABC")
  send(edit table, me)

  // From then on it stays for good, as a conversation that never ends.
  _ = table.begin_conversation(me)
  send(edit table, me)

  // This station's 10-bit hash is the same as ours.
  hear(edit table, "G4AHA", me)
  receive(table, 10, 136)
  receive(table, 12, 547)
  send(edit table, me)

  friend = CallSign.parse("W9XYZ")
  send(edit table, friend)
  _ = table.begin_conversation(friend)
  Console.print("talking with {friend}")
  send(edit table, friend)

  for text in ["PJ4/K1ABC", "ZS6A"] { hear(edit table, text, me) }
  receive(table, 10, 938)
  receive(table, 12, 547)
  table.end_conversation(friend)
}
