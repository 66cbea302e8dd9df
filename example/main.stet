import callsigns { CallSign, ShortHash, Table }

fn main() {
  // Remember up to 1,000 stations, for a mode that can send 10, 12 or 22 bits. Forget those unheard
  // for half an hour, and send a call sign in full every ten minutes.
  var table = Table(1000, [10, 12, 22], lifetime: 1800, repeat_interval: 600)

  // A conversation that never ends keeps our own call sign in the table.
  me = CallSign.parse("K1ABC")
  _ = table.begin_conversation(me)
  send(edit table, 0, me)

  receive_in_full(edit table, 15, CallSign.parse("G4AHA"), me)
  send(edit table, 30, me)
  receive(edit table, 45, 136)

  // Someone calls us in full. Our call sign is still due ten minutes after we sent it ourselves.
  receive_in_full(edit table, 300, CallSign.parse("K1ABC"), me)
  send(edit table, 600, me)

  // By now G4AHA has gone quiet.
  receive(edit table, 1815, 136)
  send(edit table, 1830, me)
  send(edit table, 1860, me)

  // Nobody on the new band has heard our call sign, so it's due again.
  _ = table.change_band()
  send(edit table, 1890, me)
  send(edit table, 1920, me)
}

// Set the time before each message, and ask each time, since the answer changes.
fn send(edit table: Table, now: Int, call: CallSign) {
  _ = table.set_time(now)
  match table.recommend(call) {
    :hash(hash) => Console.print("{now}: send {hash.value} in {hash.length} bits")
    :in_full(_) => {
      Console.print("{now}: send {call} in full")
      _ = table.hear(call)  // Report whatever you send in full, or it stays due.
    }
  }
}

// Our listeners may not hear whoever else sends our call sign, so only `send` reports that one.
fn receive_in_full(edit table: Table, now: Int, call: CallSign, me: CallSign) {
  _ = table.set_time(now)
  if call != me { _ = table.hear(call) }
}

fn receive(edit table: Table, now: Int, bits: u64) {
  _ = table.set_time(now)
  received = ShortHash.from_bits(10, bits) else return
  match table.resolve(received) {
    :unknown => Console.print("{now}: not heard yet")
    :station(call) => Console.print("{now}: it's {call}")
    :ambiguous(candidates) => for call in candidates { Console.print("{now}: it may be {call}") }
  }
}
