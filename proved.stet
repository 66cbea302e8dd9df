// Laws about several calls, which an operator can rely on. Each is named for what must hold, and is
// claimed to be true. Nothing imports this file, and it's only here for its proofs.

import ./callsigns { CallSign, ShortHash, Table }

// One station sends the hash that it was told to, and another reads those bits off the air. If the
// receiver remembers the call sign, it never takes the message for someone else's or for a
// stranger's, whatever else the two have heard.
pub fn is_never_mistaken(sender: Table, receiver: Table, call: CallSign) -> Bool {
  claim if receiver.has(call) { result }

  :hash(sent) = sender.recommend(call) else return true
  received = ShortHash.from_bits(sent.length, sent.value) else return false
  match receiver.resolve(received) {
    :unknown => false
    :station(found) => found == call
    :ambiguous(_) => true
  }
}

// If the receiver also remembers nobody that the sender doesn't, it has no doubt who's meant.
pub fn is_understood(sender: Table, receiver: Table, call: CallSign) -> Bool {
  spec knows_no_more = every other: CallSign {
    if receiver.has(other) { sender.has(other) }
  }

  claim if receiver.has(call) and knows_no_more { result }

  :hash(sent) = sender.recommend(call) else return true
  received = ShortHash.from_bits(sent.length, sent.value) else return false
  receiver.resolve(received) is :station(found) and found == call
}

// A receiver heard a call sign when the sender last heard it in full, or since. The sender is told
// to send its hash, which arrives after a delay. If the receiver's lifetime covers the sender's
// repeat interval and that delay, it hasn't forgotten the call sign by then.
pub fn is_not_forgotten(sender: Table, take receiver: Table, call: CallSign, arrival: Int) -> Bool {
  spec before = old receiver
  spec heard_it_too = before.heard_at(call) >= (sender.heard_in_full(call) else 0)
  spec delay = arrival - sender.now()
  spec waits_long_enough = sender.repeats_after() is some(interval)
    and not (before.forgets_after() is some(lifetime) and lifetime < interval + delay)

  claim if before.has(call) and heard_it_too and waits_long_enough { result }

  :hash(_) = sender.recommend(call) else return true
  _ = receiver.set_time(arrival) catch _ {}  // An earlier time is refused, and forgets nobody.
  receiver.remembers(call)
}

// The calls that can change a table.
pub type Event = hear(CallSign) | begin(CallSign) | end(CallSign) | set_time(Int) | change_band

// An operator changes band, and then anything at all happens, except that this call sign isn't
// heard in full. Nobody on the new band may know it, so its hash isn't sent.
pub fn goes_in_full_on_new_band(take table: Table, call: CallSign, events: [Event]) -> Bool {
  claim if not events.has(:hear(call)) { result }

  _ = table.change_band()
  make_calls(edit table, events)
  table.recommend(call) is :in_full(_)
}

// The same goes for a station that isn't in the table, whether it's new, dropped or forgotten, and
// however it then comes in.
pub fn goes_in_full_as_newcomer(take table: Table, call: CallSign, events: [Event]) -> Bool {
  claim if not (old table).has(call) and not events.has(:hear(call)) { result }

  make_calls(edit table, events)
  table.recommend(call) is :in_full(_)
}

fn make_calls(edit table: Table, events: [Event]) {
  claim every call: CallSign {
    if (old table).heard_in_full(call) is none and not events.has(:hear(call)) {
      table.heard_in_full(call) is none
    }
  }

  for event in events {
    // A call may be refused, and the operator carries on.
    match event {
      :hear(station) => _ = table.hear(station) catch _ {}
      :begin(station) => _ = table.begin_conversation(station) catch _ {}
      :end(station) => table.end_conversation(station) catch _ {}
      :set_time(now) => _ = table.set_time(now) catch _ {}
      :change_band => _ = table.change_band()
    }
  }
}

// An operator who set no repeat interval never has to send a call sign again just for waiting.
pub fn never_falls_due_by_waiting(take table: Table, call: CallSign, later: Int) -> Bool {
  claim if (old table).repeats_after() is none { result }

  was_due = table.recommend(call) is :in_full(:due)
  _ = table.set_time(later) catch _ {}
  was_due or table.recommend(call) is not :in_full(:due)
}
