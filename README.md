# callsigns
Operators of a weak-signal radio mode save bits by sending a short hash in place of a call sign. This package remembers the call signs that were heard in full. It resolves a hash of any length back to its station, or to the competing candidates, and tells a sender how short a hash is safe. It can forget stations that have gone quiet, start afresh on a change of band, and say when a call sign is due to go in full again. It works in fixed memory, and uses no clock, files or network.

## Using it
Add it to your program with `stet add DIR radio/callsigns`, where DIR is this folder.

```stet
import radio/callsigns { CallSign, ShortHash, Table }

fn main() {
  // Remember up to 1,000 stations, for a mode that can send 10, 12 or 22 bits. Forget those unheard
  // for half an hour, and send a call sign in full every ten minutes.
  var table = Table(1000, [10, 12, 22], lifetime: 1800, repeat_interval: 600)

  // A conversation that never ends keeps our own call sign in the table.
  me = CallSign.parse("K1ABC")
  _ = table.begin_conversation(me)
  send(edit table, 0, me)

  receive_in_full(edit table, 15, CallSign.parse("G4AHA"), me)
  send(edit table, 30, me)
  receive(edit table, 45, 136)

  // Someone calls us in full. Our call sign is still due ten minutes after we sent it ourselves.
  receive_in_full(edit table, 300, CallSign.parse("K1ABC"), me)
  send(edit table, 600, me)

  // By now G4AHA has gone quiet.
  receive(edit table, 1815, 136)
  send(edit table, 1830, me)
  send(edit table, 1860, me)

  // Nobody on the new band has heard our call sign, so it's due again.
  _ = table.change_band()
  send(edit table, 1890, me)
  send(edit table, 1920, me)
}

// Set the time before each message, and ask each time, since the answer changes.
fn send(edit table: Table, now: Int, call: CallSign) {
  _ = table.set_time(now)
  match table.recommend(call) {
    :hash(hash) => Console.print("{now}: send {hash.value} in {hash.length} bits")
    :in_full(_) => {
      Console.print("{now}: send {call} in full")
      _ = table.hear(call)  // Report whatever you send in full, or it stays due.
    }
  }
}

// Our listeners may not hear whoever else sends our call sign, so only `send` reports that one.
fn receive_in_full(edit table: Table, now: Int, call: CallSign, me: CallSign) {
  _ = table.set_time(now)
  if call != me { _ = table.hear(call) }
}

fn receive(edit table: Table, now: Int, bits: u64) {
  _ = table.set_time(now)
  received = ShortHash.from_bits(10, bits) else return
  match table.resolve(received) {
    :unknown => Console.print("{now}: not heard yet")
    :station(call) => Console.print("{now}: it's {call}")
    :ambiguous(candidates) => for call in candidates { Console.print("{now}: it may be {call}") }
  }
}
```
```text
0: send K1ABC in full
30: send 544 in 12 bits
45: it may be K1ABC
45: it may be G4AHA
600: send K1ABC in full
1815: it's K1ABC
1830: send K1ABC in full
1860: send 136 in 10 bits
1890: send K1ABC in full
1920: send 136 in 10 bits
```
That's example/main.stet. demo/main.stet shows a table with no limits, which drops stations to make room. Build it with `stet build demo/main.stet -o tmp/demo`.

| Call | What it does |
|-|-|
| `Table(capacity, lengths, lifetime: …, repeat_interval: …)` | Makes a table for 1 to 2^32 - 1 stations. `lengths` lists at least one hash length that the mode can send, each from 1 to 64 bits. Either limit can be left out, and each is from 1 to 2^63 - 1 seconds. Anything else panics. |
| `set_time(now)` | Sets the time, in whole seconds up to 2^63 - 1, at which everything then happens. It starts at 0. Forgets each station that's in no conversation and has gone unheard for the lifetime or longer, and returns how many. An earlier time fails with `EarlierTime` and changes nothing. |
| `change_band()` | Forgets every station that's in no conversation, however lately it was heard, and returns how many. Nothing that was reported before it counts as heard in full any more. It never fails, and the table keeps its time, capacity, lengths and limits. |
| `hear(call)` | Remembers a call sign that you sent in full, or another station's that you received in full. **Report your own only when you send it in full yourself.** If it needs room, it drops and returns the station that has gone unheard for longest, of those in no conversation. If all are in one, it fails with `Full` and changes nothing. |
| `begin_conversation(call)` | Does the same, and keeps the station until the conversation ends. A station can be in several, and each has to be ended. It doesn't count as hearing the call sign in full. |
| `end_conversation(call)` | Ends one, or fails with `NotInConversation`. After its last, a station counts as just heard, though not in full, and its lifetime starts afresh. |
| `resolve(hash)` | Gives `:unknown`, `:station(call)` or `:ambiguous(candidates)`, for a hash of any length from 1 to 64. The first candidate is no likelier than the others. It doesn't count as hearing anyone. |
| `recommend(call)` | Gives the shortest allowed `:hash(hash)` that fits no other remembered station. Otherwise it gives `:in_full`, with the first reason that applies of `:not_remembered`, `:due` and `:ambiguous_at_every_length`. In every table, a call sign is due until it has been heard in full since it last came into the table, and since the latest change of band. With a repeat interval, it's due again once it has gone that long without being heard in full. A due station still resolves, and still makes other hashes ambiguous. |
| `last_heard_in_full(call)` | Gives the time of its latest `hear`, which helps to weigh candidates. It's none if the station isn't remembered, or hasn't been heard in full since it last came into the table, or since the latest change of band. |
| `remembers(call)`, `conversations(call)`, `size()`, `capacity()` | Say what's in the table. |
| `CallSign.parse(text)` | Reads 1 to 12 letters, digits and slashes, or fails with `InvalidCallSign`. Small letters count as capitals. |
| `call.packed`, `CallSign.from_packed(n)` | Convert to and from a u64. |
| `ShortHash.of(call, length)`, `ShortHash.from_bits(length, value)` | Make a hash from a call sign, or from bits that were received. |

A table knows only what it remembers. A station that it never heard, or has dropped or forgotten, may have the same hash as one that it gives you, and a distant receiver may remember other stations than you do. **At short lengths that's common.** With 1,000 stations remembered, a stranger's hash resolves to one of them about 38% of the time at 10 bits, 19% at 12 bits and 0.02% at 22 bits.

## Your own call sign
**Report your own call sign with `hear` only when you send it in full yourself,** and never when you receive it. The table can't know who sent a call sign, so it takes every `hear` to mean that your listeners have had the chance to hear it, and restarts its repeat interval. But they may be out of range of a station that calls you. If you reported those calls, you might never be told to go in full. Your listeners would forget you, or never learn of you, and could take your hash for someone else's. The example's `receive_in_full` keeps this rule.

**That doesn't protect other stations' call signs.** Hearing another station's call sign in full restarts that station's repeat interval, though your listeners may not have heard it. So you can be told to send its hash to a listener who doesn't know it.

Without a repeat interval, time never makes a call sign due, so send your own in full again now and then for those who missed it.

## Changing band
Call `change_band()` when you do, or the old band's stations go on making the new band's hashes ambiguous. It works with either limit, both or neither. A forgotten station that turns up again comes in like any newcomer, and going back to a band brings nobody back. What you report after the call counts as heard in full, even in the same second, so don't report anything from the old band after it.

**Send your own call sign in full on the new band,** and only then report it with `hear`, even if someone there has already called you in full. `recommend` tells you to send it, with or without a repeat interval.

**A change of band ends no conversation, and a station in one stays,** just as it outlasts its lifetime. It isn't counted as forgotten, still resolves, and still makes other hashes ambiguous. It does lose the time when it was last heard in full, so it's due. Ending its last conversation afterward starts its lifetime afresh. End the conversations that you're leaving behind before you change band, and those stations are forgotten too.

## Choosing a clock and the limits
**Use a clock that never steps,** such as the whole seconds of `Clock.monotonic()` since your program started, and not the time of day. After a step back, every time is refused until the clock catches up, and meanwhile nobody is forgotten or becomes due. A step forward forgets stations early, and can't be undone. If the machine sleeps, check that its clock counts that time too.

**Make every receiver's lifetime longer than every sender's repeat interval,** by at least the time from asking `recommend` until the message is decoded, and a few seconds for rounding. You only send a hash within the repeat interval of the call sign's going in full, and a receiver that heard it then keeps it for a lifetime from then. Hearing the hash doesn't keep it any longer. So the mode's operators need to agree on both limits.

Weak signals get missed. For a receiver to miss n of your repeats in a row and still know you, its lifetime has to be n + 1 times the gap between repeats, with the same margin. That gap is the repeat interval, and then the wait for your next message. The example's 1,800 and 600 allow for one miss, while you keep sending. A longer lifetime has a price, since the more stations are remembered, the more often a stranger's hash is taken for one.

No limits help a receiver that never heard the call sign in full, or that has since changed band or dropped it to make room. So give a table room for all the stations that it hears in one lifetime.

## The hash
To pack a call sign, start from 0, and for each character multiply by 37 and add its position in `0123456789ABCDEFGHIJKLMNOPQRSTUVWXYZ/`, counting from 1. The full hash is `packed * 0x9E3779B97F4A7C15 - 1` modulo 2^64, and a short hash is its top bits. K1ABC packs to 39474203, and its 10-bit hash is 136.

## Speed and memory
The packed call signs lie in one array, in order of hash, each at or just after the slot that its hash's top bits name. A lookup reads only the stretch that belongs to its hash.

**A table takes all of its memory when it's made:** 76 to 100 bytes for each station of its capacity. Every page is written then, so it's all resident, and hearing, conversations, setting the time, changing band, resolving and recommending add none. An empty table costs as much as a full one, and one that's too large for the machine shows up when it's made. The system may still swap those pages out later. Making a table takes time in proportion to its capacity: one for 3,000,000 takes about 45 ms, and 257 MB.

These are nanoseconds for each call on a full table, from bench/main.stet on one x86-64 core.

| Stations | `resolve` | `recommend` | `hear`, dropping another |
|-:|-:|-:|-:|
| 1,000 | 15 to 20 | 25 | 25 |
| 100,000 | 20 to 60 | 80 | 70 |
| 3,000,000 | 50 to 80 | 200 | 170 |

Setting the time takes about 3 ns at any capacity, and for each station that it forgets, about as long as dropping one. Forgetting 3,000,000 at once takes 0.2 s. A change of band pays the same for each station that it forgets, and also takes time in proportion to the capacity: about 15 ms with room for 3,000,000.

**A nearly empty table is slower at short lengths,** since `resolve` and `recommend` cross every vacant slot that belongs to the hash. For `recommend`, that's the hash at the shortest allowed length. The time grows with the capacity and halves with each bit, so don't make a table far larger than you need. These are for either call, with one station remembered.

| Room for | 1 bit | 4 bits | 10 bits | 22 bits |
|-:|-:|-:|-:|-:|
| 1,000 | 400 ns | 50 ns | 5 ns | 5 ns |
| 100,000 | 50 µs | 6 µs | 120 ns | 5 ns |
| 3,000,000 | 2 ms | 200 to 300 µs | 3 to 7 µs | 5 ns |

The hash is public, so someone could send call signs that all collide. The answers stay right, but a call then takes time in proportion to the capacity: up to 4 µs for 1,000 stations, and 250 µs for 100,000. `set_time` and `change_band` pay that for each such station that they forget. If a whole table of them is forgotten at once, that one call takes about 0.5 ms for 1,000, and 3 s for 100,000. If those were heard in rising order of hash, it's 6 to 11 s.

**Ordinary call signs can be as slow as that, if they're ordered or picked by hash.** A table is slow whenever the stations that it holds at one time are crowded into a narrow range of hashes, and `resolve` lists its candidates in order of hash. So take care when you fill one table from another, or from a list that was saved from one.
- **In order of hash, rising or falling,** a table that's too small for them all keeps only the latest, which are neighbors. That starts at 2 to 4 times as many call signs as it has room for. Giving 300,000 to a table with room for 30,000 takes 10 to 15 s, and less than 0.1 s in plain sequence. Lookups and forgetting then stay slow until those stations are gone. To avoid it, shuffle them or sort them by `call.packed` first, or give the table room for them all.
- **The candidates of one short hash** are neighbors in any order, so shuffling doesn't help, and nor does having just enough room for them. Give the table as much room as the one that they came from.

When you fill a table this way, leave out your own call sign, since all that you give to `hear` count as just heard in full.

## What's proved
These hold for every table, and whichever call signs and hashes arrive. They're about the stations that a table remembers, so a hash from any other station can still resolve to the wrong one.

**Call signs and hashes**
- `CallSign.parse` accepts exactly the texts described above, and a call sign prints as it was read, in capitals. A refusal gives a true reason, and if that's a bad character, it points to the first.
- `CallSign.from_packed` accepts exactly the numbers that spell 1 to 12 characters. `ShortHash.from_bits` accepts exactly the lengths from 1 to 64 and the values that fit them. Neither changes what it's given.
- A call sign's packed number and its hash are the ones described above, and no two call signs have the same full hash.

**Resolving and recommending**
- `resolve` gives `:unknown` if no station fits the hash, and `:station` if just one does. If several do, it gives each of them once, in order of full hash, and nobody else.
- A recommended hash is the shortest allowed one that fits that station and no other. A remembered call sign is sent in full only if there's no such hash, or if it's due.
- In every table, no hash is recommended for a call sign that hasn't been given to `hear` since it last came into the table, and since the latest change of band, whatever other calls are made. If it's remembered, it's due.
- With a repeat interval, a remembered call sign is also due once its latest `hear` was that long ago. No hash is recommended while it's due. Without a repeat interval, nobody else is due, and time alone makes nobody due.

**Making room**
- A station that's heard is remembered, unless the call fails with `Full` and changes nothing. That happens exactly when the station is new, the table is at its capacity, and every station in it is in a conversation.
- A station is dropped only when the table is at its capacity, and the call that drops it returns it. It's the one unheard for longest, of those in no conversation.
- `size()` is the number of stations remembered, and is never above `capacity()`.

**Conversations**
- A station in a conversation is never dropped or forgotten.
- Only beginning or ending a conversation changes a station's count of them. Ending one fails exactly when the station is in none, and the failure names that station.

**Time**
- Only `set_time` changes the time. It fails exactly when given an earlier one, and then changes nothing.
- With a lifetime, no station outside a conversation is remembered once it has gone unheard for that long. `set_time` forgets nobody else, and returns how many it forgot.
- For its lifetime and for making room, a station counts as heard when it's given to `hear`, begins a conversation or ends its last one, and at no other time.
- `last_heard_in_full` gives the time of a station's latest `hear`. It gives none if there hasn't been one since the station last came into the table, or since the latest change of band.

**Changing band**
- `change_band` forgets exactly the stations that are in no conversation, and returns how many. The table's time, capacity, lengths and limits stay as they were.

**From a sender to a receiver** (proved.stet)

These are about a receiver that remembers the call sign, and gets the recommended hash's bits intact.
- It resolves the hash to that station, or to candidates that include it. If it remembers nobody that the sender doesn't, it gets that one station.
- The call sign's lifetime doesn't run out before the hash arrives, if both of these hold. The receiver heard it the last time that the sender reported it in full, or later. And the receiver's lifetime is at least the sender's repeat interval plus the hash's delay. The proof has both tables on one clock, so the margin for separate clocks isn't proved, and nor is the advice on missed repeats.

**Memory and panics**
- Parsing, hearing, conversations, setting the time, changing band, resolving, taking the next candidate and recommending always finish, never allocate memory and never panic, apart from the limit on conversations below. `from_bits` and `from_packed` never panic either.
- The array has from 3 to 5 slots for each station of the capacity, and no scan runs off its end.

The proofs say nothing about how long a call takes, or about running out of memory when a table is made or a call sign is printed.

## What's checked at run time
Each of these panics. None can be caused by what's received, so long as it comes in by `parse`, `from_packed` or `from_bits`.
- A capacity, a length, a lifetime or a repeat interval that's out of range, or an empty list of lengths.
- A `CallSign` or a `ShortHash` that you build from fields that are out of range.
- Beginning a conversation with a station that's already in 2^56 of them.

## What's only tested
- That the example prints what's shown, and keeps the rule about your own call sign: it only sends that as a hash within the repeat interval of sending it in full itself, on the same band.
- That a table's memory is all resident once it's made, and comes to 76 to 100 bytes a station, give or take rounding to pages. test/memory.sh measures a built program on Linux, at capacities from 1 to 3,000,000.
- That the cost of setting the time follows the stations forgotten, and not the capacity.
- That a change of band forgets 3,000,000 stations in less than 5 seconds, if their hashes aren't crowded together.
- That each way to avoid crowding a table, when it's filled from one with 3,000,000 stations, takes less than 10 seconds.
- That the hash spreads similar call signs evenly at 10 bits, that they lie close to their slots, and that a lookup at 22 bits doesn't cross a nearly empty array.
- The wording of the failures' messages.

The table is also compared with a plain list, on call signs chosen to collide, and test/large.stet turns over and forgets three million stations in the built package. The other times, the percentages and the 257 MB above were measured by hand, and no test checks them.
