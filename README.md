# callsigns
Operators of a weak-signal radio mode save bits by sending a short hash in place of a call sign. This package keeps a table of the call signs that were heard in full. It resolves a hash of any length back to its station, or to the competing candidates, and tells a sender how short a hash is safe. It works in fixed memory, and uses no clock, files or network.

## Using it
Add it to your program with `stet add DIR radio/callsigns`, where DIR is this folder. Make one table, and report the call signs that you hear in full with `hear`. Then ask `resolve` about each hash that arrives, and `recommend` before each message that you send.

```stet
import radio/callsigns { CallSign, ShortHash, Table }

fn main() {
  // Remember up to 1,000 stations, for a mode that can send 10, 12 or 22 bits. Forget those unheard
  // for half an hour, and send a call sign in full every ten minutes.
  var table = Table(1000, [10, 12, 22], lifetime: 1800, repeat_interval: 600)

  // A conversation that never ends keeps our own call sign in the table.
  me = CallSign.parse("K1ABC")
  _ = table.begin_conversation(me)
  send(edit table, 0, me)

  receive_in_full(edit table, 15, CallSign.parse("G4AHA"), me)
  send(edit table, 30, me)
  receive(edit table, 45, 136)

  // Someone calls us in full. Our call sign is still due ten minutes after we sent it ourselves.
  receive_in_full(edit table, 300, CallSign.parse("K1ABC"), me)
  send(edit table, 600, me)

  // By now G4AHA has gone quiet.
  receive(edit table, 1815, 136)
  send(edit table, 1830, me)
  send(edit table, 1860, me)

  // Nobody on the new band has heard our call sign, so it's due again.
  _ = table.change_band()
  send(edit table, 1890, me)
  send(edit table, 1920, me)
}

// Set the time before each message, and ask each time, since the answer changes.
fn send(edit table: Table, now: Int, call: CallSign) {
  _ = table.set_time(now)
  match table.recommend(call) {
    :hash(hash) => Console.print("{now}: send {hash.value} in {hash.length} bits")
    :in_full(_) => {
      Console.print("{now}: send {call} in full")
      _ = table.hear(call)  // Report whatever you send in full, or it stays due.
    }
  }
}

// Our listeners may not hear whoever else sends our call sign, so only `send` reports that one.
fn receive_in_full(edit table: Table, now: Int, call: CallSign, me: CallSign) {
  _ = table.set_time(now)
  if call != me { _ = table.hear(call) }
}

fn receive(edit table: Table, now: Int, bits: u64) {
  _ = table.set_time(now)
  received = ShortHash.from_bits(10, bits) else return
  match table.resolve(received) {
    :unknown => Console.print("{now}: not heard yet")
    :station(call) => Console.print("{now}: it's {call}")
    :ambiguous(candidates) => for call in candidates { Console.print("{now}: it may be {call}") }
  }
}
```
```text
0: send K1ABC in full
30: send 544 in 12 bits
45: it may be K1ABC
45: it may be G4AHA
600: send K1ABC in full
1815: it's K1ABC
1830: send K1ABC in full
1860: send 136 in 10 bits
1890: send K1ABC in full
1920: send 136 in 10 bits
```
That's example/main.stet. demo/main.stet shows a table with no limits, which drops stations to make room. Build it with `stet build demo/main.stet -o tmp/demo`.

**A table knows only what it remembers, so a stranger's hash can resolve to the wrong station.** That goes for any station that it never heard, or has dropped or forgotten, and it's common at short lengths. With 1,000 stations remembered, a stranger is taken for one of them about 38% of the time at 10 bits, 19% at 12 bits and 0.02% at 22 bits. A distant receiver may also remember other stations than you do.

## The calls
| Call | What it does |
|-|-|
| `Table(capacity, lengths, lifetime: …, repeat_interval: …)` | Makes a table for 1 to 2^32 - 1 stations. `lengths` lists the hash lengths that the mode can send, each from 1 to 64 bits. Either limit can be left out, and each is from 1 to 2^63 - 1 seconds. |
| `hear(call)` | Remembers a call sign that you sent in full, or another station's that you received in full. It returns any station that it drops to make room. If it can't make room, it fails with `Full`. |
| `resolve(hash)` | Gives `:unknown`, `:station(call)` or `:ambiguous(candidates)`, for a hash of any length. Candidates come in order of full hash, and the first is no likelier than the others. |
| `recommend(call)` | Gives the shortest allowed `:hash(hash)` that fits no other remembered station. Otherwise it gives `:in_full`, with the first reason that applies of `:not_remembered`, `:due` and `:ambiguous_at_every_length`. |
| `begin_conversation(call)` | Remembers a station, making room as `hear` does, and keeps it until you end the conversation. A station can be in several. |
| `end_conversation(call)` | Ends one, or fails with `NotInConversation`. |
| `set_time(now)` | Sets the time at which everything then happens, in whole seconds from 0, where it starts, to 2^63 - 1. It returns how many stations it forgot. An earlier time fails with `EarlierTime`. |
| `change_band()` | Forgets every station that's in no conversation, and returns how many. It never fails, and the table keeps its time, capacity, lengths and limits. |
| `last_heard_in_full(call)` | Gives the time of a station's latest `hear`, which helps to weigh candidates. It's none if the table has no such time, as "When a call sign is due" explains. |
| `remembers(call)`, `conversations(call)`, `size()`, `capacity()` | Say what's in the table. |
| `CallSign.parse(text)` | Reads 1 to 12 letters, digits and slashes, or fails with `InvalidCallSign`. Small letters count as capitals. |
| `call.packed`, `CallSign.from_packed(n)` | Convert to and from a u64. |
| `ShortHash.of(call, length)`, `ShortHash.from_bits(length, value)` | Make a hash from a call sign, or from bits that were received. |

A call that fails changes nothing. These mistakes panic, and nothing that's received can cause one, so long as it comes in by `parse`, `from_packed` or `from_bits`:
- You give a capacity, a length or a limit that's out of range, or an empty list of lengths.
- You build a `CallSign` or a `ShortHash` from fields that are out of range.
- You begin a conversation with a station that's already in 2^56 of them.

## How long a station stays
A station counts as heard when it's given to `hear`, begins a conversation or ends its last one. Nothing else counts, not even resolving its hash. A station in a conversation always stays, and any other leaves in one of three ways:
- A full table drops the one that has gone unheard for longest, to make room for a newcomer.
- With a lifetime, `set_time` forgets each that has gone unheard for that long.
- `change_band` forgets them all, however lately they were heard.

One that turns up again comes in like any newcomer.

## When a call sign is due
A call sign that's due has to go in full, since listeners may not know its hash. The table keeps the time when each station was last heard in full. Only `hear` sets that time, and a conversation doesn't. A station loses it on leaving the table, and on a change of band.

**A call sign is due while it has no such time. With a repeat interval, it's also due once that time is a whole interval ago.** A due station still resolves, and still makes other hashes ambiguous.

Without a repeat interval, time never makes a call sign due, so send your own in full again now and then for those who missed it.

## Your own call sign
**Report your own call sign with `hear` only when you send it in full yourself,** and never when you receive it. The table can't know who sent a call sign, so every `hear` restarts its repeat interval. But your listeners may be out of range of a station that calls you. If you reported those calls, you might never be told to go in full. Your listeners would forget you, or never learn of you, and could take your hash for someone else's. The example's `receive_in_full` keeps this rule.

**That doesn't protect other stations' call signs.** Your listeners may not have heard one when you did, so you can be told to send its hash to a listener who doesn't know it.

## Changing band
Call `change_band()` when you do, or the old band's stations go on making the new band's hashes ambiguous. Going back to a band brings nobody back. What you report after the call counts as heard in full, even in the same second, so don't report anything from the old band after it.

**Send your own call sign in full on the new band,** as `recommend` tells you to. Only then report it, even if someone there has already called you in full.

**A change of band ends no conversation, so first end those that you're leaving behind.** Otherwise their stations stay, and go on resolving and making other hashes ambiguous. Ending one afterward starts its lifetime afresh.

## Choosing a clock and the limits
**Use a clock that never steps,** such as the whole seconds of `Clock.monotonic()` since your program started, and not the time of day. After a step back, every time is refused until the clock catches up, and meanwhile nobody is forgotten or becomes due. A step forward forgets stations early, and can't be undone. If the machine sleeps, check that its clock counts that time too.

**Make every receiver's lifetime longer than every sender's repeat interval,** by at least the time from asking `recommend` until the message is decoded, and a few seconds for rounding. Hearing a hash doesn't keep its station any longer, so the mode's operators need to agree on both limits.

Weak signals get missed. For a receiver to miss n of your repeats in a row and still know you, its lifetime has to be n + 1 times the gap between repeats, with the same margin. That gap is the repeat interval plus the wait for your next message. The example's 1,800 and 600 allow for one miss, while you keep sending. But the longer the lifetime, the more stations are remembered, and the more often a stranger is taken for one.

No limits help a receiver that never heard the call sign in full, or that has since changed band or dropped it to make room. So give a table room for all the stations that it hears in one lifetime.

## The hash
To pack a call sign, start from 0, and for each character multiply by 37 and add its position in `0123456789ABCDEFGHIJKLMNOPQRSTUVWXYZ/`, counting from 1. The full hash is `packed * 0x9E3779B97F4A7C15 - 1` modulo 2^64, and a short hash is its top bits. K1ABC packs to 39474203, and its 10-bit hash is 136.

## What's proved
These hold for every table, whichever call signs and hashes arrive. They're only about the stations that a table remembers, and not about strangers.
- `parse`, `from_packed` and `from_bits` accept exactly what's valid. A call sign prints as it was read, in capitals. Its packed number and its hash are those given above, and no two call signs have the same full hash.
- `resolve` gives each station that fits the hash once, and nobody else. It gives `:station` only if just one fits.
- A recommended hash is the shortest allowed one that fits that station and no other. A remembered call sign goes in full exactly when there's no such hash, or it's due as described above.
- Stations leave in the three ways above and no other, so one in a conversation is never dropped or forgotten. A newcomer is refused exactly when the table is full and every station in it is in a conversation.
- Only beginning or ending a conversation changes a station's count of them. Only `set_time` changes the time, which never goes back. A call on a table that fails changes nothing.
- A receiver that remembers the call sign, and gets the recommended hash intact, resolves it to that station or to candidates that include it. If it remembers nobody that the sender doesn't, it gets that one station.
- That receiver's lifetime for the call sign doesn't run out before the hash arrives, on two conditions. It heard the call sign when the sender last reported it in full, or later. And its lifetime is at least the sender's repeat interval plus the hash's delay. The proof has both tables on one clock, so the margin for separate clocks isn't proved, and nor is the advice on missed repeats.
- Parsing, hearing, conversations, setting the time, changing band, resolving, taking the next candidate and recommending always finish and never allocate memory. They never panic, apart from the limit on conversations, and nor do `from_packed` and `from_bits`.

The proofs say nothing about how long a call takes, or about running out of memory when a table is made or a call sign is printed.

## What's only tested
- The example prints what's shown. It only sends its own call sign as a hash within the repeat interval of sending it in full itself, on the same band.
- A table's memory is all resident once it's made, and is the size given below, give or take rounding to pages. That's measured on Linux, at capacities from 1 to 3,000,000.
- The cost of setting the time follows the stations forgotten, and not the capacity.
- A change of band forgets 3,000,000 stations in less than 5 seconds, if their hashes aren't crowded together. Each way given below to fill a table from one that large takes less than 10 seconds.
- Similar call signs are spread evenly at 10 bits and lie close to their slots, and a lookup at 22 bits doesn't cross a nearly empty table.
- The failures' messages have the right wording.

The tests also compare the table with a plain list, on call signs chosen to collide, and turn over three million stations in the built package. This page's other times, its percentages and the 257 MB were measured by hand, and no test checks them.

## Memory and speed
**A table takes all of its memory when it's made,** which is 76 to 100 bytes for each station of its capacity. So an empty table costs as much as a full one, and one that's too large for the machine shows up at once. Every page is written then, though the system may swap them out later. A table for 3,000,000 takes 257 MB, and about 45 ms to make.

The call signs lie in one array of slots, in order of hash, and a lookup reads only the stretch that belongs to its hash. These are nanoseconds for each call on a full table, from bench/main.stet on one x86-64 core. They can double from one run to the next.

| Stations | `resolve` | `recommend` | `hear`, dropping another |
|-:|-:|-:|-:|
| 1,000 | 15 to 20 | 25 | 25 |
| 100,000 | 20 to 60 | 80 | 70 |
| 3,000,000 | 50 to 80 | 200 | 170 |

Setting the time takes about 3 ns at any capacity. A change of band takes time in proportion to the capacity, which is about 15 ms with room for 3,000,000. Both also take about as long for each station that they forget as `hear` does to drop one, so forgetting 3,000,000 at once takes 0.2 s.

## The slow cases
The answers stay right in all of these.

**A nearly empty table is slower at short lengths,** since `resolve` and `recommend` cross every vacant slot that belongs to the hash. For `recommend`, that's the hash at the shortest allowed length. The time grows with the capacity and halves with each bit, so don't make a table far larger than you need. These times are for `resolve` with one station remembered, and `recommend` takes a few nanoseconds more.

| Room for | 1 bit | 4 bits | 10 bits | 22 bits |
|-:|-:|-:|-:|-:|
| 1,000 | 400 ns | 50 ns | 5 ns | 5 ns |
| 100,000 | 50 µs | 6 µs | 120 ns | 5 ns |
| 3,000,000 | 2.5 to 7 ms | 200 to 300 µs | 3 to 7 µs | 5 ns |

**Someone could send call signs that all collide,** since the hash is public. A call then takes time in proportion to the capacity, and `set_time` and `change_band` pay that for each such station that they forget. It's slowest if they were heard in rising order of hash.

| Colliding stations | One call | Forgetting them all at once |
|-:|-:|-:|
| 1,000 | up to 5 µs | 0.5 to 1.2 ms |
| 100,000 | up to 360 µs | 3 to 11 s |

**Ordinary call signs can be as slow as that, if they're ordered or picked by hash,** as the candidates from `resolve` are. A table is slow whenever the stations that it holds are crowded into a narrow range of hashes. So take care when you fill one table from another, or from a list that was saved from one.
- **In order of hash, rising or falling,** a table that's too small for them all keeps only the latest, which are neighbors. That starts at 2 to 4 times as many call signs as it has room for. Giving 300,000 to a table with room for 30,000 takes 10 to 15 s, and less than 0.1 s in plain sequence. Lookups and forgetting then stay slow until those stations are gone. To avoid it, shuffle them or sort them by `call.packed` first, or give the table room for them all.
- **The candidates of one short hash** are neighbors in any order, so shuffling doesn't help, and nor does having just enough room for them. Give the table as much room as the one that they came from.

When you fill a table this way, leave out your own call sign, since all that you give to `hear` count as just heard in full.

## Changing the package
AGENTS.md says where the code and the tests are, and NOTES.md has the rules that must always hold.
