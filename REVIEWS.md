# Reviews

## 2027-01-07, at 4116d24
**No bug found.**

### What I tried
All of it was from programs that add the package as a user would.
- 2,000,000 random calls on 4,000 tables, against a separate model written from README.md. Every answer matched. They mixed conversations, full tables, ties, changes of band, both limits, times up to 2^63 - 1, lengths from 1 to 64, and call signs built to collide at both ends and the middle of the array.
- README.md's example, which prints what it says, and its percentages for a stranger's hash, which hold.
- Odd text for `CallSign.parse`: blanks, a newline, a zero byte, `Ø`, angle brackets, and 12 and 13 characters.
- 3,000,000 call signs in sequence, in seven shapes such as `K1ABC/P` and `PJ4/K1ABC/MM`, with room for 1,024 to 3,000,000. Hearing them took at most 0.3 s, and changing band at most 0.2 s.
- Changing a table while looping over its candidates, which the compiler refuses.

I didn't try a table that's too large for the machine.

### For the owner to decide
README.md or NOTES.md names each of these gaps, so I don't count them as bugs, but each could hurt a user.
1. **Without a repeat interval, you can be told to send a hash that nobody can resolve.** Hear K1ABC, begin a conversation with it, and change band. `recommend` gives 136 in 10 bits, though nobody on the new band has heard K1ABC, and a receiver that knows G4AHA takes it for G4AHA. It also gives a hash for a station that only came in by `begin_conversation`. Should a station that has no time when it was last heard in full always be due? NOTES.md asks this too.
2. **A conversation outlasts a change of band,** though the ticket says that all stations are forgotten. After the same three calls, `change_band` has returned 0, and 136 still resolves to K1ABC. Ending the conversation afterward doesn't remove K1ABC, but gives it a whole new lifetime on the new band. NOTES.md asks this too.
3. **A hash can resolve to the wrong station once the right one is forgotten.** With a lifetime of 1,800, hear K1ABC at 0 and G4AHA at 1,000. At 1,800 the 10-bit hash 136 goes from ambiguous to G4AHA alone, even if K1ABC sent it. With 1,000 stations remembered, 37% of all 10-bit hashes resolved to one station. Is 10 bits a safe length for README.md's example to offer?
4. **Ordinary call signs can be as slow as ones that were chosen to collide.** That happens when they're heard in order of hash, which is how `resolve` gives candidates, by a table that's far too small for them. I listed a table of 3,000,000 by resolving both 1-bit hashes, and gave each station to `hear` on a table with room for 100,000. I stopped it after 9 minutes, where the same call signs in their first order take about 0.1 s. Moving 100,000 into room for 10,000 took 1.4 s, and a table with room for them all was quick. Each call is within README.md's figure for collisions, but README.md only warns of someone sending them. Should it warn of this too?

## 2027-01-07, at fca7483
**No bug found.** I looked where the review above didn't, and its four questions are still open.

### What I tried
All of it was from programs that add the package as a user would.
- A sender and a receiver on separate clocks, with delays and up to three missed repeats in a row, which README.md's advice covers but no proof does. With the lifetime that it advises, all 9,020,886 hashes resolved to their sender.
- Call signs of 12 characters with letters varying in 2 to 4 places, in all 781 choices of places and at three capacities. None piled up: hearing them all and changing band took at most 150 ns for each.
- Whole tables of 1,000 and 100,000 colliding call signs, heard in rising, falling and shuffled order. The times were near README.md's. Two were over, both in rising order: 300 µs for a `hear` among 100,000, where it says up to 250, and 1 ms for a change of band with 1,000, where it says about 0.5.
- A table for 100,000,000, turned over once and then emptied by a change of band, which lost nobody.
- Tables for 50,000,000 and 2^32 - 1 under a memory limit of 2 GB. Each stops the program as out of memory while it's being made. I didn't try one with no limit, which could have exhausted the machine.
- A copy of a table, which is independent of the original and is all resident at once. Beginning a conversation with a station that `resolve` has just given copies no table.
- Eight tasks that share one table, and hear, resolve, change band and talk with the same stations. Nobody in a conversation was lost, and no conversation was left over.
- Capacities, lengths and limits that are out of range, and an empty list of lengths, which all panic as README.md says. A `ShortHash` that's out of range is refused when it's read from JSON.
- Going through the same candidates twice and past their end, a large table in a user's own test and in a development build, and a release of README.md's example.

### For the owner to decide
This follows the rules as they're written, so I don't count it as a bug, but it could hurt a user.
1. **Being called in full by someone else can stop you from ever sending your own call sign in full.** `hear` restarts the repeat interval whoever sent the call sign, but your listeners may be out of that station's range. Give K1ABC and a listener README.md's example table each. K1ABC keeps itself in a conversation, and sends what `recommend` says every 30 seconds for two hours. The listener gets every one of those messages, and also hears G4AHA every 5 minutes. K1ABC goes in full 12 times, and no hash resolves to G4AHA alone. Now let a third station, which the listener can't hear, call K1ABC in full every 5 minutes, and have K1ABC report that by `hear`. K1ABC goes in full only once, at 0. The listener forgets it at 1,800, and **takes all of its next 180 hashes for G4AHA,** though it missed nothing that K1ABC sent and both limits are as README.md advises. Should README.md say to report your own call sign only when you send it, or should only your own sending restart the interval?
