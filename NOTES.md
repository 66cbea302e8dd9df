# Notes

## Open questions
None.

## Rules that must always hold
1. A hash that fits several remembered stations is never presented as one of them. I'm shown all of them, and nobody else.
2. A remembered station is always found by its hash, at any length.
3. The length that I'm told to send is the shortest allowed one that fits no other remembered station. If there's none, or the call sign is due, I'm told to send it in full.
4. A station in an active conversation is never dropped to make room, and never forgotten, even on a change of band.
5. A call sign comes back as it was heard, and two different call signs are never taken for one.
6. A table takes no more memory after it's made, however many stations come and go. All that it will ever use is resident by then, at any capacity, and that's at most 100 bytes a station.
7. Room is made only when the table is full, by dropping the station that has gone unheard for longest, of those in no conversation. A newcomer is refused only if there's no such station.
8. Nothing that's sent on the air can make a call panic or hang. Call signs that were chosen to collide, or ordinary ones that are ordered or picked by hash, may be as slow as README.md says, even to forget. That isn't a hang.
9. With a repeat interval, I'm never told to send the hash of a call sign unless it was heard in full less than that long ago.
10. With a lifetime, no station outside a conversation is remembered once it has gone unheard for that long, and time alone removes nobody else.
11. A table's time never goes back. An earlier time is refused, and changes nothing.
12. With or without a repeat interval, I'm never told to send the hash of a call sign that hasn't been heard in full since it last came into the table, and since the latest change of band.
13. A change of band leaves the table's time, capacity, lengths and limits as they were.
14. README.md tells me to report my own call sign only when I send it in full myself, and nothing in it, its example or the demo leads me to do otherwise.
15. Without a repeat interval, time alone never makes a call sign due.

## Other rules
- Without a lifetime, a station stays until its room is needed or the band changes. With or without one, a conversation lasts until the caller ends it, even through a change of band.
- A change of band forgets every station that's in no conversation, however lately it was heard, and says how many. It never fails, and may take time in proportion to the capacity. Going back to a band brings nobody back.
- Nothing that was reported before a change of band counts as heard in full after it. What's reported after it does, even in the same second.
- Beginning a conversation or ending the last one starts a station's lifetime afresh, but isn't hearing it in full. Resolving does neither.
- A station that leaves the table loses the time when it was last heard in full.
- Of stations heard in the same second, the one that was reported first is dropped first.
- Setting the time takes time in proportion to the stations forgotten, and not to the capacity.
- A station that was dropped, forgotten, refused or never heard makes no hash ambiguous.
- The table gives our own call sign no special treatment, and doesn't know who sent a call sign: every `hear` restarts its repeat interval.
- The hash stays exactly as README.md gives it, since it's what's sent on the air.
- A call sign's shape isn't checked, so `///` is accepted.
