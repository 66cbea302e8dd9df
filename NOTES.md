# Notes

## Open questions
- Is it acceptable that forgetting many call signs that were chosen to collide is slow? Each costs as much as dropping it does, which grows with the number that collide, so forgetting 100,000 in one call takes about 3 s (0.5 ms for 1,000). I've taken that as no hang under rule 8, since they'd all have to be on the air first, and hearing them took longer. One sweep of the whole array would cap it, at the price of a second way to remove stations.

## Rules that must always hold
1. A hash that fits several remembered stations is never presented as one of them. I'm shown all of them, and nobody else.
2. A remembered station is always found by its hash, at any length.
3. The length that I'm told to send is the shortest allowed one that fits no other remembered station. If there's none, or the call sign is due, I'm told to send it in full.
4. A station in an active conversation is never dropped to make room, and never forgotten.
5. A call sign comes back as it was heard, and two different call signs are never taken for one.
6. A table takes no more memory after it's made, however many stations come and go. All that it will ever use is resident by then, at any capacity, and that's at most 100 bytes a station.
7. Room is made only when the table is full, by dropping the station that has gone unheard for longest, of those in no conversation. A newcomer is refused only if there's no such station.
8. Nothing that's sent on the air can make a call panic or hang.
9. With a repeat interval, I'm never told to send the hash of a call sign unless it was heard in full less than that long ago.
10. With a lifetime, no station outside a conversation is remembered once it has gone unheard for that long, and time alone removes nobody else.
11. A table's time never goes back. An earlier time is refused, and changes nothing.

## Other rules
- Without a lifetime, a station stays until its room is needed. With or without one, a conversation lasts until the caller ends it.
- Beginning a conversation or ending the last one starts a station's lifetime afresh, but isn't hearing it in full. Resolving does neither.
- A station that leaves the table loses the time when it was last heard in full.
- Of stations heard in the same second, the one that was reported first is dropped first.
- Setting the time takes time in proportion to the stations forgotten, and not to the capacity.
- A station that was dropped, forgotten, refused or never heard makes no hash ambiguous.
- Our own call sign gets no special treatment: if it isn't remembered, or is due, it's sent in full.
- The hash stays exactly as README.md gives it, since it's what's sent on the air.
- A call sign's shape isn't checked, so `///` is accepted.
