# Notes

## Rules that must always hold
1. A hash of any length gives every remembered station that it fits, and nobody else. If it fits several, it's never presented as one of them.
2. The length that I'm told to send is the shortest allowed one that fits no other remembered station. If there's none, or the call sign is due, I'm told to send it in full.
3. I'm never told to send the hash of a call sign that's due. It's due until it has been heard in full since it last came into the table, and since the latest change of band. With a repeat interval, it's due again once it has gone that long without being heard in full. Without one, time alone never makes it due.
4. A station in an active conversation is never dropped to make room, and never forgotten, even on a change of band.
5. Room is made only when the table is full, by dropping the station that has gone unheard for longest, of those in no conversation. A newcomer is refused only if there's no such station.
6. With a lifetime, no station outside a conversation is remembered once it has gone unheard for that long. Time alone removes nobody else.
7. A table's time never goes back. An earlier time is refused, and changes nothing. Only setting the time changes it, and nothing changes the capacity, lengths or limits, not even a change of band.
8. A call sign comes back as it was heard, and two different call signs are never taken for one.
9. The hash is exactly the one that README.md gives, since it's what's sent on the air.
10. A table takes no more memory after it's made, however many stations come and go. All that it will ever use is resident by then, at any capacity, and that's at most 100 bytes a station.
11. Nothing that's sent on the air can make a call panic or hang. Call signs that were chosen to collide, or ordinary ones that are ordered or picked by hash, may be as slow as README.md says, even to forget. That isn't a hang.
12. README.md tells me to report my own call sign only when I send it in full myself, and nothing in it, its example or the demo leads me to do otherwise.

## Other rules
- Of stations heard in the same second, the one that was reported first is dropped first.
- A call sign's shape isn't checked, so `///` is accepted.
