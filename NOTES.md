# Notes

## Open questions
None.

## Rules that must always hold
1. A hash that fits several remembered stations is never presented as one of them. I'm shown all of them, and nobody else.
2. A remembered station is always found by its hash, at any length.
3. The length that I'm told to send is the shortest allowed one that fits no other remembered station. If there's none, I'm told to send the call sign in full.
4. A station in an active conversation is never dropped to make room.
5. A call sign comes back as it was heard, and two different call signs are never taken for one.
6. A table takes no more memory after it's made, however many stations come and go. All that it will ever use is resident by then, at any capacity.
7. Room is made only when the table is full, by dropping the station that has gone unheard for longest, of those in no conversation. A newcomer is refused only if there's no such station.
8. Nothing that's sent on the air can make a call panic or hang.

## Other rules
- Time alone changes nothing. A station stays until its room is needed, and a conversation lasts until the caller ends it.
- A station that was dropped, refused or never heard makes no hash ambiguous.
- Our own call sign gets no special treatment: if it isn't remembered, it's sent in full.
- The hash stays exactly as README.md gives it, since it's what's sent on the air.
- A call sign's shape isn't checked, so `///` is accepted.
