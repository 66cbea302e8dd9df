# Notes

## Open questions
- **How recent is "recently heard"?** SPEC.md gives no age, so the table has no clock. A station stays until its room is needed, however quiet the band is.
- **Should a dropped station still make a hash ambiguous?** Here it doesn't, since fixed memory can't remember everyone. If two stations share a hash and one is dropped, the hash resolves to the other. The same goes for a station that was refused or never heard, and README.md says how often. Only longer hashes make that rare.
- **Should a station that's heard only by its hash be kept?** Here `resolve` doesn't count as hearing it, since the hash may be a stranger's. So a busy station can be dropped unless the caller passes it to `hear` or `begin_conversation`.
- **What should be recommended for a station that isn't remembered?** Here, to send the call sign in full, since there's no sign that anyone has heard it. That goes for the sender's own call sign too, which the caller should add only once it has been sent in full.
- **When is a conversation active?** Here, from the caller's `begin_conversation` to its `end_conversation`, with no timeout. If every station is in one, a newcomer is refused.
- **Which hash, and which lengths?** SPEC.md names neither. The hash is this package's own, and the caller lists the lengths that its mode allows. It's one multiplication, so collisions come in patterns. A mix of call signs collides as often as under a random hash, but the 20,280 from K0AA/MM to W9ZZ/MM that start with K, N or W have 699 colliding pairs at 22 bits, where a random hash has 49. A hash that mixes more would change what's sent on the air, so decide before anyone uses this one.
- **Are 12 characters enough?** No more fit in 64 bits, so a call sign such as VP2E/W1ABC/MM is refused, and has no hash. Its shape isn't checked, so `///` is accepted.
- **Does the stretch that's scanned have to be short in a nearly empty table too?** Here it's all the slots that belong to the hash, so a few bits in a very large table take microseconds or more. README.md has the times. Skipping vacant slots would need a second structure beside the one array.

## Rules that must always hold
1. A hash that fits several remembered stations is never presented as one of them. I'm shown all of them, and nobody else.
2. A remembered station is always found by its hash, at any length.
3. The length that I'm told to send is the shortest allowed one that fits no other remembered station. If there's none, I'm told to send the call sign in full.
4. A station in an active conversation is never dropped to make room.
5. A call sign comes back as it was heard, and two different call signs are never taken for one.
6. A table takes no more memory after it's made, however many stations come and go. All that it will ever use is resident by then, at any capacity.
7. Room is made only when the table is full, by dropping the station that has gone unheard for longest, of those in no conversation. A newcomer is refused only if there's no such station.
8. Nothing that's sent on the air can make a call panic or hang.
