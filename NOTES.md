# Notes

## Open questions
- **May a coach rename an athlete who's already on a heat sheet?** They may, at any time, so that a spelling can be put right. But that also lets a coach put another runner in a seeded place, and every published sheet shows the new name, even a past meet's, under the same revision number. A sheet could instead keep the names as they were seeded.
- **Should a meet's sheets be frozen once it has been run?** They aren't. A scratch after the heats have started, or a month later, still draws every lane again.
- **Which lanes belong to which rank group?** The spec doesn't say. On eight lanes, a heat's four fastest draw lanes 3 to 6, the next two draw 2 and 7, and the last two draw 1 and 8. That's used for races round a bend too, though some rule books favour the outer lanes there.
- **May a published heat sheet show marks?** A coach sees only their own club's entries, but a heat sheet is for everyone. It shows each athlete's name, club and mark, as printed ones do. Until it's published, nothing of one club's entries is shown to another.
- **How much should a late scratch change?** The event is seeded afresh, with a new draw, so anyone's heat and lane may change.
- **Who should hear that an event is too large?** Refusing its 1,001st entry would tell that coach how many the other clubs had entered. So the entry is taken, and it's the secretary who is refused, at seeding.
- **Must clubmates be separated whenever any order would do it?** The search sometimes misses one. In fields with many ties that were built to have a perfect order, it found that in all 2,000 tries of up to 48 athletes. Where every heat needed one athlete from each club, it missed in up to 2% of fields of 64 to 96, and more often from 200. An exact search could take too long for a late scratch.
- **Do three small hints about other clubs matter?** Athletes' ids come from one counter, so the gaps in a club's ids say how many athletes the others have listed, though not who they are or what they've entered. Random ids would hide that, and be harder to type. Every coach sees that an event is seeded, which means that it had 1 to 1,000 entries. And an entry or a scratch loads the whole event, so a coach who times one can tell roughly how large it is: about 2 ms when it's empty, and 6 ms with 1,000 entries.

## Rules that must always hold
1. Every entered athlete is in exactly one heat and one lane, and no lane is used twice in a heat. That's still so after a scratch, and a scratched athlete is in none.
2. Heat sizes differ by at most one.
3. An athlete's heat is the one that serpentine order gives to their seed position.
4. Nobody is seeded behind a slower athlete. Clubmates are separated only by exchanging athletes whose marks are identical.
5. An athlete draws only from the lanes of their rank group, so the fastest get the centre lanes.
6. A coach sees and changes only their own club's entries, and only the secretary seeds and publishes.
7. Until a sheet is published, nothing that's sent to a coach or the public depends on another club's entries in it. That includes refusals and the revision number, though not whether the secretary has seeded it.

## Other rules
- A mark is a time, to the hundredth, of under 1,000 minutes. `11.2` and `11.20` are identical. Athletes with no time are seeded last, and count as having identical marks.
- Identical marks are ordered by lot, and then exchanged to leave as few pairs of clubmates in a heat as the search can find.
- An event has 1 to 20 lanes, and 8 unless it's given a number when it's added.
- The fastest rank group has the middle four lanes, or the middle two on a track of six or fewer, and one fewer if the number of lanes is odd. Each later group is two athletes, who draw the next lane out on either side. A group that isn't full still draws from all of its lanes.
- Seeding closes an event's entries. After that a new entry, a changed mark or a second seeding gets 409, until the secretary reopens it. An event with no entries can't be seeded.
- A coach may scratch their own club's athlete at any time, and the secretary anyone. A scratched entry is deleted.
- A published sheet shows a reseed at once. Its revision number rises with each draw that's published, and is 0 before the first, so it gives away no earlier scratch. A reopened event has to be seeded and published again.
- Publishing shows the latest draw, which a scratch may have changed since the secretary looked at it.
- A coach learns their athletes' heats and lanes from the published sheet.
- There's one secretary, who signs in as `secretary`, runs every meet and enters no marks. To change that password, restart with another SECRETARY_PASSWORD.
- A club may have several coaches. For a forgotten password, the secretary removes the coach and adds them again, and the club keeps its entries. That's a new account, which has none of the old one's sessions or idempotency keys.
- A session lasts 30 days, or until it's been unused for 12 hours, its password changes or its coach is removed. A request that began a few seconds before that may still finish, but a coach's change whose body was still being sent isn't saved.
- Another club's athlete or entry gets 404, as if it didn't exist.
- A name has up to 100 characters. Two clubs can't share one, and nor can two events of a meet. Two athletes can. Names are compared exactly, so two that differ only in capitals, spacing or how an accent was typed count as different.
- A club can list 10,000 athletes, and enter 200 in an event. An event can be seeded with 1,000 entries. With more, the secretary gets 409 until enough are scratched.
- A coach can send 20,000 changes with an `idempotency-key` in any 24 hours, counting repeats and refusals. More get 429, but a change without a key is still taken. Each copy of the server counts by itself, from when it starts.
- Clubs, athletes, meets and events are never deleted, and clubs and meets can't be renamed.
