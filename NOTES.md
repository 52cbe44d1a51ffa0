# Notes

## Rules that must always hold
1. Every entered athlete is in exactly one heat and one lane, and no lane is used twice in a heat. That's still so after a scratch, and a scratched athlete is in none.
2. Heat sizes differ by at most one.
3. An athlete's heat is the one that serpentine order gives to their seed position.
4. Nobody is seeded behind a slower athlete. Clubmates are separated only by exchanging athletes whose marks are identical.
5. An athlete draws only from the lanes of their rank group, so the fastest get the centre lanes.
6. A coach sees and changes only their own club's entries, and only the secretary seeds, publishes, changes results, advances and calls up reserves.
7. Until a sheet is published, nothing that's sent to a coach or the public depends on another club's entries in it. That includes refusals and the revision number, though not whether the secretary has seeded it. Who qualified for a later round is part of the earlier round's public results, but who has scratched from it isn't.
8. Under one revision, an event's public sheet always shows the same names in the same heats and lanes. A round that's removed and made again under the same name never publishes a revision number twice.
9. A scratch or a call-up never changes the lane of an athlete who stays in their heat, if that lane belongs to their new rank group.
10. While an event is started, nobody's heat or lane changes.
11. A heat's results, if it has any, are for exactly its athletes.
12. Nobody qualifies by time, or is called up, while a faster finisher has neither `Q` nor `q`.
13. A later round holds exactly those who qualified by the earlier round's recorded results, less its own scratches, with the times that they ran. A reserve counts as a qualifier by time, and the round never has more athletes than it began with.
14. Unless the secretary confirms, removing a round never forgets a scratch.
15. Unless the secretary confirms, no first round is seeded with a doubtful entry.
16. Correcting a meet changes nothing but its name and day, which show at once in the lists and pages.

## Other rules

### Entries and seeding
- A mark is a time, to the hundredth, of under 1,000 minutes. `11.2` and `11.20` are identical. Athletes with no time are seeded last, and count as having identical marks.
- A club can list 10,000 athletes, and enter 200 in an event. An event can be seeded with 1 to 1,000 entries, and otherwise the secretary gets 409. No coach is refused because the event is full, since that would tell them how many the other clubs had entered.
- Once an event is seeded, a new entry, a changed mark or a second seeding gets 409 until it's reopened.
- The check for doubtful entries comes after seeding's other refusals, each time that the secretary seeds a first round. Of two middle times it takes the slower. `NT` doesn't count, and is never odd. It compares the names that athletes have now, and lists every entry that shares one.
- Each seeding by the secretary is a fresh draw. Identical marks are ordered by lot, and then exchanged to leave as few pairs of clubmates in a heat as a search can find. It may miss the best order in a large field, since an exact one could take too long for a late scratch.
- An event has 1 to 20 lanes, and 8 unless it's given a number when it's added.
- The fastest rank group has the middle four lanes, or the middle two on a track of six or fewer, and one fewer if the number of lanes is odd. Each later group is two athletes, who draw the next lane out on either side. A group that isn't full still draws from all of its lanes. So on eight lanes, a heat's four fastest draw lanes 3 to 6, the next two draw 2 and 7, and the last two draw 1 and 8, even in a race round a bend.
- A scratch deletes the entry, and the secretary may scratch anyone. In the reseed, identical marks keep their earlier order, unless the search finds exchanges that leave fewer pairs of clubmates together. Fewer pairs come before fewer moves. Whoever doesn't keep their lane by rule 9 draws fairly from their group's free lanes.

### Publishing and starting
- A published sheet shows each athlete's name, club and mark to everyone. It always has the latest draw, which a scratch may have changed since the secretary looked at it. A reopened event has to be seeded and published again.
- A revision rises by one with each draw that's published, and with each reseed, reserve or changed name on a public sheet. Nothing else raises it, except that a later round which takes a name that another of the meet's later rounds has given up carries on from that one's last revision, if that's higher than its own. A name is taken by advancing or renaming, and given up by removing or renaming. One that was given up before revisions were remembered doesn't count.
- Starting an open or merely seeded event gets 409 `not_published`. A started event's sheet is still public, and starting or publishing it again changes nothing. Reopening it, or a scratch that would otherwise be accepted, gets 409 `started`.
- Undoing a start makes the event published again, with the same draw, and does nothing to one that isn't started. While the event has any result, it gets 409 `has_results`.

### Names
- A name has up to 100 characters. Two clubs can't share one, and nor can two events of a meet, so a taken one gets 409 `name_taken`. Two athletes can. Names are compared exactly, so two that differ only in capitals, spacing or how an accent was typed count as different.
- An event's heats, sheet and results show each athlete's name as it was when the secretary seeded it, or when they were called up. A first round takes the names from the coaches' lists, and a later round from the earlier round's sheet. So a coach's rename shows at once only in the lists of athletes and entries, and a correction to the earlier sheet doesn't reach anyone who's already seeded in the next round.
- The secretary's correction of a name moves nobody, and lasts until that event is reopened. An open event gets 409 `not_seeded`, and otherwise an athlete who isn't entered gets 404.

### Results
- A heat's results get 400 if they don't list each of its athletes once, or if a time is faster than an earlier one. Athletes with times are placed 1, 2, 3 and so on as listed, even on equal times. `DNS`, `DNF` and `DQ` may come anywhere and have no place, and the page shows them last, in lane order.
- Putting or clearing results gets 409 `not_started` unless the event is started, then 404 for an unknown heat, and then 409 `advanced` while there's a next round. A body that can't be read, such as one with an `NT`, gets 400 before any of those.
- Results are public as soon as they're in. Their page is 404 while there are none, and the meet's page links to it only while there are some.

### Later rounds
- Nobody qualifies without a time, and places that aren't filled aren't passed on.
- Where equal times straddle the last place by time, or a reserve's place, finishing order decides if they're all from one heat. Otherwise `prefer` has to list exactly enough of those tied, and pass over nobody who finished ahead in the same heat. One that repeats an id, or has anyone who isn't tied, settles nothing. It's ignored when it isn't needed.
- Advancing is refused with the first of these that applies: `advanced`, `results_missing`, `name_taken`, and `tie` or `no_qualifiers`. An event that isn't started gets `results_missing`.
- A next round has the earlier round's meet and lanes. Entering an athlete in it or changing a mark gets 409 `qualifiers_only`, even after reopening. A scratch from it calls nobody up, and whoever scratched keeps their letter, so they're never called back.
- A reserve is marked `q`. The round is reseeded as after a scratch, with the reserve behind any identical marks unless an exchange parts clubmates.
- A call for a reserve is refused with the first of these that applies: `first_round`, `started`, `no_vacancy`, `no_reserve`, `tie` and `not_published`. An empty lane isn't a vacancy, and nor is a place that nobody qualified for. A round has to be published first, since by rule 7 a reserve's `q` mustn't give away a scratch.
- Removing a next round takes its sheet, its scratches and every `Q` and `q` with it, including its reserves', and frees its name. A started one gets 409 `started`, even if it has scratches. `has_scratches` lists them in order of name and then of id, reserves included, under their names on the earlier sheet. Advancing again makes a new event, with a new id.

### Accounts and clubs
- There's one secretary, who runs every meet and enters no marks. To change their password, restart with another SECRETARY_PASSWORD.
- A club may have several coaches. For a forgotten password, the secretary removes the coach and adds them again, and the club keeps its entries. That's a new account, which has none of the old one's sessions or idempotency keys.
- A session lasts 30 days, or until it's been unused for 12 hours, its password changes or its coach is removed. A request that began a few seconds before that may still finish, but a coach's change whose body was still being sent isn't saved.
- Another club's athlete or entry gets 404, as if it didn't exist.
- A coach can get three small hints about other clubs. The gaps in their athletes' ids say how many athletes the others have listed. That an event is seeded means that it had 1 to 1,000 entries. And the time that an entry or a scratch takes says roughly how large the event is.
- A coach can send 20,000 changes with an `idempotency-key` in any 24 hours, counting repeats and refusals. More get 429, but a change without a key is still taken. Each copy of the server counts by itself, from when it starts.
- Clubs, athletes, meets and first rounds are never deleted, and clubs can't be renamed.
