# Notes

## Rules that must always hold
1. Every entered athlete is in exactly one heat and one lane, and no lane is used twice in a heat. That's still so after a scratch, and a scratched athlete is in none.
2. Heat sizes differ by at most one.
3. An athlete's heat is the one that serpentine order gives to their seed position.
4. Nobody is seeded behind a slower athlete. Clubmates are separated only by exchanging athletes whose marks are identical.
5. An athlete draws only from the lanes of their rank group, so the fastest get the centre lanes.
6. A coach sees and changes only their own club's entries, and only the secretary seeds, publishes, changes results, advances and calls up reserves.
7. Until a sheet is published, nothing that's sent to a coach or the public depends on another club's entries in it. That includes refusals and the revision number, though not whether the secretary has seeded it. Who qualified for a later round is part of the earlier round's public results, but who has scratched from it isn't.
8. Under one revision, an event's public sheet always shows the same names in the same heats and lanes.
9. A scratch or a call-up never changes the lane of an athlete who stays in their heat, if that lane belongs to their new rank group.
10. While an event is started, nobody's heat or lane changes.
11. A heat's results, if it has any, are for exactly its athletes.
12. Nobody qualifies by time while a faster finisher fails to qualify.
13. A later round holds exactly those who qualified by the earlier round's recorded results, less its own scratches, with the times that they ran. A reserve counts as a qualifier by time.
14. A later round never has more athletes than it began with.
15. Nobody is called up while a faster finisher has neither `Q` nor `q`.
16. Unless the secretary confirms, removing a round never forgets a scratch.
17. A round that's removed and made again under the same name never publishes a revision number twice.
18. Unless the secretary confirms, no first round is seeded with a doubtful entry.
19. Correcting a meet changes nothing but its name and day.

## Other rules
- A mark is a time, to the hundredth, of under 1,000 minutes. `11.2` and `11.20` are identical. Athletes with no time are seeded last, and count as having identical marks.
- Each seeding by the secretary is a fresh draw. Identical marks are ordered by lot, and then exchanged to leave as few pairs of clubmates in a heat as the search can find.
- After a scratch, identical marks keep their earlier order, and are exchanged only where that leaves fewer pairs of clubmates together. That can take several exchanges that only help together. Fewer pairs come before fewer moves, so in a large field that's crowded with clubmates, parting one more pair may move many. Whoever doesn't keep their lane by rule 9 draws fairly from their group's free lanes.
- The search for clubmates may miss the best order in a large field, since an exact one could take too long for a late scratch.
- An event has 1 to 20 lanes, and 8 unless it's given a number when it's added.
- The fastest rank group has the middle four lanes, or the middle two on a track of six or fewer, and one fewer if the number of lanes is odd. Each later group is two athletes, who draw the next lane out on either side. A group that isn't full still draws from all of its lanes. So on eight lanes, a heat's four fastest draw lanes 3 to 6, the next two draw 2 and 7, and the last two draw 1 and 8, even in a race round a bend.
- Seeding closes an event's entries. After that a new entry, a changed mark or a second seeding gets 409, until the secretary reopens it. An event with no entries can't be seeded.
- The check for doubtful entries comes after seeding's other refusals, and is made again if a first round is reopened. Of two middle times it takes the slower. `NT` doesn't count, and is never odd. It compares the names that athletes have now, and lists every entry that shares one. Later rounds aren't checked, and nor is a reseed after a scratch.
- A coach may scratch their own club's athlete until the event is started, and the secretary anyone. A scratched entry is deleted.
- Heats and sheets show each name as it was when the secretary seeded the event, even after a scratch. A coach may rename an athlete at any time, which shows in the lists of athletes and entries, and in any later seeding of a first round.
- The secretary can put a name right in one event's heats and sheet, until it's reopened. That moves nobody. An open event gets 409 `not_seeded`, and otherwise an athlete who isn't entered gets 404.
- A published sheet shows each athlete's name, club and mark to everyone.
- A published sheet shows a reseed, a reserve or a corrected name at once. Its revision number rises by one with each of those and each draw that's published, though not for a correction to the same name. Nothing that's unpublished raises it, so it gives away no earlier scratch. A reopened event has to be seeded and published again.
- Publishing shows the latest draw, which a scratch may have changed since the secretary looked at it.
- The secretary starts a published event as its first heat goes off. An open or merely seeded one gets 409 `not_published`, and a repeat changes nothing.
- A started event's sheet stays public and listed, at the same revision. Reopening it, or a scratch that would otherwise be accepted, gets 409 `started`. Apart from results, advancing and reserves, any other request is answered as for a published event, and leaves it started.
- Undoing a start makes the event published again, with the same draw and revision. It leaves any other event as it is. While the event has any result, it gets 409 `has_results`.
- A heat's results list each of its athletes once, in finishing order, and no time is faster than an earlier one. Any other list gets 400. Athletes with times are placed 1, 2, 3 and so on as listed, even on equal times. `DNS`, `DNF` and `DQ` may come anywhere and have no place, and the page shows them last, in lane order.
- Putting or clearing results gets 409 `not_started` unless the event is started, then 404 for an unknown heat, and then 409 `advanced` while there's a next round. A body that can't be read, such as one with an `NT`, gets 400 before any of those. Results leave the sheet's revision as it is.
- Results are public as soon as they're in, under the names on the sheet. Their page is 404 while there are none, and the meet's page links to it only while there are some.
- The first `by_place` finishers of each heat qualify as `Q`, and then the `by_time` fastest other finishers as `q`. Nobody qualifies without a time, and unfilled places aren't passed on.
- Where equal times straddle the last place by time, finishing order decides if they're all from one heat. Otherwise advancing gets 409 `tie`, unless `prefer` lists exactly enough of those tied, and passes over nobody who finished ahead in the same heat. A `prefer` that repeats an id, or has anyone who isn't tied, settles nothing. It's ignored when it isn't needed.
- Advancing is refused with the first of these that applies: `advanced`, `results_missing`, `name_taken`, and `tie` or `no_qualifiers`. An event that isn't started gets `results_missing`.
- A next round begins seeded, with the earlier round's meet and lanes. It's run like any event, but entering an athlete or changing a mark gets 409 `qualifiers_only`, even after reopening. A scratch from it alters no `Q` or `q`, and calls nobody up.
- An event that's added by hand begins at revision 0, so it can repeat a removed round's heading. But a later round that takes a name that another of the meet's later rounds has given up carries on from that one's last revision, or from its own if that's higher. A name is taken by advancing or renaming, and given up by removing or renaming. One that was given up before revisions were remembered doesn't count.
- Each time that the secretary seeds a later round, it takes the names that the earlier round's sheet has then. So a name that's put right there after advancing doesn't reach a round that's already seeded.
- Each call for a reserve fills one place that a scratch has left, with the fastest finisher of the earlier round who has no letter. Equal times are settled as for the last place by time. The reserve is marked `q`, and whoever scratched keeps their letter, so they're never called back.
- A call is refused with the first of these that applies: `first_round`, `started`, `no_vacancy`, `no_reserve`, `tie` and `not_published`. An empty lane isn't a vacancy, and nor is a place that nobody qualified for. A round has to be published first, since by rule 7 a reserve's `q` mustn't give away a scratch.
- A reserve has the name that the earlier sheet has when they're called up, and everyone else keeps theirs. The round is reseeded as after a scratch, with the reserve behind any identical marks unless an exchange parts clubmates.
- Removing a next round takes its sheet, its scratches and every `Q` and `q` with it, including its reserves', and frees its name. It gets 409 `started` if that round is started, and otherwise 409 `has_scratches` if anyone has scratched from it and the secretary hasn't confirmed. That lists them in order of name, reserves included, under their names on the earlier sheet. Advancing again makes a new event, with a new id.
- A coach learns their athletes' heats and lanes from the published sheet.
- There's one secretary, who signs in as `secretary`, runs every meet and enters no marks. To change that password, restart with another SECRETARY_PASSWORD.
- A club may have several coaches. For a forgotten password, the secretary removes the coach and adds them again, and the club keeps its entries. That's a new account, which has none of the old one's sessions or idempotency keys.
- A session lasts 30 days, or until it's been unused for 12 hours, its password changes or its coach is removed. A request that began a few seconds before that may still finish, but a coach's change whose body was still being sent isn't saved.
- Another club's athlete or entry gets 404, as if it didn't exist.
- A coach can get three small hints about other clubs. The gaps in their athletes' ids say how many athletes the others have listed. That an event is seeded means that it had 1 to 1,000 entries. And the time that an entry or a scratch takes says roughly how large the event is.
- A name has up to 100 characters. Two clubs can't share one, and nor can two events of a meet, so a taken one gets 409 `name_taken`. Two athletes can. Names are compared exactly, so two that differ only in capitals, spacing or how an accent was typed count as different.
- A club can list 10,000 athletes, and enter 200 in an event. An event can be seeded with 1,000 entries. With more, the secretary gets 409 until enough are scratched. No coach is refused for that, since it would tell them how many the other clubs had entered.
- A coach can send 20,000 changes with an `idempotency-key` in any 24 hours, counting repeats and refusals. More get 429, but a change without a key is still taken. Each copy of the server counts by itself, from when it starts.
- Clubs, athletes, meets and first rounds are never deleted, and clubs can't be renamed.
- A meet's corrected name and day show at once in the lists and pages, and no revision rises.
