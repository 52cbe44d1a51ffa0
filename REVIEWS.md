# Reviews

## 2027-01-07, at 3613974

**No bug found.**

### What was tried
All of it was over HTTP, against the running server and Postgres.
- 600 random events of up to 110 athletes on 1 to 20 lanes, run through up to three rounds and checked against a separate model. That made about 8,400 reseeds, 1,800 reserves and 1,100 ties for the judges.
- Odd marks, names, dates, ids and page cursors, an emptied final, and README.md's first meet.
- A stranger and another club's coach on the secretary's routes and a coach's, a removed coach, and changed passwords.
- Repeats with an `idempotency-key`: after a tie, after the round was removed, with another body and from another coach.
- Ten callers at once through two copies, for 52,000 requests on a chain of rounds, while one copy was killed 12 times. No sheet changed under one revision, no later round had a wrong entry, and nothing got 500. The server also carried on when its database connections were cut.
- Events of 1,000 with everyone tied, on 1 to 20 lanes. No seeding, scratch or advance took over 0.6 s. Of 60 scratches sent to one at the same moment, four got 503 after 30 s and changed nothing. An open event still took entries at 10,000.

### For the owner to decide
README.md or NOTES.md names each of these gaps, so none is counted as a bug. Each was seen, and could hurt someone. The worst is first.

1. **Two different sheets can both say "Final, Revision 1".** Advance and publish, remove the final after a protest, and advance and publish under the same name. The new final is a new event, so its revisions start again. All six athletes on the first sheet had another lane on the second, and neither page prints the event's id or a time. An official can't tell which printout is the old one.
2. **Removing a final brings back whoever scratched from it, with no warning.** Scratch a finalist, call up a reserve, remove the final and advance again. The scratched athlete has a lane again, and the reserve is out. Removing the final is the only way to correct a heat's result, or to undo a mistaken scratch from the final.
3. **A reserve can't be called up before the round is published.** Advance, scratch a finalist and call a reserve: 409 `not_published`, which the ticket doesn't list. The secretary has to publish a sheet that they know is one short, and then replace it. This is the open question in NOTES.md.
4. **Scratching the slowest athlete can move most of a large field.** If seeding missed the best order, a scratch may find it. The fields had eight clubs of equal size and many equal marks. In 4 of 180 fields of 96 or 120, scratching the last seed parted two pairs of clubmates, and moved 6, 50, 57 and 69 athletes to another heat. It didn't happen in 420 fields of up to 64.
5. **A name that's corrected on a final is lost if the final is reopened and seeded again.** The old spelling comes back from the earlier sheet. A correction on the earlier sheet doesn't reach a final that's already seeded, so the secretary has to make it on both.
6. **A scratch sometimes exchanges identical marks for no gain.** NOTES.md says that they're exchanged only where that leaves fewer pairs, and also that the search may miss in a large field. It misses in a field of 40. Enter eight clubs of five on eight lanes, club by club, with marks that cycle through 12.00, 12.10 and so on to 12.60. Seed, publish and scratch seed 1. In 2 of 100 tries, two of the exchanges could be undone together, and still no clubmates would share a heat. It also showed in 7 of the 8,400 random reseeds.
