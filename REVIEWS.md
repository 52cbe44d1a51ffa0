# Reviews

## 2027-01-07, at 3613974

**No bug found.**

### What was tried
All of it was over HTTP, against the running server and Postgres.
- 600 random events of up to 110 athletes on 1 to 20 lanes, run through up to three rounds and checked against a separate model. That made about 8,400 reseeds, 1,800 reserves and 1,100 ties for the judges.
- Odd marks, names, dates, ids and page cursors, an emptied final, and README.md's first meet.
- A stranger and another club's coach on the secretary's routes and a coach's, a removed coach, and changed passwords.
- Repeats with an `idempotency-key`: after a tie, after the round was removed, with another body and from another coach.
- Ten callers at once through two copies, for 52,000 requests on a chain of rounds, while one copy was killed 12 times. No sheet changed under one revision, no later round had a wrong entry, and nothing got 500. The server also carried on when its database connections were cut.
- Events of 1,000 with everyone tied, on 1 to 20 lanes. No seeding, scratch or advance took over 0.6 s. Of 60 scratches sent to one at the same moment, four got 503 after 30 s and changed nothing. An open event still took entries at 10,000.

### For the owner to decide
README.md or NOTES.md names each of these gaps, so none is counted as a bug. Each was seen, and could hurt someone. The worst is first.

1. **Two different sheets can both say "Final, Revision 1".** Advance and publish, remove the final after a protest, and advance and publish under the same name. The new final is a new event, so its revisions start again. All six athletes on the first sheet had another lane on the second, and neither page prints the event's id or a time. An official can't tell which printout is the old one.
2. **Removing a final brings back whoever scratched from it, with no warning.** Scratch a finalist, call up a reserve, remove the final and advance again. The scratched athlete has a lane again, and the reserve is out. Removing the final is the only way to correct a heat's result, or to undo a mistaken scratch from the final.
3. **A reserve can't be called up before the round is published.** Advance, scratch a finalist and call a reserve: 409 `not_published`, which the ticket doesn't list. The secretary has to publish a sheet that they know is one short, and then replace it. This is the open question in NOTES.md.
4. **Scratching the slowest athlete can move most of a large field.** If seeding missed the best order, a scratch may find it. The fields had eight clubs of equal size and many equal marks. In 4 of 180 fields of 96 or 120, scratching the last seed parted two pairs of clubmates, and moved 6, 50, 57 and 69 athletes to another heat. It didn't happen in 420 fields of up to 64.
5. **A name that's corrected on a final is lost if the final is reopened and seeded again.** The old spelling comes back from the earlier sheet. A correction on the earlier sheet doesn't reach a final that's already seeded, so the secretary has to make it on both.
6. **A scratch sometimes exchanges identical marks for no gain.** NOTES.md says that they're exchanged only where that leaves fewer pairs, and also that the search may miss in a large field. It misses in a field of 40. Enter eight clubs of five on eight lanes, club by club, with marks that cycle through 12.00, 12.10 and so on to 12.60. Seed, publish and scratch seed 1. In 2 of 100 tries, two of the exchanges could be undone together, and still no clubmates would share a heat. It also showed in 7 of the 8,400 random reseeds.

## 2027-01-07, a second review, at 690bcc2

**No bug found.**

### What was tried
This went where the first review didn't. It was all over HTTP, against the built server and Postgres.
- **Upgrades.** A database from the first release (4fbbe37) kept its sheets, sessions and idempotency keys, and its events ran through to a reserve. Going back one release (60fa5ff) and forward again kept the reserves right, and two older builds refused to start. Four copies started together on an empty database. A new SECRETARY_PASSWORD ended the old sessions.
- **Clubmates, against known answers.** The search matched an exact one in all of 900 seedings and reseeds of up to 24 athletes. In fields built so that every clubmate could be parted, it parted them in all 1,080 of 16 to 64, and in 116 of 120 of 96. The other four kept two pairs, which NOTES.md allows. Ties and lanes came out fair over 12,000 draws.
- **A failing database link.** It was cut 1,317 times, often just after a commit, while 100 events were run through to two reserves with an `idempotency-key` on each retried request. Nothing was lost or done twice. The failed tries got 503, apart from 13 that got 500 and then succeeded on a retry.
- **A copy frozen in the middle of scratches.** It held up a scratch through the other copy for 3 to 12 s, and every reply agreed with what was saved.
- **Size.** 48 shapes of a 1,000-entry event with the longest names, a tie of 998 for the judges, an open event of 30,000, a history of 20,000 events, and 300 spectators at once. No request that was sent alone took over 0.2 s. These entries were loaded by SQL.
- **Odd requests.** Names in many scripts, odd sign-in names and bodies, shared links with tracking parameters, and paging through 1,170 athletes who share nine names. A name with a no-break or a Japanese full-width space gets 400.

Neither review has seen the pages in a browser or in print. This machine has no browser.

### For the owner to decide
The first review's six still stand. These follow from what README.md or NOTES.md says, so none is counted as a bug. Each was seen, and could hurt someone. The worst is first.

7. **An old copy that's left running through an upgrade can put anyone in a final.** README.md says to stop old copies, but only warns that they may be unable to seed. With 0816e36 still running, a coach entered a non-qualifier in a reopened final with a mark of 9.00, and the new copy published them as seed 1. The old copy also undid the start of an event that had results and a final.
8. **Undoing a mistaken scratch from a first round redraws everyone.** Scratch the last of 24 from a published event, and then put them back. The secretary has to reopen it, which takes the sheet down, and wait for that club's coach to enter them again. Then 17 of the 24 had another heat or lane. While it's reopened, any coach can change their marks, having seen their rivals' on the sheet.
9. **A mistyped mark is seeded with no warning.** `2.45` for `2:45`, in a field where everyone else is over two minutes, was published as seed 1. The secretary can't correct a mark, so it takes the same reopening and redraw.
10. **One person can get two lanes.** List Zoe Budd twice, as two coaches of one club might, and enter both. The sheet has her twice, with no warning. The spare can be scratched, but never leaves the club's list.
11. **A meet's name and day can't be corrected.** Both are on every sheet, and a meet can't be deleted. A postponed meet needs a new one, with every event added and every mark entered again. NOTES.md mentions the name, but not the day.
12. **A stranger who shares the secretary's address can keep them from signing in.** With wrong passwords arriving from that address, the right one got 429 on all three tries, though an existing session still worked. With `STET_BEHIND_PROXY=https` and the stranger at another address, the secretary signed in at once. README.md warns of a missing setting, but a venue's shared Wi-Fi would be one address too.
