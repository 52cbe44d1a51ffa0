# Track Heat Seeder

An HTTP service for track meets, with its data in Postgres. Coaches enter their athletes' season marks. The meet secretary seeds each event: athletes are ranked by mark and dealt serpentine into heats, lanes are drawn by rank group, and clubmates are separated where identical marks allow it. A late scratch reseeds the event, and athletes keep their lanes where they can. Published heat sheets are web pages that anyone can read, and once the secretary starts an event, nobody's heat or lane changes. The secretary then records each heat's results, which are public too, and advances the qualifiers to a next round that's seeded from the times they ran. If one of them scratches, the secretary can call up the next fastest as a reserve.

## Running it

Postgres 14 or later has to be installed.

    export SECRETARY_PASSWORD='choose a long password'
    stet run        # serves http://127.0.0.1:8080, on a development database

`stet release` builds it for production, where DATABASE_URL names the database, HOST and PORT say where to listen, and HOSTS lists the site's names. Put it behind a proxy that does TLS, and set `STET_BEHIND_PROXY=https`. Without that, all callers count as one address, so a stranger's wrong passwords can stop the secretary from signing in. Any number of copies can share a database. Stop the old copies before you start a new release, since a migration can leave them unable to seed.

## A first meet

The secretary adds a club, its coach, a meet and an event. The coach enters two athletes, and the secretary seeds and publishes.

    api=http://127.0.0.1:8080
    sign_in() { curl -s $api/session --json "{\"name\": \"$1\", \"password\": \"$2\"}" | cut -d'"' -f4; }
    as() { token=$1 method=$2 route=$3; curl -s -X $method $api$route -H "Authorization: Bearer $token" ${4:+--json} ${4:+"$4"}; echo; }

    secretary=$(sign_in secretary "$SECRETARY_PASSWORD")
    as $secretary POST /clubs '{"name": "Valley Harriers"}'
    as $secretary POST /coaches '{"name": "ann", "password": "spikes and blocks", "club_id": 1}'
    as $secretary POST /meets '{"name": "County Open", "day": "2027-03-06"}'
    as $secretary POST /meets/1/events '{"name": "Women 400 m", "lanes": 8}'

    ann=$(sign_in ann 'spikes and blocks')
    as $ann POST /athletes '{"name": "Zoe Budd"}'
    as $ann POST /athletes '{"name": "Mia Okafor"}'
    as $ann PUT /events/1/entries/1 '{"mark": "58.42"}'
    as $ann PUT /events/1/entries/2 '{"mark": "1:01.30"}'

    as $secretary POST /events/1/seed
    as $secretary POST /events/1/publish
    as $ann DELETE /events/1/entries/2    # a late scratch

The sheet is now at http://127.0.0.1:8080/events/1/sheet. On the day, the secretary starts the event, records its one heat and seeds a final.

    as $secretary POST /events/1/start
    as $secretary PUT /events/1/results/1 '{"results": [{"athlete_id": 1, "result": "57.90"}]}'
    as $secretary POST /events/1/advance '{"name": "Women 400 m final", "by_place": 2, "by_time": 2}'

The results are at http://127.0.0.1:8080/events/1/results, and the final is event 2, ready to publish.

## Routes

| Who | Route | What it does |
|-|-|-|
| Anyone | `GET /`, `/meets/:id/sheets`, `/events/:id/sheet`, `/events/:id/results` | Web pages of what's published, and of the results that are in |
| Anyone | `POST /session` with `name`, `password` | Signs in, and returns a bearer `token` |
| Anyone | `GET /healthz` | Says that the server is up, without asking the database |
| Both roles | `DELETE /session` | Signs out |
| Both roles | `GET /clubs`, `/meets`, `/meets/:id/events` | Lists them |
| Both roles | `GET /events/:id/entries` | Lists the club's entries, or all of them for the secretary |
| Both roles | `DELETE /events/:id/entries/:athlete_id` | Scratches an athlete, and reseeds if the event was seeded. A started event refuses it |
| Coach | `PUT /password` with `old_password`, `new_password` | Changes it, and returns a new `token` |
| Coach | `GET /athletes`, `POST /athletes` and `PUT /athletes/:id` with `name` | Lists, adds and renames the club's athletes |
| Coach | `PUT /events/:id/entries/:athlete_id` with `mark` | Enters an athlete, or corrects their mark. A later round refuses it |
| Secretary | `POST /clubs` with `name` | Adds a club |
| Secretary | `GET /coaches`, `POST /coaches` with `name`, `password`, `club_id`, `DELETE /coaches/:name` | Lists, adds and removes coaches |
| Secretary | `POST /meets` and `PUT /meets/:id` with `name`, `day` | Adds a meet, or corrects one at any time |
| Secretary | `POST /meets/:id/events` and `PUT /events/:id` with `name`, `lanes` | Adds an event, or corrects an open one |
| Secretary | `POST /events/:id/seed` | Closes the entries, and draws the heats. A first round with a doubtful entry needs `?confirm=true` |
| Secretary | `GET /events/:id/heats` | Shows the heats, published or not, with each lane's `result`, `place` and `qualified` |
| Secretary | `POST /events/:id/publish` | Makes the heat sheet public |
| Secretary | `PUT /events/:id/names/:athlete_id` with `name` | Puts a name right in that event's heats and sheet |
| Secretary | `POST /events/:id/start` | Freezes a published event's heats and lanes, as its first heat goes off |
| Secretary | `DELETE /events/:id/start` | Undoes that, unless the event has results |
| Secretary | `POST /events/:id/reopen` | Discards the heats, and takes entries again. A started event refuses it |
| Secretary | `PUT /events/:id/results/:heat` with `results` | Replaces a heat's results with a list of `athlete_id` and `result`, in finishing order |
| Secretary | `DELETE /events/:id/results/:heat` | Clears them |
| Secretary | `POST /events/:id/advance` with `name`, `by_place`, `by_time`, and for a tie `prefer` | Seeds a next round from the qualifiers. That's a new event, whose `previous_id` is this one's id |
| Secretary | `POST /events/:id/reserve` with `{}`, or for a tie `prefer` | Fills one place that a scratch has left in a published later round, with the fastest finisher who hasn't qualified |
| Secretary | `DELETE /events/:id/advance` | Removes the next round, unless it's started. One that anyone has scratched from needs `?confirm=true` |

Bodies are JSON. A mark is a time such as `"10.85"` or `"1:58.40"`, or `"NT"` for no time. A result is a time, `"DNS"`, `"DNF"` or `"DQ"`. A 409 `tie` has the number of `places` left, and lists those who are `tied`, each with an `athlete_id`, `athlete`, `heat` and `place`. Lists of clubs, coaches, athletes, meets and events come in pages of up to 500: pass a page's `next` as `?after=`. A change to a club, an athlete, a meet, an event, an entry or a result can be retried safely with an `idempotency-key` header. NOTES.md has the rules that the spec leaves open.

### When the secretary is asked to confirm

Two refusals guard against slips. Each changes nothing, and the same request with `?confirm=true` goes ahead.

Seeding a first round gets 409 `doubtful` if a time is under half, or over twice, the middle one of the event's times, or if two entries of one club have exactly the same name. The reply always has both lists. The event stays open, so a coach can correct a mark, or an entry can be scratched. **Both checks are rules of thumb.** They miss a small slip in a mark, such as `2:54` for `2:45`, and another spelling of a name, such as Zoë for Zoe.

    {"error": "…", "code": "doubtful",
     "odd_marks": [{"athlete_id": 4, "athlete": "Mia Okafor", "club": "Valley Harriers", "mark": "2.45"}],
     "same_names": []}

Removing a round gets 409 `has_scratches` if anyone has scratched from it, since advancing again could give them a lane.

    {"error": "…", "code": "has_scratches", "scratched": [{"athlete_id": 1, "athlete": "Zoe Budd"}]}

A round that's made again under the same name carries on from the removed one's revision, so its sheets can be told from the old ones.

## What's proved, and what's tested

The proofs are about events as they're held in memory, in calls that finish. The steps around them are only tested:
- Reading a request, finding who sent it, and refusing to enter another club's athlete.
- Locking, loading and saving an event, and showing it in a reply or on a page.
- Creating, finding and deleting an event's other rounds, and looking up the names when the secretary seeds.

**Proved about seeding,** for any entries, any number of lanes and any draw. An event that keeps these rules is called correctly seeded below.
- Every entered athlete is in exactly one heat and one lane, in the fewest heats that will hold them, and no lane is used twice in a heat.
- Heat sizes differ by at most one.
- An athlete's heat is the one that serpentine order gives to their seed position.
- Nobody is seeded behind a slower athlete, even to separate clubmates.
- The search that separates clubmates is given each entry's real club and mark, and its answer is used. How well it separates them is only tested.
- Each athlete's lane is one of their rank group's, as NOTES.md lists them, and a faster group's lanes are nearer the centre than a slower one's.

**Proved about every change to a single event,** all of which go through src/locked_field.stet. This list leaves out advancing, calling up a reserve and removing a round, which have their own lists below. So a reserve can join a round and move others, though nothing here can.
- Once an event is seeded, it stays correctly seeded until it's reopened, with each athlete who is still entered and nobody else.
- In that time its name and number of lanes are fixed, its entries can only be scratched, and nobody's heat or lane moves without a scratch.
- In that time only the secretary changes a name in its heats, and a scratch changes none.
- An athlete who stays in their heat keeps their lane, if it belongs to their new rank group.
- While an event is started, its entries, seeds, heats and lanes stay as they are, and it can only go back to being published.
- A coach never adds, alters or removes another club's entry. Nor can they seed, publish, start or reopen the event, undo its start, or alter its name or its lanes.
- The secretary never adds an entry or alters a mark.
- The revision number rises by one when a sheet becomes public, or when a public one's entries, names, heats or lanes change, and otherwise stays as it is. The one exception is that the secretary's request can move an open later round's revision up, and never down, to carry on from its name's last one. Finding that number is only tested.
- Unless the secretary confirms, no first round is seeded with a time that's under half, or over twice, the middle one, or with two clubmates under one name.
- Only a started event has results, and a heat's results, if it has any, are for exactly its athletes.
- Only the secretary changes results, and not once anyone has qualified by them.
- Nobody gains or loses a `Q` or `q`.
- A later round's entries can only be scratched, even after it's reopened.

**Proved about entering, publishing and results:**
- An open first round takes up to 200 entries from each club, and any corrected mark. An entry's club or the secretary can scratch it, until the event is started. None of that touches another entry.
- Whether a coach's entry or scratch is accepted, and the words of a refusal, don't depend on other clubs' entries.
- The secretary can seed an open event of 1 to 1,000 entries that passes the check for doubtful ones, publish a seeded one, start a published one, undo the start of one that has no results, correct an open one and reopen any that isn't started. Each of those keeps the entries. Publishing, starting and undoing a start keep the draw.
- That check refuses only a first round that has an odd mark or two clubmates of one name, and never once the secretary has confirmed. Who its reply lists is only tested.
- The secretary can put right the name of anyone who's seeded, and that changes no other athlete's.
- The secretary can record or clear the results of any heat of a started event that has no next round, and that changes nothing else.
- A heat's results are accepted exactly when they list each of its athletes once, nobody else, and no time faster than an earlier one. Those with times are placed as listed.

**Proved about advancing and removing a round:**
- Advancing needs every heat's results, and an event that has no next round yet. That it's accepted whenever it should be is only tested.
- Only finishers qualify, by their recorded results. The first `by_place` of each heat do so by place, and `by_time` others by time, or all of them if there are fewer.
- Nobody qualifies by time while a faster finisher fails to qualify, or one who finished ahead in the same heat on an equal time.
- The judges are asked to settle a tie only if athletes in different heats have equal times. Which ties go to them, and that their `prefer` then decides, is only tested.
- The new round has exactly the qualifiers, each with their club, the time that they ran and their name on the earlier sheet. It's correctly seeded, and isn't public.
- The secretary can remove a next round exactly when it isn't started, and either nobody has scratched from it or they confirm. That clears its entries and heats, and every `Q` and `q` of the earlier round.
- No change to the two rounds forgets a scratch, unless the secretary confirms. Who the refusal lists is only tested.
- Only the secretary advances or removes a round, and neither changes anything of the earlier round but who qualified.

**Proved about reserves:**
- A later round never has more athletes than it began with.
- Nobody is called up while a faster finisher has neither `Q` nor `q`. How equal times are settled for a reserve is only tested.
- A call marks one more finisher `q`, and enters them with their club, the time that they ran and their name on the earlier sheet. Everyone else keeps their `Q` or `q` and their name, and the call brings back nobody who scratched.
- The round stays correctly seeded, and its revision rises by one. An athlete who stays in their heat keeps their lane, if it belongs to their new rank group.
- Only the secretary calls up a reserve, and only for a round that's published and isn't started. That changes nothing of the earlier round but who qualified.
- Such a call is accepted if there's a vacancy and a finisher to fill it, as long as no two of the finishers who are waiting ran equal times in different heats. Other calls, and which refusal each gets, are only tested.

**Checked at run time.** The database refuses a lane that's used twice in a heat, and an entry of another club's athlete. It also refuses a result for an athlete who has no lane, and a second next round. After each change, the stored rows are read back, and a seeded event has to have one place for each entry.

**Only tested:**
- That no other reply gives away a club's unpublished entries. Scenes are played twice, with and without an entry or a scratch, and every route has to send another coach and the public the same bytes. They cover open, full, seeded and reopened events, a sheet that's published or started after a scratch, a refusal to seed, and a scratch from an unpublished final, with and without a call for a reserve or a removal. They don't compare how long a reply takes, and NOTES.md lists what a coach can still learn.
- How well clubmates are separated. It's a search, which matches an exhaustive one on a thousand fields of up to 12. On a larger field it may miss the best order, though it leaves no single exchange that would help.
- That a scratch exchanges identical marks only where that leaves fewer pairs. On the same thousand fields it moves the fewest athletes that any best order does. On 60 fields of 48 or 120, no single exchange and no whole tie can be put back without adding a pair. But it now and then exchanges a few athletes for no gain, which has been seen in a field of 40.
- That ties are fair, that lane draws are fair on eight lanes, even when some athletes keep their lanes, and reach all of a group's lanes on any track, and that each seeding, each scratch and each heat has a draw of its own.
- Sign-in, roles, and finding a coach's club. That a removed coach's unfinished request is refused, and that a new coach of the same name gets none of their access or replies.
- That what's saved and read back agrees with a plain model of the rules, over hundreds of requests, with the right code for each conflict. In those, a public sheet never changes under one revision, whoever is renamed. The model also runs an event through three rounds, with their results, scratches, reserves and removals.
- That no two sheets of a meet's later rounds have the same name and revision, over hundreds of random steps that make, rename, publish and remove them.
- That correcting a meet changes nothing in its lists and pages but its name and day, and nothing of another meet.
- That qualifying, with its ties and the judges' decisions, agrees with a plain model on 20,000 small events.
- That a reserve is seeded behind identical marks.
- That events seeded by an earlier release keep the names that they showed, and that its later rounds take reserves, and leave their last revision when they're removed.
- Reading marks and results. That the pages show what was drawn and run, and who qualified, with each athlete's club, only once it's published, and with no markup from a name.
- Callers who act at the same time: scratches with each other, and with publishing, starting, reopening and a corrected name; two events that want one name; an entry, a corrected or mistyped mark, a rename or a change of lanes with seeding; reading a sheet with a reseed or a reopening; a result with an undone start or with advancing; two advances; removing a round with its start, its publishing, a scratch, an advance or another removal; one round giving up a name as another takes it; and a call for a reserve with another call, a scratch, the start, a reopening or a removal. Those run on one copy of the server, and test/two_copies.py races entries, seeding and scratches through two.
- A scratch, an advance or a call for a reserve that's retried after a crash or a lost reply.
- The largest event, of 1,000 entries, which test/largest_event.py runs through the built server, along with its results, a next round of 1,000, a reserve for one of 999, and refusals that list all 1,000 as scratched or doubtful.
- The limit on a coach's idempotency keys, and that the largest club fits in it, in test/idempotency_keys.py.
