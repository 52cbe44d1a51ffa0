# Track Heat Seeder

This is an HTTP service for running the heats of a track meet, with its data in Postgres. Club coaches enter their athletes' season marks, and the meet secretary seeds each event. Seeding ranks the athletes by mark, deals them serpentine into heats, and draws lanes so that the fastest get the centre of the track. It separates clubmates where identical marks allow that. The secretary then records the results, and advances the qualifiers to a next round. Anyone can read the heat sheets and the results as web pages.

## Starting the server

You need Stet, and Postgres 14 or later. This serves http://127.0.0.1:8080, on a development database:

    SECRETARY_PASSWORD='choose a long password' stet run

`stet release` builds it for production. There, DATABASE_URL names the database, HOST and PORT say where to listen, and HOSTS lists the site's names. Put it behind a proxy that does TLS, and set `STET_BEHIND_PROXY=https`, or all callers will count as one address. Any number of copies can share a database, but stop the old ones before you start a new release.

## Running a meet

Paste these commands into a second terminal. They need curl 7.82 or later, and their ids are those of a new database. The first few sign the secretary in, and define `as` to send a request as someone.

    api=http://127.0.0.1:8080
    sign_in() { curl -s $api/session --json "{\"name\": \"$1\", \"password\": \"$2\"}" | cut -d'"' -f4; }
    as() { curl -s -X $2 "$api$3" -H "Authorization: Bearer $1" ${4:+--json} ${4:+"$4"}; echo; }
    secretary=$(sign_in secretary 'choose a long password')

**Set up.** The secretary adds each club and its coach, and then the meet and its events. This event has four lanes, so that a small field makes two heats.

    as $secretary POST /clubs '{"name": "Valley Harriers"}'
    as $secretary POST /coaches '{"name": "ann", "password": "spikes and blocks", "club_id": 1}'
    as $secretary POST /meets '{"name": "County Open", "day": "2027-03-06"}'
    as $secretary POST /meets/1/events '{"name": "Women 400 m", "lanes": 4}'

**Take entries.** A coach lists their athletes once, and can then enter them in any meet. A mark is a time such as `10.85` or `1:58.40`, or `NT` for no time.

    ann=$(sign_in ann 'spikes and blocks')
    for name in Zoe Mia Ivy Ada Eve Kim; do as $ann POST /athletes "{\"name\": \"$name\"}"; done
    as $ann PUT /events/1/entries/1 '{"mark": "58.42"}'
    as $ann PUT /events/1/entries/2 '{"mark": "59.10"}'
    as $ann PUT /events/1/entries/3 '{"mark": "59.85"}'
    as $ann PUT /events/1/entries/4 '{"mark": "1:01.30"}'
    as $ann PUT /events/1/entries/5 '{"mark": "1:02.00"}'
    as $ann PUT /events/1/entries/6 '{"mark": "NT"}'

**Seed and publish.** Seeding closes the entries and draws the heats, and publishing puts the sheet at http://127.0.0.1:8080/events/1/sheet. When Kim scratches, the event is reseeded, and the sheet goes from revision 1 to revision 2.

    as $secretary POST /events/1/seed
    as $secretary POST /events/1/publish
    as $ann DELETE /events/1/entries/6
    as $secretary GET /events/1/heats

**Run the heats.** The secretary starts the event as its first heat goes off, which freezes every heat and lane. Each heat's results list all of its athletes in finishing order, with a time, `DNS`, `DNF` or `DQ`. They appear at http://127.0.0.1:8080/events/1/results.

    as $secretary POST /events/1/start
    as $secretary PUT /events/1/results/1 '{"results": [{"athlete_id": 1, "result": "57.90"},
      {"athlete_id": 4, "result": "1:00.20"}, {"athlete_id": 5, "result": "1:01.75"}]}'
    as $secretary PUT /events/1/results/2 '{"results": [{"athlete_id": 3, "result": "58.80"},
      {"athlete_id": 2, "result": "59.30"}]}'

**Advance to a final.** Here each heat's winner qualifies by place, marked `Q`, and the two fastest of the others qualify by time, marked `q`. The final is a new event, which is seeded from the times that they ran. When Ada scratches from it, the secretary calls up Eve, who is the next fastest, as a reserve.

    as $secretary POST /events/1/advance '{"name": "Women 400 m final", "by_place": 1, "by_time": 2}'
    as $secretary POST /events/2/publish
    as $ann DELETE /events/2/entries/4
    as $secretary POST /events/2/reserve '{}'

The final's sheet is at http://127.0.0.1:8080/events/2/sheet, with Zoe, Ivy, Mia and Eve. It's started and recorded just as the heats were. To correct a heat's result after advancing, remove the final, put the result right and advance again.

## When the secretary is asked

Three refusals put a question to the secretary. Each has status 409, changes nothing, and lists the athletes that it's about.

- Seeding a first round gets `doubtful` if a time is under half, or over twice, the middle one of the event's times, or if two entries of one club have exactly the same name. The reply always has both lists, `odd_marks` and `same_names`. A coach can correct the mark, or the entry can be scratched, or the secretary can repeat the request with `?confirm=true`. These are rules of thumb, which miss a small slip such as `2:54` for `2:45`, and another spelling such as Zoë for Zoe.
- Advancing, or calling up a reserve, gets `tie` if athletes in different heats ran equal times for the last places. The reply says how many `places` are left, and who is `tied`. Repeat the request with the ids that the judges choose as `prefer`.
- Removing a round gets `has_scratches` if anyone has scratched from it, since advancing again could give them a lane. The reply lists them as `scratched`, and `?confirm=true` goes ahead.

## Limits

- An old copy of the server that's left running through an upgrade can put anyone in a final.
- A stranger at the secretary's own address, as on a venue's Wi-Fi, can keep them from signing in by sending wrong passwords.
- Undoing a first round's scratch means reopening it and drawing again.
- A name that's corrected only on a later round is lost if that round is reopened.
- Among many identical marks, a scratch can move many athletes, and occasionally a few for no gain.
- An event that's added by hand begins at revision 0, so it can repeat a removed round's heading.

## Routes

| Who | Route | What it does |
|-|-|-|
| Anyone | `GET /`, `/meets/:id/sheets`, `/events/:id/sheet`, `/events/:id/results` | Web pages of what's published, and of the results that are in |
| Anyone | `POST /session` with `name`, `password` | Signs in, and returns a bearer `token` |
| Anyone | `GET /healthz` | Says that the server is up, without asking the database |
| Both roles | `DELETE /session` | Signs out |
| Both roles | `GET /clubs`, `/meets`, `/meets/:id/events` | Lists them |
| Both roles | `GET /events/:id/entries` | Lists the club's entries, or all of them for the secretary |
| Both roles | `DELETE /events/:id/entries/:athlete_id` | Scratches an athlete, and reseeds if the event was seeded. A started event refuses it |
| Coach | `PUT /password` with `old_password`, `new_password` | Changes it, and returns a new `token` |
| Coach | `GET /athletes`, `POST /athletes` and `PUT /athletes/:id` with `name` | Lists, adds and renames the club's athletes |
| Coach | `PUT /events/:id/entries/:athlete_id` with `mark` | Enters an athlete, or corrects their mark. A later round refuses it |
| Secretary | `POST /clubs` with `name` | Adds a club |
| Secretary | `GET /coaches`, `POST /coaches` with `name`, `password`, `club_id`, `DELETE /coaches/:name` | Lists, adds and removes coaches |
| Secretary | `POST /meets` and `PUT /meets/:id` with `name`, `day` | Adds a meet, or corrects one at any time |
| Secretary | `POST /meets/:id/events` and `PUT /events/:id` with `name`, `lanes` | Adds an event, or corrects an open one |
| Secretary | `POST /events/:id/seed` | Closes the entries, and draws the heats. A first round with a doubtful entry needs `?confirm=true` |
| Secretary | `GET /events/:id/heats` | Shows the heats, published or not, with each lane's `result`, `place` and `qualified` |
| Secretary | `POST /events/:id/publish` | Makes the heat sheet public |
| Secretary | `PUT /events/:id/names/:athlete_id` with `name` | Puts a name right in that event's heats and sheet |
| Secretary | `POST /events/:id/start` | Freezes a published event's heats and lanes, as its first heat goes off |
| Secretary | `DELETE /events/:id/start` | Undoes that, unless the event has results |
| Secretary | `POST /events/:id/reopen` | Discards the heats and their sheet, and takes entries again. A started event refuses it |
| Secretary | `PUT /events/:id/results/:heat` with `results` | Replaces a heat's results with a list of `athlete_id` and `result`, in finishing order |
| Secretary | `DELETE /events/:id/results/:heat` | Clears them |
| Secretary | `POST /events/:id/advance` with `name`, `by_place`, `by_time`, and for a tie `prefer` | Seeds a next round from the qualifiers. That's a new event, whose `previous_id` is this one's id |
| Secretary | `POST /events/:id/reserve` with `{}`, or for a tie `prefer` | Fills one place that a scratch has left in a published later round, with the fastest finisher who hasn't qualified |
| Secretary | `DELETE /events/:id/advance` | Removes the next round, unless it's started. One that anyone has scratched from needs `?confirm=true` |

Bodies are JSON. Lists of clubs, coaches, athletes, meets and events come in pages of up to 500, and you get the next one by passing a page's `next` as `?after=`. A change to a club, an athlete, a meet, an event, an entry or a result can be retried safely with an `idempotency-key` header. NOTES.md has the finer rules.

## What's proved, and what's only tested

These rules are proved of an event as it's held in memory, for every change that finishes:
- Once an event is seeded, each entered athlete has exactly one heat and one lane, and no lane is used twice in a heat. The heats follow serpentine order and differ in size by at most one, nobody is seeded behind a slower athlete, and each lane is one of the athlete's rank group's.
- That's still so after a scratch or a call-up, and whoever stays in their heat keeps their lane if it belongs to their new rank group. While an event is started, nobody's heat or lane changes.
- An event's revision rises whenever its published names, heats or lanes change.
- A coach never changes another club's entry, and only the secretary seeds, publishes, starts, records results, advances and calls up reserves.
- A heat's results are for exactly its athletes. Nobody qualifies by time, or is called up, ahead of a faster finisher. A later round holds just the qualifiers who haven't scratched, and never more than it began with.
- Unless the secretary confirms, no first round is seeded with a doubtful entry, and removing a round forgets no scratch.

The steps around those rules are only tested. They include signing in, telling who sent a request and whose athlete it names, looking up names and other rounds, locking and saving an event, and showing it in a reply or on a page. It's also only tested that no route gives away another club's unpublished entries, that the draws are fair, that clubmates are well separated, that the right ties go to the judges, and that a round which is made again carries on from its last revision. The tests compare the server with a plain model, race its requests, crash it, and run an event of 1,000 entries.

`stet prove --list-claims` lists every claim, and `stet test --scripts` runs every test.
