// Requests that arrive at once, on the real server.
import keys { FakeKeys }
import sql
import tasks
import server/scenarios { Reply, TestClient, anonymous, set_peer, wait }
import ./scenes {
  add_coach, add_event, add_to_meet, details, enter, enter_field, expect_sheet_to_match, heats_of,
  is_conflict, line_up, mark, named, new_coach, outcome_of, path_of, signed_in, take_steps,
  with_rows, with_server,
}
import ./sprint { finished_sprint, heat_1, heat_2, started_sprint }

with scenarios
with Keys, KeyChecks = FakeKeys.with_keys([("DATABASE_URL", "".bytes)])

const round_trip = 10ms

// Enough for either request to finish before the other starts.
const head_starts: List<Duration> = List.filled_by(61, at => round_trip * (at - 30) / 2)

// The database is made slow, so that over all of the `head_starts`, one request lands between each
// pair of the other's statements.
fn race(
  head_start: Duration,
  first: concurrent fn() -> Reply,
  second: concurrent fn() -> Reply,
) -> (Reply, Reply) {
  set_peer("sql", :slow(round_trip))
  replies = tasks.all(
    () => {
      if head_start < 0s { wait(0s - head_start) }
      first()
    },
    () => {
      if head_start > 0s { wait(head_start) }
      second()
    },
  )
  set_peer("sql", :ok)
  replies
}

// Ann's athletes A to E are entered in an event on two lanes. `entry` is B's.
data Meet { secretary: TestClient, ann: TestClient, event: Text, entry: Text }

fn Meet.new() -> Meet {
  secretary = signed_in("secretary")
  (ann, event) = (add_coach(secretary, "ann"), add_event(secretary, 2))
  entry = enter_field(ann, event, 5)[1]
  Meet { secretary, ann, event, entry }
}

fn Meet.post(self, step: Str) -> Reply { @secretary.post("{@event}/{step}", "") }

// Puts the event back as it began, and then takes these steps.
fn Meet.start_again(self, steps: [Text]) {
  take_steps(@secretary, @event, ["reopen"])
  expect @secretary.put(@event, details("100 m", 2)).status() == 200
  expect @ann.put(@entry, mark("59.50")).status() == 204
  take_steps(@secretary, @event, steps)
}

fn Meet.revision(self) -> Int { @secretary.get("{@event}/heats").int_at("event.revision") }

test "a scratch that races with publishing is missing from the sheet" {
  with_server(() => {
    meet = Meet()
    var sheets_published = Set<Int>()
    for head_start in head_starts {
      meet.start_again(["seed"])
      before = meet.revision()
      (scratch, publish) =
        race(head_start, () => meet.ann.delete(meet.entry), () => meet.post("publish"))
      expect scratch.status() == 204 and publish.text_at("status") == "published"
      expect line_up(meet.secretary, meet.event) == "A E | C D"
      expect_sheet_to_match(meet.secretary, meet.event)
      sheets_published.add(meet.revision() - before)
    }

    expect sheets_published == Set.of([1, 2])
  })
}

test "a scratch that races with reopening leaves no heats and no sheet" {
  with_server(() => {
    meet = Meet()
    var sheets_published = Set<Int>()
    for head_start in head_starts {
      meet.start_again(["seed", "publish"])
      before = meet.revision()
      (scratch, reopen) =
        race(head_start, () => meet.ann.delete(meet.entry), () => meet.post("reopen"))
      expect scratch.status() == 204 and reopen.text_at("status") == "open"

      listed = meet.ann.get("{meet.event}/entries")
      expect listed.text_at("event.status") == "open" and listed.int_at("entries.size") == 4
      expect heats_of(meet.secretary, meet.event).is_empty()
      expect anonymous().get("{meet.event}/sheet").status() == 404
      sheets_published.add(meet.revision() - before)
    }

    expect sheets_published == Set.of([0, 1])
  })
}

test "a scratch that races with the start is either before it or refused" {
  with_server(() => {
    meet = Meet()
    var outcomes = Set<(Int, Text)>()
    for head_start in head_starts {
      meet.start_again(["seed", "publish"])
      (scratch, start) =
        race(head_start, () => meet.ann.delete(meet.entry), () => meet.post("start"))
      expect start.text_at("status") == "started" and start.int_at("revision") == meet.revision()
      outcomes.add((scratch.status(), line_up(meet.secretary, meet.event)))
      expect meet.secretary.delete("{meet.event}/start").text_at("status") == "published"
    }

    expect outcomes == Set.of([(204, "A E | C D"), (409, "A | B E | C D")])
  })
}

test "a corrected name that races with a scratch is kept, and each has a revision" {
  with_server(() => {
    meet = Meet()
    var revisions_told = Set<Int>()
    for head_start in head_starts {
      meet.start_again(["seed", "publish"])
      before = meet.revision()
      (scratch, correction) = race(
        head_start,
        () => meet.ann.delete(meet.entry),
        () => meet.secretary.put("{meet.event}/names/1", named("Eve")),
      )
      expect scratch.status() == 204 and meet.revision() == before + 2
      expect line_up(meet.secretary, meet.event) == "A Eve | C D"
      revisions_told.add(correction.int_at("revision") - before)
    }

    expect revisions_told == Set.of([1, 2])
  })
}

test "a change of lanes that races with seeding is either used or refused" {
  with_server(() => {
    meet = Meet()
    var outcomes = Set<(Int, Int, Text)>()
    for head_start in head_starts {
      meet.start_again([])
      (change, seed) = race(
        head_start,
        () => meet.secretary.put(meet.event, details("100 m", 8)),
        () => meet.post("seed"),
      )
      lanes = meet.secretary.get("{meet.event}/heats").int_at("event.lanes")
      expect seed.int_at("lanes") == lanes
      outcomes.add((change.status(), lanes, line_up(meet.secretary, meet.event)))
    }

    expect outcomes == Set.of([(200, 8, "A B C D E"), (409, 2, "A | B E | C D")])
  })
}

test "a corrected mark that races with seeding is either used or refused" {
  with_server(() => {
    meet = Meet()
    var outcomes = Set<(Int, Text)>()
    for head_start in head_starts {
      meet.start_again([])
      (correction, seed) =
        race(head_start, () => meet.ann.put(meet.entry, mark("50.00")), () => meet.post("seed"))
      expect seed.status() == 200
      outcomes.add((correction.status(), line_up(meet.secretary, meet.event)))
    }

    expect outcomes == Set.of([(204, "B | A E | C D"), (409, "A | B E | C D")])
  })
}

test "a mistyped mark that races with seeding is either asked about or refused" {
  with_server(() => {
    meet = Meet()
    var outcomes = Set<(Text, Text, Text)>()
    for head_start in head_starts {
      meet.start_again([])
      (slip, seed) =
        race(head_start, () => meet.ann.put(meet.entry, mark("5.95")), () => meet.post("seed"))
      outcomes.add((outcome_of(slip), outcome_of(seed), line_up(meet.secretary, meet.event)))
    }

    expect outcomes == Set.of([("204", "doubtful", ""), ("seeded", "200", "A | B E | C D")])
  })
}

test "a rename that races with seeding never gives two clubmates one name" {
  with_server(() => {
    meet = Meet()
    var outcomes = Set<(Text, Text)>()
    for head_start in head_starts {
      meet.start_again([])
      (_, seed) =
        race(head_start, () => meet.ann.put("/athletes/1", named("A")), () => meet.post("seed"))
      outcomes.add((outcome_of(seed), line_up(meet.secretary, meet.event)))
      expect meet.ann.put("/athletes/1", named("E")).status() == 200
    }

    expect outcomes == Set.of([("doubtful", ""), ("200", "A | B E | C D")])
  })
}

test "a new entry that races with seeding is either seeded or refused" {
  with_server(() => {
    meet = Meet()
    var outcomes = Set<(Int, Int, Text)>()
    for head_start in head_starts {
      meet.start_again([])
      expect meet.ann.delete(meet.entry).status() == 204
      (entry, seed) =
        race(head_start, () => meet.ann.put(meet.entry, mark("59.50")), () => meet.post("seed"))
      expect seed.status() == 200
      entered = meet.ann.get("{meet.event}/entries").int_at("entries.size")
      outcomes.add((entry.status(), entered, line_up(meet.secretary, meet.event)))
    }

    expect outcomes == Set.of([(204, 5, "A | B E | C D"), (409, 4, "A E | C D")])
  })
}

test "a sheet that's read during a reseed or a reopening is wholly the old one or the new one" {
  is_scratch = each(true, false)
  with_server(() => {
    meet = Meet()
    path = "{meet.event}/sheet"
    var was_old = Set<Bool>()
    for head_start in head_starts {
      meet.start_again(["seed", "publish"])
      before = anonymous().get(path).body
      (during, _) = race(
        head_start,
        () => anonymous().get(path),
        () => if is_scratch { meet.ann.delete(meet.entry) } else { meet.post("reopen") },
      )
      after = anonymous().get(path).body
      expect before != after and (during.body == before or during.body == after)
      was_old.add(during.body == before)
    }

    expect was_old.size == 2
  })
}

test "of two requests that race for an event's name, one is told that it's taken" {
  is_adding = each(true, false)
  with_server(() => {
    meet = Meet()
    other = add_to_meet(meet.secretary, "200 m")
    var statuses = Set<Int>()
    for at, head_start in head_starts {
      wanted = details("Race {at}", 2)
      (ours, theirs) = race(
        head_start,
        () => meet.secretary.put(meet.event, wanted),
        () => {
          if is_adding { return meet.secretary.post("/meets/1/events", wanted) }
          meet.secretary.put(other, wanted)
        },
      )
      (winner, loser) = if ours.status() == 409 { (theirs, ours) } else { (ours, theirs) }
      expect winner.text_at("name") == "Race {at}"
      expect is_conflict(loser, "name_taken")
      statuses.add(ours.status())
    }

    expect statuses == Set.of([200, 409])
  })
}

// ## Results and later rounds

test "of a result and an undone start that race, only the first is accepted" {
  with_server(() => {
    first = started_sprint()
    start = "{first.event}/start"
    var outcomes = Set<(Text, Text, Bool)>()
    for head_start in head_starts {
      (result, undoing) =
        race(head_start, () => first.send_heat(2, heat_2), () => first.secretary.delete(start))
      outcomes.add((outcome_of(result), outcome_of(undoing), first.recorded() != ""))
      expect first.secretary.post(start, "").status() == 200
      expect first.clear_heat(2).status() == 200
    }

    expect outcomes == Set.of([("200", "has_results", true), ("not_started", "200", false)])
  })
}

test "a corrected result that races with advancing is either used or refused" {
  set_time_limit(5m)
  with_server(() => {
    first = finished_sprint()
    var outcomes = Set<(Text, Text)>()
    for head_start in head_starts {
      (correction, final) = race(
        head_start,
        () => first.send_heat(1, heat_1.replace("11.00", "DQ")),
        () => first.advance("Final", 1, 0),
      )
      finalists = line_up(first.secretary, path_of(final))
      outcomes.add((outcome_of(correction), finalists))
      expect first.remove_next().status() == 200 and first.send_heat(1, heat_1).status() == 200
    }

    expect outcomes == Set.of([("200", "A2 B1"), ("advanced", "A1 B1")])
  })
}

test "of two requests that race to advance, one is told that there's a next round" {
  set_time_limit(5m)
  with_server(() => {
    first = finished_sprint()
    var outcomes = Set<(Text, Text, List<Text>, Text)>()
    for head_start in head_starts {
      (x, y) = race(head_start, () => first.advance("X", 1, 0), () => first.advance("Y", 0, 1))
      outcomes.add((outcome_of(x), outcome_of(y), first.event_names(), first.qualified()))
      expect first.remove_next().status() == 200
    }

    expect outcomes == Set.of([
      ("201", "advanced", ["100 m", "X"], "A1 Q, B1 Q"),
      ("advanced", "201", ["100 m", "Y"], "A1 q"),
    ])
  })
}

type Rival = start | scratch | removal | advance

test "a final that's being removed is either wholly there for another request, or gone" {
  set_time_limit(5m)

  // Each has the other request's reply, the removal's, and how many rounds are left.
  (rival, is_confirmed, expected): (Rival, Bool, List<Text>) = each(
    (:start, false, ["200 started 2", "404 200 1"]),
    (:scratch, false, ["204 has_scratches 2", "404 200 1"]),
    (:scratch, true, ["204 200 1", "404 200 1"]),
    (:removal, false, ["200 200 1"]),
    (:advance, false, ["advanced 200 1", "201 200 2"]),
  )
  with_server(() => {
    first = finished_sprint()
    var outcomes = Set<Text>()
    for head_start in head_starts {
      final = first.published_final(1, 0)
      (other, removal) = race(
        head_start,
        () => match rival {
          :start => first.secretary.post("{final.event}/start", "")
          :scratch => final.scratch("A1")
          :removal => first.remove_next()
          :advance => first.advance("Final", 1, 0)
        },
        () => first.remove_next(is_confirmed),
      )
      rounds = first.event_names().size
      outcomes.add("{outcome_of(other)} {outcome_of(removal)} {rounds}")
      expect first.qualified() == if rounds == 2 { "A1 Q, B1 Q" } else { "" }
      _ = (first.secretary.delete("{final.event}/start"), first.remove_next(is_confirmed: true))
    }

    expect outcomes == Set.of(expected)
  })
}

test "a sheet that's published as its round is removed isn't numbered again" {
  set_time_limit(5m)
  with_server(() => {
    first = finished_sprint()
    var sheets = 0, statuses = Set<Int>()
    for head_start in head_starts {
      final = first.advance("Final", 1, 0)
      expect final.int_at("revision") == sheets
      (publish, removal) = race(
        head_start,
        () => first.secretary.post("{path_of(final)}/publish", ""),
        () => first.remove_next(),
      )
      expect removal.status() == 200
      if publish.status() == 200 { sheets += 1 }
      statuses.add(publish.status())
    }

    expect statuses == Set.of([200, 404])
  })
}

test "a round that takes a name as another gives it up carries on from that one's revision" {
  set_time_limit(5m)
  (is_removed, is_new) = (each(true, false), each(true, false))
  with_server(() => {
    first = finished_sprint()
    secretary = first.secretary
    other = first.run_alone(add_to_meet(secretary, "200 m"))
    var outcomes = Set<Text>()
    for at, head_start in head_starts {
      giver = first.published_final(1, 0).event
      expect secretary.post("{giver}/reopen", "").int_at("revision") == at + 1
      taker = other.next("Taker {at}", 1, 0).event
      expect (if is_new {
        other.remove_next()
      } else {
        secretary.post("{taker}/reopen", "")
      }).status() == 200

      (giving, taking) = race(
        head_start,
        () => if is_removed { first.remove_next() } else { secretary.put(giver, details("Giver")) },
        () => if is_new {
          other.advance("Final", 1, 0)
        } else {
          secretary.put(taker, details("Final"))
        },
      )
      expect giving.status() == 200
      expect taking.status() == 409 or taking.int_at("revision") == at + 1
      outcomes.add(outcome_of(taking))
      expect first.remove_next().status() == 200 and other.remove_next().status() == 200
    }

    expect outcomes == Set.of(["name_taken", if is_new { "201" } else { "200" }])
  })
}

// ## Reserves

type CallRival = call | scratch | start | reopening | removal

test "a call for a reserve comes wholly before another request, or wholly after it" {
  set_time_limit(5m)

  // Each has the call's reply, the other request's, the letters, and who's left in the final.
  (rival, expected): (CallRival, List<Text>) = each(
    (:call, ["200 no_vacancy; A1 Q, A2 q, B1 Q; A1 A2", "no_vacancy 200; A1 Q, A2 q, B1 Q; A1 A2"]),
    (:scratch, ["200 204; A1 Q, A2 q, B1 Q; A1", "200 404; A1 Q, A2 q, B1 Q; A1 A2"]),
    (:start, ["200 200; A1 Q, A2 q, B1 Q; A1 A2", "started 200; A1 Q, B1 Q; A1"]),
    (:reopening, ["200 200; A1 Q, A2 q, B1 Q; ", "not_published 200; A1 Q, B1 Q; "]),
    (:removal, ["200 200; ; gone", "404 200; ; gone"]),
  )
  with_server(() => {
    first = finished_sprint()
    secretary = first.secretary
    var outcomes = Set<Text>()
    for head_start in head_starts {
      final = first.published_final(1, 0)
      expect final.scratch("B1").status() == 204
      (call, other) = race(
        head_start,
        () => final.call_up(),
        () => match rival {
          :call => final.call_up()
          :scratch => final.scratch("A2")
          :start => secretary.post("{final.event}/start", "")
          :reopening => secretary.post("{final.event}/reopen", "")
          :removal => first.remove_next(is_confirmed: true)
        },
      )
      left = if first.event_names().size == 1 { "gone" } else { line_up(secretary, final.event) }
      outcomes.add("{outcome_of(call)} {outcome_of(other)}; {first.qualified()}; {left}")
      _ = (secretary.delete("{final.event}/start"), first.remove_next(is_confirmed: true))
    }

    expect outcomes == Set.of(expected)
  })
}

// ## Several callers at once

test "an entry that races with seeding is either seeded or refused" {
  with_server(() => {
    secretary = signed_in("secretary")
    (ann, event) = (add_coach(secretary, "ann"), add_event(secretary, 2))
    _ = enter(ann, event, "Early", "10.00")
    ids = List.filled_by(3, at => ann.post("/athletes", named("Late {at}")).int_at("id"))

    // With no faults, this only tries other orders of the requests.
    statuses = simulate(only: [], () => tasks.map_index(4, at => {
      if at == 3 { return secretary.post("{event}/seed", "").status() }
      ann.put("{event}/entries/{ids[at]}", mark("11.00")).status()
    }))

    expect statuses[3] == 200 and statuses.count(status => status is 204 | 409) == 3
    entered = 1 + statuses.count(status => status == 204)
    expect ann.get("{event}/entries").int_at("entries.size") == entered
    expect heats_of(secretary, event).sum(heat => heat.lanes.size) == entered
  })
}

test "scratches at the same moment are all reseeded" {
  with_server(() => {
    secretary = signed_in("secretary")
    (ann, event) = (add_coach(secretary, "ann"), add_event(secretary, 2))
    entries = enter_field(ann, event, 7)
    take_steps(secretary, event, ["seed", "publish"])

    scratches = [(ann, 0), (secretary, 0), (ann, 2), (secretary, 5)]
    statuses = tasks.map(scratches, ((caller, at)) => caller.delete(entries[at]).status())
    expect statuses.sorted() == [204, 204, 204, 404]
    expect line_up(secretary, event) == "B G | D E"
    expect secretary.get("{event}/heats").int_at("event.revision") == 4
    expect_sheet_to_match(secretary, event)
  })
}

test "a club's last free place goes to one athlete" {
  nearly_full: [Sql] = [
    "insert into club (name) values ('Harriers')",
    "insert into athlete (club_id, name) select 1, n from generate_series(1, 9999) n",
  ]
  with_rows(nearly_full, () => {
    expect signed_in("secretary").post("/coaches", new_coach("ann", 1)).status() == 201
    ann = signed_in("ann")
    statuses = tasks.map_index(3, at => ann.post("/athletes", named("Late {at}")).status())
    expect statuses.sorted() == [201, 409, 409]
  })
}
