// Each of these scenes is played in two worlds, which differ only in Ann's entries. Then every
// route is called in both, and Bo and the public have to be sent the same bytes.
import keys { FakeKeys }
import sql
import server/scenarios { anonymous }
import server/two_worlds
import ./scenes {
  add_coach, add_event, add_to_meet, enter, mark, named, results_of, signed_in, take_steps,
  with_rows, with_server,
}
import ./sprint { Round, next_round, open_round }

with scenarios
with Keys, KeyChecks = FakeKeys.with_keys([("DATABASE_URL", "".bytes)])

test "nobody else can tell what a club has entered, until it's published" {
  set_time_limit(5m)
  steps: List<Text> = each([], ["seed"], ["seed", "reopen"])
  two_worlds.run(with_server, worlds => {
    secretary = signed_in("secretary")
    (ann, bo, event) =
      (add_coach(secretary, "ann"), add_coach(secretary, "bo"), add_event(secretary, 2))
    _ = (enter(bo, event, "Yan", "12.40"), enter(bo, event, "Xi", "12.90"))
    zoe = ann.post("/athletes", named("Zoe")).int_at("id")

    // A third athlete makes a second heat, and moves both of Bo's.
    _ = worlds.secretly(
      owner: ann,
      outsiders: [bo, anonymous()],
      () => ann.put("{event}/entries/{zoe}", mark("11.95")),
    )

    take_steps(secretary, event, steps)
    expect bo.put("{event}/entries/{zoe}", mark("19.99")).status() == 404
    expect bo.delete("{event}/entries/{zoe}").status() == 404
  })
}

test "nobody else can tell that a club has scratched from an unpublished event" {
  set_time_limit(5m)
  (before, after): (List<Text>, List<Text>) =
    each((["seed"], []), (["seed"], ["reopen"]), (["seed", "publish", "reopen", "seed"], []))
  two_worlds.run(with_server, worlds => {
    secretary = signed_in("secretary")
    (ann, bo, event) =
      (add_coach(secretary, "ann"), add_coach(secretary, "bo"), add_event(secretary, 2))
    (zoe, _) = (enter(ann, event, "Zoe", "11.95"), enter(bo, event, "Yan", "12.40"))
    take_steps(secretary, event, before)
    _ = worlds.secretly(owner: ann, outsiders: [bo, anonymous()], () => ann.delete(zoe))
    take_steps(secretary, event, after)
  })
}

// On one lane, with no ties, there's nothing for luck to decide.
test "a published sheet has no trace of other events, or of a scratch that came before it" {
  set_time_limit(5m)
  steps: List<Text> = each(["publish"], ["publish", "start"])
  two_worlds.run(with_server, worlds => {
    secretary = signed_in("secretary")
    (ann, bo, event) =
      (add_coach(secretary, "ann"), add_coach(secretary, "bo"), add_event(secretary, 1))
    other = add_to_meet(secretary, "200 m")
    _ = (enter(bo, event, "Yan", "12.40"), enter(bo, other, "Xi", "25.10"))
    zoe = ann.post("/athletes", named("Zoe")).int_at("id")

    _ = worlds.secretly_either(
      owner: ann,
      outsiders: [bo, anonymous()],
      () => {
        _ = ann.put("{event}/entries/{zoe}", mark("11.95"))
        _ = ann.put("{other}/entries/{zoe}", mark("24.20"))
        take_steps(secretary, event, ["seed"])
        ann.delete("{event}/entries/{zoe}")
      },
      () => secretary.post("{event}/seed", ""),
    )

    take_steps(secretary, other, ["seed"])
    take_steps(secretary, event, steps)
    expect anonymous().get("{event}/sheet").contains("Yan")
  })
}

// Returns a first round of one heat, whose final is event 2. Ann's Zoe won it and qualified by
// place, and Bo's Yan came second if there's a lane for him.
fn advanced_to_small_final(lanes: Int, by_time: Int) -> Round {
  first = open_round(lanes)
  var finishers: List<(Int, Str)> = [(1, "11.90")]
  _ = enter(first.ann, first.event, "Zoe", "11.95")
  if lanes > 1 {
    _ = enter(first.bo, first.event, "Yan", "12.40")
    finishers.push((2, "12.10"))
  }

  first.take_steps(["seed", "publish", "start"])
  expect first.secretary.put("{first.event}/results/1", results_of(finishers)).status() == 200
  expect first.next("Final", 1, by_time).event == "/events/2"
  first
}

test "nobody else can tell that a qualifier has scratched from an unpublished final" {
  set_time_limit(5m)
  two_worlds.run(with_server, worlds => {
    Round { ann, bo, event, .. } = advanced_to_small_final(lanes: 2, by_time: 1)

    zoe = "/events/2/entries/1"
    _ = worlds.secretly(owner: ann, outsiders: [bo, anonymous()], () => ann.delete(zoe))
    expect anonymous().get("{event}/results").contains("Zoe")
    expect bo.put(zoe, mark("9.99")).status() == 404 and bo.delete(zoe).status() == 404
    expect bo.put("/events/2/entries/2", mark("9.99")).status() == 409
  })
}

// Yan is next in line, and would only be called up in the world where Zoe has scratched.
test "a call for a reserve doesn't give away a scratch from an unpublished final" {
  set_time_limit(5m)
  steps: List<Text> = each([], ["publish", "reopen"])
  two_worlds.run(with_server, worlds => {
    Round { secretary, ann, bo, .. } = advanced_to_small_final(lanes: 2, by_time: 0)
    take_steps(secretary, "/events/2", steps)

    _ = worlds.secretly_either(
      owner: ann,
      outsiders: [bo, anonymous()],
      () => {
        expect ann.delete("/events/2/entries/1").status() == 204
        secretary.post("/events/2/reserve", "\{}")
      },
      () => secretary.post("/events/2/reserve", "\{}"),
    )
  })
}

// Zoe scratches to run the 200 m instead, which leaves Ann something to tell the worlds apart by.
test "a final that's made again has no trace of an unpublished scratch, or of being confirmed" {
  set_time_limit(5m)
  two_worlds.run(with_server, worlds => {
    Round { secretary, ann, bo, event } = advanced_to_small_final(lanes: 1, by_time: 0)
    take_steps(secretary, "/events/2", ["publish", "reopen"])
    other = add_to_meet(secretary, "200 m")

    _ = worlds.secretly_either(
      owner: ann,
      outsiders: [bo, anonymous()],
      () => {
        expect ann.delete("/events/2/entries/1").status() == 204
        expect ann.put("{other}/entries/1", mark("24.20")).status() == 204
        expect secretary.delete("{event}/advance").status() == 409
        secretary.delete("{event}/advance?confirm=true")
      },
      () => secretary.delete("{event}/advance"),
    )

    expect secretary.post("{event}/advance", next_round("Final", 1, 0)).int_at("revision") == 1
  })
}

test "nobody else can tell that the secretary was asked about a club's entry" {
  set_time_limit(5m)
  two_worlds.run(with_server, worlds => {
    secretary = signed_in("secretary")
    (ann, bo, event) =
      (add_coach(secretary, "ann"), add_coach(secretary, "bo"), add_event(secretary, 2))
    _ = enter(bo, event, "Yan", "12.40")
    zoe = ann.post("/athletes", named("Zoe")).int_at("id")
    _ = worlds.secretly(owner: ann, outsiders: [bo, anonymous()], () => {
      expect ann.put("{event}/entries/{zoe}", mark("1.19")).status() == 204
      secretary.post("{event}/seed", "")
    })
  })
}

// Five other clubs have 999 entries between them.
const nearly_full: [Sql] = [
  "insert into meet (name, day) values ('County Open', '2027-03-06')",
  "insert into event (meet_id, name, lanes) values (1, '100 m', 8)",
  "insert into club (name) select 'Club ' || n from generate_series(1, 5) n",
  "insert into athlete (club_id, name) select n % 5 + 1, n from generate_series(1, 999) n",
  "insert into entry (event_id, athlete_id, club_id, mark) select 1, id, club_id, 'NT' from athlete",
]

test "a coach can't tell whether other clubs have filled an event" {
  set_time_limit(5m)
  two_worlds.run(
    scene => with_rows(nearly_full, scene),
    worlds => {
      secretary = signed_in("secretary")
      (ann, bo) = (add_coach(secretary, "ann"), add_coach(secretary, "bo"))
      zoe = ann.post("/athletes", named("Zoe")).int_at("id")
      yan = bo.post("/athletes", named("Yan")).int_at("id")
      _ = worlds.secretly(
        owner: ann,
        outsiders: [bo],
        () => ann.put("/events/1/entries/{zoe}", mark("11.95")),
      )

      _ = bo.put("/events/1/entries/{yan}", mark("12.40"))
      expect bo.get("/events/1/entries").status() == 200
    },
  )
}
