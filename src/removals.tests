// What removing a round has to remember, on the real server.
import keys { FakeKeys }
import server/scenarios { anonymous, kill, start }
import ./scenes {
  add_coach, add_event, add_to_meet, details, enter, is_conflict, line_up, mark, named, path_of,
  results_of, signed_in, take_steps, with_server,
}
import ./sprint { finished_sprint, id_of, next_round }

with scenarios
with Keys, KeyChecks = FakeKeys.with_keys([("DATABASE_URL", "".bytes)])

// ## Scratches

test "the secretary is asked before a removal forgets who scratched" {
  with_server(() => {
    first = finished_sprint()
    final = first.published_final()
    expect final.scratch("B2").status() == 204 and final.call_up().status() == 200
    expect final.scratch("A6").status() == 204
    sheet = anonymous().get("{final.event}/sheet").body

    refusal = first.remove_next()
    expect is_conflict(refusal, "has_scratches")
    expect refusal.json_at("scratched")
      == `[{"athlete_id":1,"athlete":"A6"},{"athlete_id":10,"athlete":"B2"}]`
    expect anonymous().get("{final.event}/sheet").body == sheet and sheet.contains("Revision 4<")
    expect first.qualified() == "A1 Q, A2 Q, A3 q, A4 q, A5 q, A6 q, B1 Q, B2 Q"

    expect first.bo.delete("{first.event}/advance?confirm=true").status() == 403
    expect first.remove_next(is_confirmed: true).status() == 200
    again = first.next("Final")
    expect line_up(first.secretary, again.event) == "A1 A2 A3 A4 A5 B1 B2"
    expect again.revision() == 4 and anonymous().get("{again.event}/sheet").status() == 404
    expect again.publish() == 5
  })
}

test "a started round can't be removed by confirming, and a reopened one still has its scratches" {
  with_server(() => {
    first = finished_sprint()
    (final, secretary) = (first.published_final(), first.secretary)
    expect final.scratch("B2").status() == 204
    final.take_steps(["start"])
    for is_confirmed in [false, true] {
      expect is_conflict(first.remove_next(is_confirmed), "started")
    }

    expect secretary.delete("{final.event}/start").status() == 200
    final.take_steps(["reopen"])
    refusal = first.remove_next()
    expect is_conflict(refusal, "has_scratches")
    expect refusal.json_at("scratched") == `[{"athlete_id":10,"athlete":"B2"}]`
  })
}

test "whoever scratched is listed under their name on the earlier sheet" {
  with_server(() => {
    first = finished_sprint()
    (final, secretary) = (first.published_final(), first.secretary)
    for (event, name) in [(first.event, "Zoe Budd"), (final.event, "Mia")] {
      expect secretary.put("{event}/names/{id_of("B2")}", named(name)).status() == 200
    }

    expect first.bo.put("/athletes/{id_of("B2")}", named("Ivy Stone")).status() == 200
    expect final.scratch("B2").status() == 204
    refusal = first.remove_next()
    expect is_conflict(refusal, "has_scratches")
    expect refusal.json_at("scratched") == `[{"athlete_id":10,"athlete":"Zoe Budd"}]`
  })
}

test "only `confirm=true` confirms, and a refusal doesn't use up an idempotency key" {
  with_server(() => {
    first = finished_sprint()
    expect first.published_final().scratch("B2").status() == 204
    (secretary, path) = (first.with_key().secretary, "{first.event}/advance")
    for query in ["", "?confirm=false", "?confirmed=true"] {
      expect is_conflict(secretary.delete("{path}{query}"), "has_scratches")
    }

    expect secretary.delete("{path}?confirm=no%20thanks").status() == 400
    expect first.event_names() == ["100 m", "Final"]
    expect secretary.delete("{path}?confirm=true").status() == 200
    expect first.event_names() == ["100 m"]
  })
}

test "an emptied final can only be removed, and lists two of one name in order of id" {
  with_server(() => {
    secretary = signed_in("secretary")
    (ann, event) = (add_coach(secretary, "ann"), add_event(secretary))
    _ = (enter(ann, event, "Zoe", "12.40"), enter(ann, event, "Mia", "12.50"))
    take_steps(secretary, event, ["seed", "publish"])
    expect secretary.post("{event}/start", "").int_at("revision") == 1
    results = results_of([(2, "12.10"), (1, "12.20")])
    expect secretary.put("{event}/results/1", results).status() == 200
    final = path_of(secretary.post("{event}/advance", next_round("Final", 2, 0)))
    for (id, revision) in [(1, 2), (2, 3)] {
      expect secretary.put("{event}/names/{id}", named("Zoe Budd")).int_at("revision") == revision
    }

    take_steps(secretary, final, ["reopen"])
    for id in [2, 1] { expect ann.delete("{final}/entries/{id}").status() == 204 }
    expect is_conflict(secretary.post("{final}/seed", ""), "no_entries")
    expect is_conflict(secretary.post("{final}/publish", ""), "not_seeded")
    expect is_conflict(secretary.post("{final}/reserve", "\{}"), "no_reserve")

    refusal = secretary.delete("{event}/advance")
    expect is_conflict(refusal, "has_scratches")
    expect refusal.json_at("scratched")
      == `[{"athlete_id":1,"athlete":"Zoe Budd"},{"athlete_id":2,"athlete":"Zoe Budd"}]`
    expect secretary.delete("{event}/advance?confirm=true").status() == 200
  })
}

// ## Revisions

test "a round that's made again carries on from the last revision of its name, in its own meet" {
  with_server(() => {
    first = finished_sprint()
    _ = first.published_final()
    expect first.remove_next().status() == 200
    expect first.advance("Final", 2, 3).int_at("revision") == 1
      and first.remove_next().status() == 200
    kill()
    start([])

    expect first.next("Final").publish() == 2 and first.remove_next().status() == 200
    expect first.next("A Final").publish() == 1
    expect first.run_alone(add_event(first.secretary)).next("Final").publish() == 1
  })
}

test "a round carries on from its last revision, even if the round before it was made again" {
  with_server(() => {
    first = finished_sprint()
    for revision in 1..=3 {
      semi = first.next("Semi")
      expect semi.publish() == revision
      semi.take_steps(["start"])
      results = "A1 11.00, A2 11.10, A3 11.20, A4 11.30, A5 11.40, B1 11.45, B2 11.60"
      expect semi.send_heat(1, results).status() == 200
      expect semi.next("Final").publish() == revision

      expect semi.remove_next().status() == 200 and semi.clear_heat(1).status() == 200
      expect semi.secretary.delete("{semi.event}/start").status() == 200
      expect first.remove_next().status() == 200
    }
  })
}

test "a round that's made again under a mistyped name carries on once that's put right" {
  with_server(() => {
    first = finished_sprint()
    expect first.next("Final").publish() == 1 and first.remove_next().status() == 200
    again = first.next("Fnial")
    again.rename("Final")
    expect again.publish() == 2
  })
}

test "a round that's renamed before it's removed leaves a last revision under each name" {
  with_server(() => {
    first = finished_sprint()
    final = first.published_final()
    final.rename("Old Final")
    expect final.publish() == 2 and first.remove_next().status() == 200
    expect first.next("Final").publish() == 2 and first.remove_next().status() == 200
    expect first.next("Old Final").publish() == 3
  })
}

test "a first round neither carries on from a name's revisions, nor leaves any" {
  with_server(() => {
    first = finished_sprint()
    expect first.next("Final").publish() == 1 and first.remove_next().status() == 200
    added = first.in_event(add_to_meet(first.secretary, "Final"))
    expect added.revision() == 0
    expect added.ann.put("{added.event}/entries/{id_of("A1")}", mark("11.00")).status() == 204
    added.take_steps(["seed"])
    expect added.publish() == 1

    for (name, revision) in [("Open Race", 2), ("Fun Run", 3)] {
      added.rename(name)
      expect added.publish() == revision
    }

    expect first.next("Open Race").publish() == 1
  })
}

test "a refused rename leaves no revision behind, and a change of lanes goes with its round" {
  with_server(() => {
    first = finished_sprint()
    (final, secretary) = (first.next("Final"), first.secretary)
    expect final.publish() == 1
    expect is_conflict(secretary.put(final.event, details("A Final")), "seeded")
    final.take_steps(["reopen"])
    expect is_conflict(secretary.put(final.event, details("100 m")), "name_taken")

    narrowed = secretary.put(final.event, details("Final", 4))
    expect narrowed.status() == 200 and narrowed.int_at("revision") == 1
    final.take_steps(["seed"])
    expect final.publish() == 2 and line_up(secretary, final.event) == "A1 A4 A5 | A2 A3 B1 B2"

    expect first.remove_next().status() == 200
    again = first.advance("A Final", 2, 3)
    expect again.int_at("lanes") == 8 and again.int_at("revision") == 0
  })
}
